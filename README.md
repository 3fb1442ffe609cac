# Blind Tasting Pourer

A backroom guide for a blind wine tasting. It gives each guest a balanced serving order, prompts the opening and pouring tray by tray, reworks the pours if a bottle is spoiled or a guest comes or goes, and leads the reveal.

It's a web page with no server, written in Stet. Stet's pages are experimental, and this one has only been tried in Chromium.

    stet run --watch    # serves it at http://127.0.0.1:8080, with Node 22.15 or later
    stet test
    stet prove
    stet release        # writes the site to site/dist

## Using it

1. **Plan.** Enter the wines, guests and glasses, or try the example that's there. The page says whether each wine will go round, and what the tasting will take.
2. **Pour.** Press *Begin the tasting* and follow the prompts to bag, open, pour and wash. *Undo* takes back a step, even after a reload.
3. **If a bottle is bad,** press *Spoiled?* beside it. Before you agree, you see what will change, and what to do with any glasses that you've filled.
4. **If someone comes or goes,** enter their name under *Who's here?*, or press *Gone?* or *Back?*. *Another bottle* adds one from the shop. These show what will change too. Before tray 1, a change of guests asks only if it would affect a filled glass or withdraw a wine.
5. **If a later flight should come first,** press *Serve next* beside it. You see the new order, and any glasses to pour back.
6. **Reveal.** Take each guest's favorite, and unveil the wines from the least liked to the best. The results say who chose what.

*Guests' view* opens a second window to put on a screen in the tasting room. Everything is saved in the browser, so that window has to be in the same browser on the same device.

## Its rules

These are proved in site/src/rules, about the page's record of the tasting. They share two gaps:

- **The proofs say what each step does to the record.** It's only tested that a press records the right step, that the saved steps are all replayed, and that the screen shows the result. No proof covers a step that crashes or never ends.
- **A *change* below is an added bottle, or a guest who comes or goes after tray 1.** Before tray 1, a change of guests alters the plan, and the tasting is worked out again. It's only tested that this seats the right guests, and keeps the codes, the bottles and the moves.

| Proved | Only tested |
|-|-|
| **A tasting has just the planned flights and wines.** Each flight is there once. The flights start in their planned order, and only a move alters that. Each wine starts with its planned bottles and gains just those that are added, all of one size and 12 at most. Only the guests that you name come or go. Somebody is always here, and there's a glass for each. Arranging the flights loses no wine and adds none. A plan is accepted exactly when it has 1 to 84 wines, at least one guest, and a glass and 20 ml of every wine for each guest. | That the forms put what's typed into the plan, and that a bottle size holds what its label says. |
| **A name that's entered is either admitted or pointed out as a repeat.** A new name is admitted once. Each name that's left out is pointed out once, and no other is. | Which spellings count as one name. That the field passes on all that's typed or pasted, that those who are admitted are seated, and what the message says, on the screen and to a screen reader. |
| **Each guest gets each available wine exactly once, in a flight that they join and stay for.** A flight that hasn't begun is for just those who are here. One that's under way keeps those who stay, and gains those who come unless they wait. Nobody has two good glasses of a wine, or any glass while away, and a flight can't be closed until everyone in it has had one of each wine that isn't withdrawn. Serving records just the glasses of the next tray, both for their guests and against their bottles. | That those who join catch up first, and that the prompts reach the end. |
| **A tray is recorded only if it has just the glasses that the press names,** by guest, code, amount and bottle. That's checked at each press. | That those are the glasses that were on screen as the press began, that such a tray is recorded, and that you're told when one isn't. |
| **No change alters a closed flight, a code or a served glass.** A change alters a flight's orders only if that flight gains or loses a guest or a wine, so adding a spare alters none. | Which changes are refused, and that the dialog says truly which pours change and which wines go or return. |
| **A move makes the chosen flight the next to begin, and the others keep their order.** Any flight that's still to begin can be chosen, unless it's next already, or is sweet and would pass a dry one. Each flight goes whole, with its codes, pours, bottles, orders and guests. One that's closed or under way keeps its number, and no vote changes. The glasses to pour back are all the filled ones if the flight in hand is put off, and otherwise none. | Which flights have the button, and what the dialog says. Finding the glasses that may be filled. That the screens number the flights in that order, that the opening, washing and timetable follow it, and that a dialog stays with its flight if another window moves that. |
| **While voting is open, a guest can vote exactly when they've had a good glass of each of the flight's available wines,** whether or not they're still here. | That the ballot lists those guests, and that each vote is recorded and counted as it was cast. That a withdrawn wine gets none, and that voting ends at the first bag. |
| **Pours never exceed what the bottles hold.** A report marks its bottle, nothing is then poured from that bottle, and an available wine always has enough for those still waiting. A wine's pour is set at the start, when it's reported, and after each change until its flight is closed. It's the full pour if that goes round, and otherwise the largest multiple of 5 ml that does. A wine is withdrawn only if 20 ml wouldn't. | That the dialog reports the bottle that was chosen, that the screen names the right one to pour from, and that it's been opened first. |
| **A report, a change, or a change of guests before tray 1 lists just the filled glasses that are no longer their guests' next.** A listed glass is to be emptied if its bottle is reported, and poured back if not. Before tray 1, a change of guests is checked as it's recorded, and refused if it would alter a filled glass that its dialog didn't list. | Finding the glasses that may be filled and each guest's next glass, remembering those that stayed, and what the dialog says. That a pourer who does as it says has the right glasses, and as much wine as the page thinks. |
| **Dry flights stay ahead of sweet ones.** No flight mixes the two, and once a sweet one has begun, no dry glass is still to come. | That each style counts as dry or sweet as its label says. |
| **The guests' view is given a wine's name only once it's unveiled.** That can't happen until its flight is fully poured and closed, or until every flight is, if the plan keeps the reveals for the end. | That the guests' view draws only what it's given, and drops those who have gone. It's watched through a whole evening, with either time of reveal. |
| **The guests' shelf is in the order of the codes,** whatever order the wines were entered in. | That the codes all differ, that each tasting draws new ones, and that they don't follow the order of entry. |
| **A flight starts with balanced orders, and its trays follow them.** Among the guests who are there for it, each wine comes first as often as any other, give or take one, and the same goes for each later place. That holds to the end, unless one of its bottles is reported, its guests change, or a wine goes or returns while it's under way. | That wines follow each other equally often when the guests divide evenly, and that a rework shares the first glasses as evenly as they still can be. The later places after a rework have only examples. |

It's also proved that *Back to the plan* never erases a tasting without asking, that a new plan can't replace a tasting that's under way, and that a step that's refused changes nothing. Only a question or the dialog for a change can agree to withdraw a wine for a change of guests or a bottle, and each such change is checked as it's recorded to withdraw no other. What those questions say, and which steps are refused, are only tested.

The compiler refuses any use of the saved plan or tasting from guests/ or parts/, by the limits in package.stet. They don't cover app.stet, which gives the guests' view what it shows. The compiler also refuses any save that skips the check for another window's newer changes, and any yes-or-no question that doesn't go through the same kind of check.

The timetable, the washing, the count of first glasses, saving, Undo and its warning, double taps, the messages under *Service*, what the printed tags say and sharing a tasting between windows, with any forms left open, are only tested. So is that the guests' view fits a 4:3 or 16:9 screen, with names of a usual length. A few things are checked at run time: the ranges of numbers that are typed or read from a save, that each step is in turn, and that a window isn't behind. The chime, the announcements and the printouts haven't been checked by ear or on paper.

## Guests and bottles that come later

These can be recorded until the last flight is closed. Each is one step for Undo.

- **After tray 1, a latecomer misses the closed flights and gets the rest.** If a flight has had a tray and isn't the last, you choose whether they join it or wait for the next. One choice covers a whole paste.
- **Those who join catch up first,** one glass each to a tray, until they've had as many as the room had before its current round. If the room has finished, all their glasses come that way. These trays wait for a bottle to breathe, but not for the pace, and they don't delay the next round.
- **Any guest but the last can be marked as gone.** What they've had stays on record, and counts when the places are evened out. They get nothing more, not even for a corked glass, and the guests' view drops them. They can be marked as back, with a latecomer's choice, and then get only the wines that they lack. Entering their name is a repeat.
- An arrival or a return is refused if those present would outnumber the glasses. Someone who waits for the next flight is present.
- **A guest can vote in a flight just if they've had a good glass of each of its available wines,** even if they've since left.
- **Another bottle** can be added from the bagging on, up to 12 of a wine. It has the same size and code, and stays sealed until it's needed. A dialog that would shrink or withdraw a wine says that you can fetch one first, unless the wine has 12.
- **After each change, every wine that isn't closed is shared afresh,** so a pour may shrink or grow, and a wine may be withdrawn or return. A flight that hasn't begun is balanced afresh, and one that's under way is reworked as after a report. A bottle that's merely a spare changes no order.
- The tags are for the glasses that are still to come.
- *Back to the plan* keeps neither the bottles that were added, nor the guests who came after tray 1.

## Serving another flight next

- **From the bagging on, a flight that hasn't begun can become the next to begin.** A flight begins with its first tray. The others keep their order behind it, and one that's under way is finished first.
- **A sweet flight can't pass a dry one,** even a dry one that has no wine left, since another bottle could bring that back. A note says so in place of the button.
- Flights are numbered and revealed in the order that they're served. Opening, washing and the timetable follow that order too, and an open bottle keeps the time that it has breathed. Tray 1 is still timed so that no later flight has to wait for its wine, though it can be served early.
- **A move changes no code, pour size, served glass or vote, and no guest's order within a flight.** A reported or added bottle stays with its wine.
- If the flight that's put off has filled glasses, they're all poured back, including any that had stayed after a report or a change.
- Someone who's waiting for the next flight starts with the one that's now next.
- A flight that has no wine left can be put off like any other, to give time to fetch a bottle.
- A move is one step for Undo. *Back to the plan* has the flights as they were planned.

## Where the brief was silent

- **A corked glass doesn't count as the guest's one glass,** so they get another, with the same code. Glasses from a bottle that was spilled do count.
- **A spoiled bottle is replaced by a spare.** Failing that, the remaining pours shrink in steps of 5 ml. Only below 20 ml is the wine withdrawn, and then for everyone. It gets no votes, however many guests had it, but is still revealed.
- **The results count the votes for a guest's first glass,** which is their first good one of a wine on the ballot. Both numbers leave out any flight that has fewer than two wines on its ballot, whether it was planned so or lost a wine. The results say if that leaves out a vote, and give no figure if it leaves out them all. The table shows every vote.
- A rework evens out the places among the glasses that still count, and the first place is what matters. It can't take back what's been drunk, and doesn't try every order, so the later places may be less even than they could be.
- A bottle can be reported until its flight is closed. A report is corrected only by Undo.
- **A glass counts only once its tray is served.** So the dialog for a report or a change says what to do with the tray's glasses, in case they're filled. One stays, and isn't mentioned, if it's still that guest's next glass in wine, amount and bottle, even on a later tray. Otherwise it's emptied if it's from the reported bottle, and poured back into its bottle if not, even if its wine is withdrawn. A warning follows only if a glass was listed. Each glass comes from the first bottle that has enough, in the order of the trays, so a tray for catching up can move a filled glass on to the next bottle.
- If the tray changes during the press that serves it, no tray is recorded, and you're told to check it. A name that's still in the field can do that at tray 1, and is entered all the same. Tray 1 also waits if that name raises a question.
- Glasses that stayed are remembered until they're served or listed, so a later dialog lists them too if it has to, though they aren't on screen. They can't be used for another tray, so washing may come sooner.
- If a spilled bottle has glasses on the tray that's on screen, the dialog adds that the tray can be served first.
- Breathing times and the pace are advice, and a tray can be served early. A bottle does have to be marked as opened. A reveal between flights is allowed the time of one glass.
- If a field under *Service* can't take what's typed, the plan keeps what it had, and a message says what it takes. The press that left that field doesn't begin the tasting, even as a double click, but a later one does. A good value that's still in its field is used.
- There has to be a glass for each guest. Washing comes between flights if there are enough glasses, and otherwise between rounds.
- Until the first tray, adding or removing a guest changes the plan, and isn't a step for Undo. More guests are refused if a wine's bottles, with any that were added, can't give each 20 ml. If a bottle has been reported by then, what's left is shared afresh, and you're asked first if a latecomer would mean withdrawing that wine.
- If such a change would leave a filled glass that's no longer its guest's next, the same dialog as after tray 1 comes first, with the glasses, any pour that changes size and any wine that goes. Correcting a name keeps that guest's glass.
- Two guests can't have the same name. Case is ignored, a run of spaces counts as one, and accents count. A message beside the field gives each name that was left out as a repeat, once, and the rest of a paste is still added. It stays until a name is next entered or removed in that window, or the page is reloaded. Leaving the field enters what's in it, and a repeat then gets a toast too.
- If a window has missed another's change to the plan or the tasting, its own next change isn't recorded. It catches up and says so.
- **A form or a question that's left open never undoes another window's change without saying so.** A wine's form won't save or remove a wine that has since been changed, removed or moved, nor put one in a flight whose number has passed to other wines. It says why, and then shows the wine as it is, or closes if the wine has gone. What's been typed stays unless the wine itself was changed. A yes to ending the tasting, clearing the plan or withdrawing a wine doesn't count if another window did anything meanwhile. The dialog for a change of guests before tray 1 closes if another window changes the list.
- A wine has one code for all its glasses, and a tasting has at most 84 wines. Two wines may share a name, so the bagging shows all that was entered for each.
- Undoing a bottle before the first tray keeps any guests who were let in after it, so the wine may be withdrawn.
- Undo corrects the record. It can't empty a glass, bring back one that was emptied, or make guests forget a name. If it takes back a report, a change or a move, and a filled glass is then no longer its guest's next, it warns you to check the tray.

## The code

site/src/rules has no vars or views. Read it from the bottom up: bottle, stock, flight, evening and journal. The state is in tasting.stet, and the screens are in prepare/, backroom/ and guests/.

What's saved is the plan and a list of events, which are replayed. So a release that changes the codes, the orders or the steps would change a tasting that's under way. Tests in journal.tests replay such lists, to give warning of that. It's why there are two events for a report: an older save's had any glass for a later tray poured back.

A change of guests before tray 1 replays those events for other guests, so the glasses that were filled by then are saved beside them.

A move reorders the evening's own list of flights, so a flight's position is its number, and an event names it by its position at the time. Whatever has to outlast a move, as an open dialog does, goes by the flight's place in the plan.

Stet's own notice for a field that can't take its text doesn't give the range. So prepare/service.stet dismisses it, and shows its own.

Stet's multi-select drops repeats without a word, and announces any name as added. So parts/guest_list.stet splits a pasted list again, and makes its own announcements. Its tests would notice a change in the multi-select, except for a list that a phone's keyboard puts in, which was only checked by hand.

The page uses Stet's look, data table, sortable lists, multi-select, dialogs, tabs, toasts and icons. It leaves these parts:

- extra/undo keeps its history in memory. Here Undo drops the last saved event, so it outlasts a reload and agrees between windows.
- widgets/relative_time writes "in 3 minutes", and a pourer wants a countdown in seconds.
- extra/sortable arranges the plan, but a move during the tasting is one button and a dialog, since a flight can only become the next.
- editing's drafts would merge two windows' changes to a form, but a flight is known only by its number, which they can't follow. So a wine's form makes its own check.
- Menus, tooltips and shortcuts would hide the few controls from someone with a tablet and a bottle in hand.
