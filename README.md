# Blind Tasting Pourer

This page guides a wine merchant through a blind tasting from the backroom. It varies each guest's order, so that no wine always has the advantage of being first. It says what to open and pour, reworks the pours if a bottle is spoiled or a guest comes or goes, and leads the reveal.

- A **flight** is a group of wines that are served and compared together.
- A **round** gives each guest one glass from the flight, so a flight of three wines takes three rounds.
- A **tray** is the glasses that you carry out at one time. A round may take several trays.

## Running a tasting

The page is written in Stet, and needs Node 22.15 or later to serve it. Run this in the project's folder, and open http://127.0.0.1:8080.

    stet run --watch

It opens on an example with eight wines and nine guests, and forecasts 72 glasses on 16 trays.

1. Press *Begin the tasting*. Each wine gets a code for its bag and its glasses. Press *The bottles are bagged*.
2. Press *Opened* beside each of the three whites.
3. Tray 1 has 50 ml each for Amélie, Bastien, Camille, Didier and Élodie. Press *Tray 1 is served*, and then *Tray 2 is served*.
4. Suppose that the Sancerre is corked, and press *Spoiled?* beside its first bottle. The dialog says whose glasses to take back, and that bottle 2 takes over. Press *Rework the pours*, and then *Opened* beside that bottle.
5. Follow the prompts. You needn't wait for the countdowns, so press *Serve tray 3 early*.
6. After the last flight, enter the guests' favorites and unveil the wines. The results say "75 glasses on 17 trays".

For your own tasting, go *Back to the plan* and press *Clear and enter my own*. *Guests' view* opens a second window for a screen in the tasting room. There's no server and everything is saved in the browser, so that window has to be in the same browser on the same device.

## What is proved, and what is only tested

These five promises are proved, and so is each sentence in bold under [The rules](#the-rules).

- **Each guest gets each available wine exactly once, in a flight that they join and stay for.** Nobody has two good glasses of a wine, or any glass while away. A flight can't be closed until everyone in it has had each wine that isn't withdrawn.
- **Pours never exceed what the bottles hold.** Nothing is poured from a bottle once it's reported, and an available wine always has enough for those who are waiting.
- **Dry flights stay ahead of sweet ones.** No flight mixes the two, and once a sweet one has begun, no dry glass is still to come.
- **A flight starts with balanced orders, and its trays follow them.** Each wine comes first as often as any other, give or take one, and the same goes for each later place. That holds to the end, unless one of its bottles is reported, its guests change, or a wine goes or returns while it's under way.
- **The guests' view is given a wine's name only once it's unveiled.** That can't happen until its flight is poured and closed, or until every flight is, if the plan keeps the reveals for the end.

The proofs are about the page's record of the tasting, and none covers a step that crashes or never ends. It's only tested that a form or a press records the right thing, that a save is replayed in full, that the prompts reach the end, and that the screens and dialogs show the record truly. The same goes for the labels of the styles and bottle sizes, and for the guests' view drawing only what it's given.

The rest of the rules are only tested. A few are checked each time, as they say, and so are the ranges of numbers that are typed or read from a save. The page has been tried only in Chromium. The chime, the announcements for screen readers and the printouts haven't been checked by ear or on paper.

## The rules

A *change* below is an added bottle, or a guest who comes or goes after tray 1.

### Planning

- **A tasting can begin just if it has 1 to 84 wines, at least one guest, and a glass and 20 ml of every wine for each guest.** The plan says whether each wine will go round.
- **Arranging the flights loses no wine and adds none.** Two wines may share a name, so the bagging shows all that was entered for each.
- If a field under *Service* can't take what's typed, the plan keeps what it had, and a message says what the field takes. The press that left that field doesn't begin the tasting, even as a double click, but a later one does. A good value that's still in its field is used.

### Entering names

- **A new name is admitted once. Each name that's left out as a repeat is pointed out once, and no other is.** Case is ignored, a run of spaces counts as one, and accents count. The name of a guest who has gone is a repeat too.
- The message about repeats stays until a name is next entered or removed in that window, or the page is reloaded.
- Leaving the field enters what's in it, and a repeat then gets a toast too.

### Bagging, opening and pouring

- **A tasting has just the planned flights and wines, and each wine starts with its planned bottles. The flights keep their planned order unless you move one.**
- Each wine has its own code for all its glasses. Each tasting draws new codes, which don't follow the order of entry. The printed tags are for the glasses that are still to come.
- **A wine gets the full pour if that goes round, and otherwise the largest multiple of 5 ml that does. It's withdrawn only if 20 ml wouldn't go round. That's worked out at the start, when the wine is reported, and after each change until its flight is closed.**
- Each glass comes from the first bottle that has enough, in the order of the trays. That bottle has to be marked as opened.
- When the guests divide evenly, each wine follows each other wine equally often.
- Breathing times and the pace are advice, so a tray can be served early. A reveal between flights is allowed the time of one glass.
- Washing comes between flights if there are enough glasses, and otherwise between rounds.
- **Serving a tray records just its glasses, both for their guests and against their bottles. A step that's refused changes nothing.**
- Each press is checked, and records no tray if the glasses on screen have changed since it began. You're then told to check the tray. A name that's still in the field can cause that at tray 1, and is entered all the same. Tray 1 also waits if that name raises a question.
- **The guests' shelf is in the order of the codes.** Their view fits a 4:3 or 16:9 screen, with names of a usual length.

### Reporting a spoiled bottle

- A bottle can be reported until its flight is closed, and only Undo corrects a report.
- A corked glass doesn't count, so its guest gets another with the same code. Glasses from a bottle that was spilled do count. If a spilled bottle has glasses on the tray, the dialog says that you can serve the tray first.
- A spare takes over if there is one, and otherwise the pours shrink or the wine is withdrawn for everyone.
- A flight that's under way is reworked to share the first glasses as evenly as they still can be. The later places may be less even than they could be, and have only been tested on examples.

### Adding a bottle, or making any other change

- A change can be made from the bagging until the last flight is closed, and a dialog first shows what it will do. A pour may shrink or grow, and a wine may be withdrawn or return.
- **A wine gains just the bottles that you add, all of one size, up to 12 in all.** An added bottle has the same code, and stays sealed until it's needed. A dialog that would shrink or withdraw a wine says that you can fetch a bottle first, unless the wine has 12.
- **No change alters a closed flight, a code or a served glass. It alters a flight's orders only if that flight gains or loses a guest or a wine.** One that's under way is then reworked as after a report.
- **Only the dialog or a question can agree to withdraw a wine for a change or a new list of guests.** Each of those is checked as it's recorded, and refused if it would withdraw another.

### Changing the guests before tray 1

- Adding or removing a guest changes the plan, and isn't a step for Undo. The tasting is worked out again with the same codes, bottles and moves.
- More guests are refused if a wine's bottles, with any that were added, can't give each of them 20 ml. If a reported bottle means that a latecomer would cost a wine, you're asked first.
- The dialog for a change comes first if a filled glass couldn't stay. The new list is checked as it's recorded, and refused if it would alter a filled glass that the dialog didn't list. Correcting a name keeps that guest's glass.

### Letting guests come and go after tray 1

- Enter a latecomer under *Who's here?*, or press *Gone?* or *Back?* beside a name. **Only the guests that you name come or go. Somebody is always here, and there's a glass for each.** So the last guest can't go, and nobody is let in once each glass has a guest. Someone who waits for the next flight counts as here.
- **A flight that hasn't begun is for just those who are here. One that's under way keeps those who stay, and gains those who come unless they wait.** You choose whether they wait if the flight has had a tray and isn't the last, and one choice covers a whole paste.
- Those who join catch up first, one glass each to a tray, until they've had as many as the room had before its current round. If the room has finished, all their glasses come that way. These trays wait for a bottle to breathe, but not for the pace, and they don't delay the next round.
- A guest who has gone gets nothing more, not even for a corked glass, and leaves the guests' view. What they've had stays on record, and counts when the places are evened out. If they come back, they get only the wines that they lack.

### Serving another flight next

- *Serve next* is offered from the bagging on, and a flight begins with its first tray. **Any flight that hasn't begun can be moved, unless it's next already, or is sweet and would pass a dry one. It becomes the next to begin, and the others keep their order.**
- A flight that has no wine left counts like any other, since another bottle could bring it back. A sweet flight that has to wait has a note in place of its button.
- **Each flight goes whole, with its codes, pours, bottles, orders and guests. One that's closed or under way keeps its number, and no vote changes.**
- Flights are numbered and revealed in the order that they're served. The opening, the washing and the timetable follow that order, and an open bottle keeps the time that it has breathed. A guest who's waiting starts with the flight that's now next.

### Dealing with glasses that you've already filled

- A glass counts only once its tray is served. So each dialog says what to do with any that may be filled, and a warning follows if it listed one. Finding those glasses, and each guest's next, is only tested.
- **A report, a change or a new list of guests lists just the filled glasses that are no longer their guests' next, in wine, amount and bottle. A listed glass is emptied if its bottle is reported, and otherwise poured back.** A tray for catching up can move a glass on to the next bottle.
- **A move has all the filled glasses poured back if their flight is put off, and otherwise none.**
- A glass that stays for a later tray is remembered until it's served or listed, though it isn't on screen. It can't be used for another tray, so washing may come sooner.

### Taking votes and revealing the wines

- **While voting is open, a guest can vote just if they've had a good glass of each of the flight's available wines, even if they've since left.** Voting ends at the first bag.
- The wines are unveiled from the least liked to the best. A withdrawn wine gets no votes, but is still revealed.
- The results show every vote, and count those for a guest's first glass, which is their first good one of a wine on the ballot. That count leaves out any flight with fewer than two wines on its ballot. The results say if that leaves out a vote, and give no figure if it leaves out them all.

### Undoing a step, or ending the tasting

- *Undo* takes back one step, report, change or move, even after a reload. It corrects only the record, so it can't empty or refill a glass, or make guests forget a name.
- If undoing a report, a change or a move leaves a filled glass that can't stay, you're warned to check the tray.
- Undoing a bottle before tray 1 keeps any guests who were let in after it, so the wine may be withdrawn.
- ***Back to the plan* never erases a tasting without asking, and a new plan can't replace one that's under way.** The plan has the flights as they were planned, with no added bottles and no guests who came after tray 1.

### Working in two windows

- Every save is checked against the latest. If a window has missed what another did, its own next step or edit isn't recorded. It catches up and says so.
- A wine's form won't save or remove a wine that has since been changed, removed or moved, nor put one in a flight whose number has passed to other wines. It says why, and then shows the wine as it is, or closes if the wine has gone. What you've typed stays unless the wine itself was changed.
- A yes to ending the tasting, clearing the plan or withdrawing a wine doesn't count if another window did anything meanwhile.
- A dialog stays with its flight if another window moves that. The one for a new list of guests closes if another window changes the list.

## Known limits

- Tray 1 is timed so that no later flight waits for its wine, so a flight that's moved ahead of a slow red isn't due at once.
- With few glasses, a latecomer can bring on the washing in the middle of a round, and you're asked to collect glasses that have just gone out.
- *Another bottle* and the results don't give a wine's note, so only the code tells two wines of one name apart.
- If another window has already reported a bottle, a second report of it changes nothing and says nothing.
- A name that's still in the field as the last flight is closed is refused with "Another window had moved on", though there's no other window.
- If a guest's first wine is withdrawn, the results count their second glass as their first.
- A double tap on a vote casts it and takes it back.
- The steps and Undo ignore a second tap for only 0.4 s, so a slower double tap can serve two trays.
- With 84 wines and 890 guests, a tray or a departure late in the evening takes several seconds.

## The code

`stet test` runs the tests, `stet prove` proves the claims, and `stet release` writes the site to site/dist. The code is in site/src.

- rules/ has no vars or views, and has nearly all the claims. Read it from the bottom up: bottle, stock, flight, evening, rework and journal. The folders flight/ and evening/ hold those modules' parts, one to a job.
- rules/evening/filled.stet decides whether a filled glass stays. rules/rework.stet rehearses a report, a change or a move for its dialog.
- tasting.stet holds the state. The claims in app.stet make every save and every question go through its check for another window.
- prepare/ is the plan's screen, backroom/ is the pourer's, guests/ is the guests' view, and parts/ is what they share. The limits in package.stet keep guests/ and parts/ from the saved plan and tasting, but don't cover app.stet, which gives the guests' view what it shows.
- In backroom/, rework_dialog.stet is the frame of those dialogs, new_list.stet changes the guests before tray 1, and serve_button.stet watches the press that serves a tray.
- The tests share rules/helpers.tests and backroom/pourer.tests. Their slow models, such as `Notebook` and `Bench`, stay apart from the code that they check.

A save has the plan, the seed of the codes and a list of events, which are replayed. So a release that changes the codes, the orders or the steps would change a tasting that's under way, and journal.tests replays old saves to warn of that. It's why there are two events for a report. A new list of guests replays the events for other guests, so the glasses that were filled by then are saved too.

A move reorders the evening's flights, and an event names a flight by its position at the time. Whatever has to outlast a move, such as an open dialog or a filled glass, goes by the flight's place in the plan.

The page uses Stet's look, data table, sortable lists, multi-select, dialogs, tabs, toasts and icons. The multi-select drops repeats without a word, so parts/guest_list.stet splits a pasted list again and makes its own announcements. A list that a phone's keyboard puts in was only checked by hand. Stet's notice for a bad entry doesn't give the range, so prepare/service.stet shows its own. These parts are left out:

- extra/undo keeps its history in memory, and Undo here has to outlast a reload and agree between windows.
- widgets/relative_time writes "in 3 minutes", and a pourer wants a countdown in seconds.
- extra/sortable arranges the plan but not a move during the tasting, since a flight can then only become the next.
- editing's drafts would merge two windows' changes to a form, but can't follow a flight that's known only by its number.
- Menus, tooltips and shortcuts would hide the few controls from someone with a tablet and a bottle in hand.
