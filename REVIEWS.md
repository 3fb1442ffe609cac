# Reviews

## 2027-01-08, at d9d8777

One bug was found. All that follows was seen on the page in Chromium.

### Bug: tray 1 is recorded with other glasses than were shown, if a name is still in the field

**Input.** In the example, add Jules, begin, and go on to "Pour tray 1". It shows five glasses, for Amélie, Bastien, Camille, Didier and Élodie. Type `Karim` under *Who's here?*, don't press Enter, and press *Tray 1 is served*, just above the field.

**Right answer.** Those five glasses are recorded and Farid's is on tray 2, or else the press records no tray. SPEC.md has each guest get each wine exactly once, and README.md makes leaving the field a way to enter a name.

**What it did.** It added Karim and recorded six glasses, with no dialog or warning. The sixth is Farid's, which was never shown or poured. Tray 2 is for Gaëlle, Hugo, Inès, Jules and Karim. So Farid never gets that wine, though the chart has it as served and the page counts him as having tasted it. It's the same with a mouse and by touch, at desktop, tablet and phone sizes.

**It can also serve a wine twice.** Take Ana, Bo, Cy, Di, Ed and Flo, a flight of two wines and trays of 6. Tray 1 shows all six glasses. Type `Gus`, and press *Tray 1 is served*. Only four are recorded, and tray 2 asks again for the wines that Ed and Flo have just been given.

From tray 2 on, the same press didn't go wrong.

### For the owner to decide

README.md names the first three, so they may be deliberate.

1. **Should a change of guests before tray 1 say what it does to a filled tray?** With those six guests, remove Ana at "Pour tray 1". All five of the others now get the other wine first, with no dialog, warning or Undo. If the filled tray goes out as it is, each of them gets one wine twice and misses the other. Likewise a 16th guest cuts a 75 cl bottle's pours from 50 ml to 45 without a word, and a glass already filled with 50 ml isn't listed.
2. **Should a flight that's moved ahead of a slow red, before any tray, be due at once?** Plan a Morgon that breathes 30 minutes and then a Muscadet, open the Morgon, and serve the Muscadet next. The page says "It isn't time to start yet. Pour in 24:58". The move was meant to spare the room that wait.
3. **Should washing come in the middle of a round?** Take six guests, 7 glasses and trays of 3, and let a latecomer join at "Pour tray 4". After the latecomer's tray, the page says to collect and wash 4 glasses, which are the four that have just gone out.
4. **Should *Another bottle* tell two wines of one name apart?** With a Vouvray noted "Huet 2019" and another noted "Foreau 2020", it says only "Another bottle of Vouvray", with the size and the code. The notes are off the screen from the bagging until the reveal, so she has to look in the bag to know which to fetch.
5. **Should a second window's report of the same bottle be refused aloud?** Open *Spoiled?* in one window, report that bottle as spilled in another, and agree to "corked" in the first. The dialog closes as usual, but the bottle stays "Spilled" and its drinkers get no fresh glass.

Also, a name that's still in the field when the last flight is closed is refused with "Another window had moved on", though there's no other window.

### Tried, with nothing wrong

- 65 random evenings to the results, with reports, added bottles, late arrivals, departures, returns and moves, checked against a pourer who reads only the screen. Nobody had two good glasses of a wine, no bottle was overdrawn or poured from when sealed or reported, no dry wine followed a sweet one, and the glasses to empty or pour back were right.
- Double taps on the buttons of the dialogs for a report, a bottle and a departure, at seven screen sizes, and with the tray's button right underneath.
- Numbers out of range, a decimal comma, and start times in the years 1, 27, 9999 and 202719. Names with markup, Arabic, an emoji, a combining accent and 90 letters.
- Full storage, which the page warns of. Printing 144 tags to a PDF, which runs on to a second page.
- Size. Late in the evening, a tray takes 0.14 s with 24 wines and 60 guests, and 0.4 s with 84 wines and 100 guests. With 84 wines and 890 guests a tray takes 4 s, and a departure 9 s.

The guests' view and the reveal's votes were read, but not tried. Nor were other browsers, a screen reader or paper.

### What's called proved

Four slips were planted in a scratch copy, and every claim still held: replaying a save skipped its reports, the codes depended on the number of guests, each vote went to the first guest, and a withdrawn wine took votes. README.md now calls those things only tested. It also says that the rules about a "change" leave out a change of guests before tray 1.

## 2027-01-08, second review, at 3f30945

This one looked where the first didn't: the guests' view, the votes and results, the timetable, the plan's forms, and crashes. It found one more bug, which is minor, since it takes two windows on the plan. The bug at tray 1, above, is still there. All that follows was seen on the released page in Chromium.

### Bug: saving a wine's form silently undoes what another window changed

**Input.** Open the example's plan in two windows. In the first, press *Edit* beside the Morgon. In the second, give the Morgon 3 bottles, and save. Back in the first, change only *Minutes to breathe*, to 20, and save.

**Right answer.** The Morgon has 3 bottles and breathes 20 minutes, or else the save is refused with a warning. README.md says that if a window has missed another's change to the plan, "its own next change isn't recorded. It catches up and says so."

**What it did.** The Morgon went back to 1 bottle, and neither window said anything.

**It can also put the wine in the wrong flight.** With the Morgon's form open in the first window, press *Earlier* on the reds in the second. Change only the minutes in the first, and save. The Morgon leaves the Chinon and the Saint-Joseph, and joins the three whites, again with no warning.

### For the owner to decide

1. **Should the results' count of votes for the first glass leave out flights of one wine?** Take the ticket's plan for cases 3 to 6. Nobody votes for their first glass in flight 1. The other flights ask "Which did you like best: 917?", and everyone votes. The results say "9 of 12 votes went to the wine that the guest had tasted first", which reads as a strong advantage where there was none.
2. **Should that count take a second glass as the first, once the first is withdrawn?** Ana has a good Chinon, its bottle is spilled and the wine is withdrawn, and she votes for her second glass. The results say "1 of 1 vote went to the wine that the guest had tasted first". README.md doesn't mention this.
3. **Should the results give each wine's note?** With a Vouvray noted "Huet 2019" and another noted "Foreau 2020", they list "519 Vouvray" and "487 Vouvray". Once the bags are gone, the sheet can't say which one Ana would buy.
4. **Should a double tap on a vote count as one?** It casts the vote and takes it back, so that guest has none. The screen does show that. The steps and Undo ignore a second tap, but only for 0.4 s: two clicks just under half a second apart served two trays.
5. **Should *Begin the tasting* wait for a field that isn't valid?** Type 200 as the pour, and press it. The tasting begins with 50 ml, and a notice says only "Pour, in ml: This isn't valid", without the range. A start time with no date is dropped likewise, with a notice.
6. **Should *End this tasting?* close when another window has ended that tasting?** Leave it open in one window. In another, end the tasting, begin a new one and serve two trays. *End it* in the first then erases the new one.

### Tried, with nothing wrong

- 192 random evenings to the results, on a simulated clock, with the guests' view in a second window and either time of reveal. Two thirds allowed reports, added bottles, arrivals, departures, returns and moves. The guests' view never held a name before its bag came off, and always matched the trays. The ballot listed just those who had tasted every wine. Votes that were cast, changed or undone came out right in the announcements and the results.
- In those evenings, no tray was called ready before its wine had breathed. In the undisturbed ones, a pourer who kept to the prompts met the plan's forecast of glasses, trays, washes and minutes.
- The guests' view at 1024×768, 1280×720 and 1920×1080, with long French names, up to 20 wines and up to 60 guests. It always fit, and it caught up after being frozen or left and returned to.
- Killing the browser half a second after a tray or a new start, with and without the guests' view open. Nothing was lost. A save that's cut short and storage that's blocked each get a warning.
- In the plan: dragging within and between flights, turning a wine from dry to sweet and back, bad breathing times, and typing a start time key by key in Paris's time zone.
- Double taps on each kind of step at four screen sizes, and on removing a wine or a guest. Holding down Enter on a tray, and Backspace in the guests' field.
- Sorting the results, reading them on a phone, and printing them to a PDF from dark mode.

Other browsers, a screen reader, the chime and paper still haven't been tried.
