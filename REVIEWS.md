# Reviews

## 2027-01-08, at d9d8777

One bug was found. All that follows was seen on the page in Chromium.

### Bug: tray 1 is recorded with other glasses than were shown, if a name is still in the field

**Input.** In the example, add Jules, begin, and go on to "Pour tray 1". It shows five glasses, for Amélie, Bastien, Camille, Didier and Élodie. Type `Karim` under *Who's here?*, don't press Enter, and press *Tray 1 is served*, just above the field.

**Right answer.** Those five glasses are recorded and Farid's is on tray 2, or else the press records no tray. SPEC.md has each guest get each wine exactly once, and README.md makes leaving the field a way to enter a name.

**What it did.** It added Karim and recorded six glasses, with no dialog or warning. The sixth is Farid's, which was never shown or poured. Tray 2 is for Gaëlle, Hugo, Inès, Jules and Karim. So Farid never gets that wine, though the chart has it as served and the page counts him as having tasted it. It's the same with a mouse and by touch, at desktop, tablet and phone sizes.

**It can also serve a wine twice.** Take Ana, Bo, Cy, Di, Ed and Flo, a flight of two wines and trays of 6. Tray 1 shows all six glasses. Type `Gus`, and press *Tray 1 is served*. Only four are recorded, and tray 2 asks again for the wines that Ed and Flo have just been given.

From tray 2 on, the same press didn't go wrong.

### For the owner to decide

README.md names the first three, so they may be deliberate.

1. **Should a change of guests before tray 1 say what it does to a filled tray?** With those six guests, remove Ana at "Pour tray 1". All five of the others now get the other wine first, with no dialog, warning or Undo. If the filled tray goes out as it is, each of them gets one wine twice and misses the other. Likewise a 16th guest cuts a 75 cl bottle's pours from 50 ml to 45 without a word, and a glass already filled with 50 ml isn't listed.
2. **Should a flight that's moved ahead of a slow red, before any tray, be due at once?** Plan a Morgon that breathes 30 minutes and then a Muscadet, open the Morgon, and serve the Muscadet next. The page says "It isn't time to start yet. Pour in 24:58". The move was meant to spare the room that wait.
3. **Should washing come in the middle of a round?** Take six guests, 7 glasses and trays of 3, and let a latecomer join at "Pour tray 4". After the latecomer's tray, the page says to collect and wash 4 glasses, which are the four that have just gone out.
4. **Should *Another bottle* tell two wines of one name apart?** With a Vouvray noted "Huet 2019" and another noted "Foreau 2020", it says only "Another bottle of Vouvray", with the size and the code. The notes are off the screen from the bagging until the reveal, so she has to look in the bag to know which to fetch.
5. **Should a second window's report of the same bottle be refused aloud?** Open *Spoiled?* in one window, report that bottle as spilled in another, and agree to "corked" in the first. The dialog closes as usual, but the bottle stays "Spilled" and its drinkers get no fresh glass.

Also, a name that's still in the field when the last flight is closed is refused with "Another window had moved on", though there's no other window.

### Tried, with nothing wrong

- 65 random evenings to the results, with reports, added bottles, late arrivals, departures, returns and moves, checked against a pourer who reads only the screen. Nobody had two good glasses of a wine, no bottle was overdrawn or poured from when sealed or reported, no dry wine followed a sweet one, and the glasses to empty or pour back were right.
- Double taps on the buttons of the dialogs for a report, a bottle and a departure, at seven screen sizes, and with the tray's button right underneath.
- Numbers out of range, a decimal comma, and start times in the years 1, 27, 9999 and 202719. Names with markup, Arabic, an emoji, a combining accent and 90 letters.
- Full storage, which the page warns of. Printing 144 tags to a PDF, which runs on to a second page.
- Size. Late in the evening, a tray takes 0.14 s with 24 wines and 60 guests, and 0.4 s with 84 wines and 100 guests. With 84 wines and 890 guests a tray takes 4 s, and a departure 9 s.

The guests' view and the reveal's votes were read, but not tried. Nor were other browsers, a screen reader or paper.

### What's called proved

Four slips were planted in a scratch copy, and every claim still held: replaying a save skipped its reports, the codes depended on the number of guests, each vote went to the first guest, and a withdrawn wine took votes. README.md now calls those things only tested. It also says that the rules about a "change" leave out a change of guests before tray 1.
