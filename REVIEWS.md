# Reviews

## 2027-01-09, at 7a12951

One bug was found, in reading a damaged save. None was found in play, or in the latest ticket.

### Bug: one damaged character costs every flight its tick

**Input.** In a browser with no saves, finish Zephyr 1 and Zephyr 2. In the stored logbook (in localStorage, `stet-account/:unsent/logbook`), change `"finished"` to `"finishes"`, and reload. Both entries and both ticks are still whole in the text.

**The right answer.** The notice shows, and both flights keep their ticks. README.md says "A tick that can't be read costs only that tick. Every other flight is as it was, even if the save is no longer JSON."

**What it did.** The notice shows, and both maps open finished, but neither has its tick. Press Hint in Zephyr 3, and the logbook is saved with `"finished":[]`. The ticks stay gone after a reload, and opening the finished maps doesn't bring them back. They're only in the text that's kept under "logbook.unread".

Damage to any of the 11 characters of `"finished":` can do the same, and so does a stretch of damage that runs from the last entry into them. No other single character of a save with three entries and three ticks cost more than one entry or tick.

### For the owner to decide

Each of these was seen. The first five come from limits that README.md names, but for the save that's cut short.

1. **On a phone, the new warning is cut off at "Rule it out".** At 375 by 667, suppose snapshot 5 on C3 in Zephyr 1, facing west, paint woods on A5, and press Undo and Redo. The page scrolls, and the last words in sight are "or a later move was. Rule it out". The rest, "only if those moves were forced", is below the edge, so it still reads as an order to rule out a right place.
2. **A warning from paint doesn't come into sight.** With that page scrolled to its top, painting A5 leaves the headline about 50 pixels below the edge.
3. **A hint can push the map's top out of a low window.** It loses 33 to 54 pixels at 375 by 553, which is about what a 375 by 667 phone leaves between its browser's bars, and most of the map at 568 by 320.
4. **A slip onto a wind or a flight arrow still loses a whole trial,** with no question and no Undo.
5. **Damage to one flight's number can cost another its work.** Paint A1 in Zephyr 1 and E5 in Zephyr 2, and change the stored 2 to a 1. Zephyr 1 opens blank, with the notice. A save that's cut short before its ticks loses them all too, even for maps that open finished.
6. **Undo goes back only 1,000 moves,** and nothing says so. After Start over and 1,010 dabs of paint, the cleared map couldn't be brought back.
7. **Smaller things.**
   - Hint, Later flight, Earlier flight and Hint counts the same hint twice.
   - At 375 by 667, "Your changes couldn’t be saved on this device." covers a hint's headline, or the first row of buttons, until it's dismissed.
   - A link that can't be read, such as `?wind=Gust&flight=3`, opens the last flight that was played, without a word.
   - With two tabs open, pressing Gale and then Zephyr can open the other tab's Zephyr, and not the one that was just left.

### What was tried

All of it was on the built page in Chromium, apart from the slips of one character, which were in a test that isn't committed.

- About 2,000 random moves by mouse, touch and keys, in all four winds, against a separate model of the rules. They were pins, paint, crosses, trials, hints, Undo, Redo, Start over, other flights and reloads. The map, counts, warnings, ticks, wrong pins and save all agreed. At 375 by 667, some 200 hints and warnings from buttons all came into sight with the whole map.
- 261 random flights. A separate search found just one answer to each, and following the hints reached it. The slowest opened in 0.8 seconds.
- Two tabs, the Back button, a killed browser, and storage that's full or blocked.
- Forty quick changes of flight, a change of flight in mid-stroke, a pin in mid-drag, double presses, and keys under How to play.
- A logbook of 9,000 finished gales, where a move took about 0.1 seconds. Saves that were empty, doubled, cut short or run together. Odd links, and 15 sizes of screen.
