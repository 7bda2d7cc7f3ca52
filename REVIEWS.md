# Reviews

The four bugs in the two reviews below have since been fixed, and so has the stroke of paint that hid its own warning. Their other points for the owner are still open.

## 2027-01-09, at ce37672

This review looked where the one below didn't, and found three bugs, which are given worst first. None is in the puzzle's rules. The code hasn't changed, so the bug below is still open too.

### Bug 1: on a phone, tapping Undo twice can rule out a right place and lose the trial

**Input.** Open Zephyr 1 on an 844 by 390 touch screen, with no saves. Suppose snapshot 5 on C3, facing west, which is right, and paint woods on A5 and then on B5. Scroll back to the top, and tap Undo twice, 0.4 seconds apart, without moving your finger.

**The right answer.** Both dabs come off, and the trial goes on, as happens with a mouse at 1366 by 650. README.md says "Undo and Redo go through the trial's own moves". The ticket asks for a warning to come into sight, but no owner would want a second Undo to throw the trial away.

**What it did.** The first tap makes the page jump 46 pixels, and the second lands on Rule out. The trial is gone, a cross is saved on snapshot 5's true place, and every print says "0 places". Undo takes the cross off, but nothing brings the trial back.

The same happens from the top of the page at 667 by 375, 360 by 800, 390 by 780 and 412 by 815. It happens at 375 by 667 if the page is scrolled down 30, 45 or 60 pixels. From the very top of that screen, the second tap lands on the advice and does nothing, as does a second tap on Turn.

### Bug 2: after one failed save, a tab can stop saving, though there's room again

**Input.** In Zephyr 1, pin snapshot 5 on C3, facing west. Fill localStorage with another key, pin snapshot 4 on B2, facing west, and dismiss "Your changes couldn’t be saved on this device." Remove that key. Open Zephyr 2 in a second tab, press Hint, and close that tab. Finish Zephyr 1 in the first tab, and reload.

**The right answer.** Zephyr 1 is finished and ticked, as it is if the second tab is left out. README.md says "Your work on each is kept in the browser", and there was room for every move after the second pin.

**What it did.** It said "A perfect survey!" and showed the tick, with no new notice. After the reload, Zephyr 1 had only its first pin, and no tick. In another run, a flight that was opened over a minute later and played to its end was lost whole. Such a tab also stops following another tab on the same flight.

### Bug 3: the map and all the snapshots go blank when the browser restarts its graphics

**Input.** In Zephyr 1, pin snapshot 5 on C3, facing west. Then restart Chromium's GPU process, which was done here by the DevTools command `Browser.crashGpuProcess`. A player would meet this when a graphics driver resets, or a phone ends that process for its memory.

**The right answer.** The pictures come back. The page is still running, and the browser restores all 17 canvases and tells it so. The snapshots are the puzzle's only clues.

**What it did.** The map, the six prints, their insets and the four swatches went blank, and were still blank after 30 seconds, with no message. Picking a print brings the map back. The prints stay white through moves and resizing, until another flight is opened or the page is reloaded, and either of those drops a trial. The swatches need the reload. No saved work is lost. It's the same with accelerated canvases and without.

### For the owner to decide

Each of these was seen.

1. **A pinch on the map paints it.** With Water in hand, spreading two fingers from C3 and D4 doesn't zoom. It paints C3, D4 and E5, as two moves.
2. **A stroke that ends on a pinned square hides the warning that it caused.** With snapshot 5 on C3 in Zephyr 1, drag woods over A5, B5 and B4. Every loose print says "0 places", but the advice is only "B4 comes from snapshot 5", and to unpin that right pin to change it.
3. **A quick drag of a print on a touch screen scrolls the page.** The print has to be held first, and the page doesn't say so.
4. **Smaller things.**
   - If the request for the worker's script hangs, the game doesn't open. It was still waiting after 15 seconds. If that request fails, the game opens as usual.
   - The letter keys do nothing on a Russian layout, as tried with N. `[` does nothing where it takes Alt or Ctrl and Alt, and Ctrl+Y isn't Redo.
   - In a dark high-contrast theme, the name of the tool in hand is black on dark blue.

### What was tried

All of it was on the built page in Chromium, with phones and keyboard layouts emulated.

- Saves made by playing real builds of four earlier releases (31796e1, 32414c9, eb577c6 and 5b3fb0f). Each opened with the same maps, counts and ticks. A move in an old tab that was left open didn't harm a new tab's pins or crosses.
- A lost network, and a worker's script that's missing or is a web page. A frozen tab, site data cleared in mid-game, and damaged bookmarks and settings. Start over's question while another tab takes a hint, or moves and undoes. All of these were fine.
- Where a second tap lands, on over 20 sizes of screen. Two fingers, and turning the screen in mid-stroke.
- The buttons by Enter, a held Enter, and Caps Lock. Shortcuts such as Ctrl+R and Ctrl+D are left to the browser. Dark mode, high contrast, large text and a screen 320 wide.

## 2027-01-09, at 7a12951

One bug was found, in reading a damaged save. None was found in play, or in the latest ticket.

### Bug: one damaged character costs every flight its tick

**Input.** In a browser with no saves, finish Zephyr 1 and Zephyr 2. In the stored logbook (in localStorage, `stet-account/:unsent/logbook`), change `"finished"` to `"finishes"`, and reload. Both entries and both ticks are still whole in the text.

**The right answer.** The notice shows, and both flights keep their ticks. README.md says "A tick that can't be read costs only that tick. Every other flight is as it was, even if the save is no longer JSON."

**What it did.** The notice shows, and both maps open finished, but neither has its tick. Press Hint in Zephyr 3, and the logbook is saved with `"finished":[]`. The ticks stay gone after a reload, and opening the finished maps doesn't bring them back. They're only in the text that's kept under "logbook.unread".

Damage to any of the 11 characters of `"finished":` can do the same, and so does a stretch of damage that runs from the last entry into them. No other single character of a save with three entries and three ticks cost more than one entry or tick.

### For the owner to decide

Each of these was seen. The first five come from limits that README.md names, but for the save that's cut short.

1. **On a phone, the new warning is cut off at "Rule it out".** At 375 by 667, suppose snapshot 5 on C3 in Zephyr 1, facing west, paint woods on A5, and press Undo and Redo. The page scrolls, and the last words in sight are "or a later move was. Rule it out". The rest, "only if those moves were forced", is below the edge, so it still reads as an order to rule out a right place.
2. **A warning from paint doesn't come into sight.** With that page scrolled to its top, painting A5 leaves the headline about 50 pixels below the edge.
3. **A hint can push the map's top out of a low window.** It loses 33 to 54 pixels at 375 by 553, which is about what a 375 by 667 phone leaves between its browser's bars, and most of the map at 568 by 320.
4. **A slip onto a wind or a flight arrow still loses a whole trial,** with no question and no Undo.
5. **Damage to one flight's number can cost another its work.** Paint A1 in Zephyr 1 and E5 in Zephyr 2, and change the stored 2 to a 1. Zephyr 1 opens blank, with the notice. A save that's cut short before its ticks loses them all too, even for maps that open finished.
6. **Undo goes back only 1,000 moves,** and nothing says so. After Start over and 1,010 dabs of paint, the cleared map couldn't be brought back.
7. **Smaller things.**
   - Hint, Later flight, Earlier flight and Hint counts the same hint twice.
   - At 375 by 667, "Your changes couldn’t be saved on this device." covers a hint's headline, or the first row of buttons, until it's dismissed.
   - A link that can't be read, such as `?wind=Gust&flight=3`, opens the last flight that was played, without a word.
   - With two tabs open, pressing Gale and then Zephyr can open the other tab's Zephyr, and not the one that was just left.

### What was tried

All of it was on the built page in Chromium, apart from the slips of one character, which were in a test that isn't committed.

- About 2,000 random moves by mouse, touch and keys, in all four winds, against a separate model of the rules. They were pins, paint, crosses, trials, hints, Undo, Redo, Start over, other flights and reloads. The map, counts, warnings, ticks, wrong pins and save all agreed. At 375 by 667, some 200 hints and warnings from buttons all came into sight with the whole map.
- 261 random flights. A separate search found just one answer to each, and following the hints reached it. The slowest opened in 0.8 seconds.
- Two tabs, the Back button, a killed browser, and storage that's full or blocked.
- Forty quick changes of flight, a change of flight in mid-stroke, a pin in mid-drag, double presses, and keys under How to play.
- A logbook of 9,000 finished gales, where a move took about 0.1 seconds. Saves that were empty, doubled, cut short or run together. Odd links, and 15 sizes of screen.
