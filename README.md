# Snapshots From a Kite

This is a logic puzzle in a web page, for anyone who likes jigsaws or sudoku. A camera hung from a kite, and took a numbered series of snapshots as it drifted and spun. Starting from one windmill, you work out where each was taken, and rebuild the map of woods, water, crops and roofs. Every puzzle has one answer, and you never have to guess.

## Starting it

You need Stet, the language that it's written in, and Node 22.15 or later. Run this in the project's folder, and open http://127.0.0.1:8080.

    stet run --watch

Stet's pages are experimental, and this one has only been tried in Chromium.

## Your first game

Each puzzle is called a *flight*, and a new player starts on the one called Zephyr 1. Its map is blank but for the windmill on B2. Its six *prints*, which are the snapshots as they came out of the camera, are pegged out in order. Each shows three by three squares. It may be turned, and its gray corners are blurred. Between shots, the camera drifted one or two squares.

When you pick a print, the map shows its *overlay*. That's a red marker on each square where its middle could go, pointing the way that its top would face.

1. Print 5 is already picked, since it says "1 place". Press its marker on C3, which points west. The snapshot now lies on the map, and the panel of *advice* says "Snapshot 5 fits here, and has no other place."
2. Press **Pin**. Its fields are copied to the map, and that leaves every other print just one place.
3. The game picks print 6 for you. Press its marker on C2, and then Pin.
4. Do the same for print 4 on B2, print 3 on B4, print 2 on D4 and print 1 on D2.
5. The advice says "A perfect survey! You rebuilt the countryside with no hints and no wrong pins." That count of hints and wrong pins is your *tally*. The flight gets a *tick* beside its number, and **Next flight** opens another.

Harder flights call for the other tools.

- **Next place** steps through a snapshot's markers, and **Turn** turns it. You can also drag a print to the map.
- **Woods, Water, Crops** and **Roofs** paint the squares that you're sure of, which shrinks the overlays as a pin does.
- **Cross off** rules a place out, and leaves a *cross* there.
- **Suppose** begins a *trial*, in which you can look ahead at no cost. You then **Keep** it, **Drop** it, or **Rule out** the supposed place.
- **Hint** gives the next step and the reason for it, and **How to play** lists the keys.
- Switching **Overlays** off makes a harder game.

There are four *winds*, each with 9,999 numbered flights.

| Wind | Map | Snapshots | What it takes |
|-|-|-|-|
| Zephyr | 5 by 5 | 6 | Some snapshot always has just one place. |
| Breeze | 6 by 6 | 9 | You compare a snapshot's places, or ask which snapshot could show a square. |
| Gust | 7 by 7 | 12 | You do the same, or look one pin ahead. |
| Gale | 8 by 8 | 16 | You look ahead at least once, unless you compare more than four places for a snapshot. |

Your *work*, which is your paint, pins and crosses, is saved in the browser as you play. The save is called the *logbook*. It has an *entry* with the work and the tally for each flight that you've begun, and a list of your ticks.

### Limits that you may meet

- Undo goes back only 1,000 moves, and a slip onto a wind or a flight's arrow loses a trial without asking.
- On a touch screen, you have to hold a print before you drag it, and a pinch on the map paints instead of zooming. The letter keys need a Latin layout.
- Asking for the same hint after a look at another flight counts it twice.
- A link that can't be read opens your latest flight without a word.
- A logbook that's cut short before its ticks loses them all.

## What's proved, and what's only tested

Stet's compiler proves these for every input. All but the last are about the rules, apart from the page.

- **Every puzzle is honest, and has one answer.** Its snapshots are true pictures from one path of the camera, turned but never mirrored. Only corners are blurred, and every square is clear in some snapshot.
- **Every puzzle has its wind's size and difficulty,** as judged by the game's own solver.
- **Overlays never drop a placement that fits.** A snapshot's places are exactly those that some whole path could use, and more detail never adds one.
- **The map is just the windmill, your paint and your pins.** Unpinning takes away only what that pin alone showed, and crosses outlast pins and paint. A trial never changes its first pin or your earlier work, and ruling it out adds just one cross to that work.
- **You win exactly when every square is right.**
- **A hint never misleads.** Its move is right, its reason is true, and it never passes over a mistake.
- **Right work is never warned of a mistake,** and a right supposition on right work never gets all the blame. A dead end that's named is the shortest there is.
- **A save brings back the same work and tally,** changes no other flight's, and takes off no tick. Work that waits for room replaces only its own flight's entry, and gives way only to another tab's change to that map.
- **A logbook is either read as it stands or marked as damaged,** and one that the game wrote is never taken for damaged.
- **A flight gets back its own Undo and Redo** if its map is as it was left, and otherwise gets none.
- **Start over and Play it again only clear the map after a yes.**

The code that proposes puzzles isn't proved to propose good ones. Each is checked as it's set, by deducing its whole answer, and what's proved is that this check lets no bad one through. That there's a hint to give, or a dead end to name, is checked on every call. So are the indexes and ranges that the compiler can't prove. It isn't proved that a rule always comes to an answer.

The rest is only tested:

- The page uses the rules rightly. That covers its words, pictures, input, layout and scrolling, the tally, what Undo and Redo do, and when it saves.
- Every flight can be set, and stays the same for everyone. The tests check 25 flights of each wind, and slow/every_flight.stet checks all 39,996.
- The solver overlooks no step, no place is counted twice, and the hints lead to the finish. A warning comes when it should, though it doesn't catch every mistake.
- Damage is noticed, and as much is rescued as the rules below say.
- Tabs notice each other's saves, add up their tallies, and close a question about a map that has changed.

## The code

| In site/src | What's there |
|-|-|
| rules/ | The puzzle and its claims, with no page in them. Start with clues.stet, survey.stet, deduction.stet and puzzle.stet. |
| rules/workbench.stet, histories.stet | One flight's work with its Undo, Redo and trial, and those of the flights that aren't open. |
| rules/logbook.stet, backlog.stet, reading.stet | What's saved, what waits for room, and how it's read back. whole.stet, salvage.stet and repeats.stet deal with damage. |
| game.stet, hand.stet | Every move, and what the player is holding. |
| saving/ | The browser's storage. saves.stet keeps the logbook, and the rest keep bookmarks, damaged texts and the Overlays switch. |
| coach.stet | Which advice is shown, and the buttons beside it. The words, and the claims about warnings, are in the three files that end in advice.stet. |
| scrolling.stet, second_press.stet | When the page scrolls by itself, and dropping a tap that then misses its button. |
| art/, painter.stet | What's drawn on the canvases, and when the map is drawn again. |
| app.stet and the rest | The views and their input. |
| page_tests/ | The tests that open the page, by subject. Other tests are beside the module that they test. |

    stet prove           # proves the claims
    stet test            # takes about ten minutes, and needs Chromium
    stet test --scripts  # also restarts a real Chromium's graphics under the page

The gate in .ci/run does all of that, and also has `--thorough`. It leaves out slow/every_flight.stet, which takes a few minutes. So after a change to the setter, the countryside or the deduction, run `stet build slow/every_flight.stet && tmp/every_flight`. Spec functions and the tests' slow models repeat the code that they check on purpose, so keep them apart from it.

The page uses Stet's look, icons, dialog, toasts, notices, tooltips, shortcuts, extra/undo and the dragging in extra/sortable. It leaves out that package's lists, since the snapshots' order is a clue and can't change, and extra/zoomable, since the whole map fits on the screen and a drag on it paints or moves a snapshot. The winds are buttons and not tabs, since each opens another game. Advice stays in its panel and not in toasts, since it has to last while you think.

## The rules in full

These settle what SPEC.md leaves open. Each heading names the files in site/src/page_tests that test its rules.

### Flights (flights.tests, finishing.tests)

- A drift is counted across and down, so a diagonal step is two squares. The camera never stays put, and a snapshot never hangs over the map's edge.
- The landmark is the map's only windmill, and can't be painted over.
- A flight is the same for everyone and never changes, since saves and shared links depend on it. So at least 63 gales, such as flight 36, can be finished without looking ahead, by comparing more than four places for a snapshot.
- You win when every square is right, whether by pins or by paint, and whatever is crossed off. The finished map has each snapshot pinned where it was taken, and no crosses.

### Overlays, pins and paint (overlays.tests, placing.tests, painting.tests)

- A snapshot is *loose* until it's pinned, and *fits* wherever no clear field clashes with the map. A loose snapshot can be pinned, supposed or crossed off wherever it fits and isn't crossed off, even out of the drift's reach.
- Its overlay draws every placement that fits, as SPEC.md promises. Those that you've crossed off are crosses, those that the drift rules out are faint, and neither kind counts among its places. So a print's count, the small map on the print and Next place leave them out. After a mistake that leaves the camera no path, every loose print says "0 places".
- Unpinning takes away only what that pin alone showed. Paint, crosses and other pins stay.
- If a stroke of paint changes the map and leaves a warning, the advice is that warning, whichever squares it crossed or ended on. Otherwise a stroke that ends on a square that can't be painted says why.

### Crosses (crosses.tests)

- Crossing off takes the snapshot off the map. Restore removes the cross, and leaves the snapshot lying there.
- A cross is drawn while its snapshot is loose and fits there, even with the overlays off, when a press on it still lays the snapshot there. While it isn't drawn it's still kept, through any pins, unpins and paint.
- Crosses are undone, saved, followed between tabs and cleared as paint is. They never count in the tally.

### Trials (trials.tests)

- In a trial you can pin, paint and cross off, and take back what the trial added. The supposed pin, and the work from before it, can't be changed. Suppose, Hint and Start over are off.
- What a trial adds is violet. Its squares and prints have a dashed edge, its pins are diamonds, and its prints say "On C3?".
- Keep makes the trial one move, and only then do the wrong pins that are left in it count. A trial that makes every square right is kept at once.
- Drop puts back the work, Undo and Redo from before the trial, with the supposed snapshot lying where it was. It changes neither the logbook nor the tally, and asking again for a hint from before the trial doesn't count as another. Rule out is a drop and then a Cross off.
- A trial isn't saved, so a reload or another flight drops it.
- A warning in a trial only suggests Rule out if there was no warning before the trial began. If the supposed pin alone gives none either, it says that a later move may be the wrong one, and to rule the place out only if those moves were forced.

### Warnings and hints (hints.tests)

- When the camera has no path left, the warning names a *dead end*. That's the shortest run of snapshots that can't all be placed within the drift, each on its pin or on an uncrossed placement that fits. The earliest wins a tie.
- A hint points out a wrong pin, or else wrong paint, or else a cross on a true place, lowest number first. Only then does it give a step.
- A hint that looks ahead says to cross off the snapshot's first place, in Next place's order, that leads to a dead end, and names that dead end.
- While any cross is on a place that fits a loose snapshot, a hint's reason says that it takes your crosses as given.

### Undo and starting over (undo.tests, starting_over.tests)

- Each flight has its own Undo and Redo, which only ever change the flight that's open. They last until the page is reloaded, the map is finished or another tab changes that map, however many flights are opened meanwhile. Going to another flight and back changes no saved map, tally or tick.
- In a trial, Undo and Redo go through the trial's own moves, and an Undo at the supposed pin drops it. However a trial is dropped in this tab, they're then as they were before it.
- Undoing or redoing a pin or a cross picks its snapshot.
- Start over and Play it again ask first, with the focus on "Keep it". That answer or Escape changes nothing, and the game's keys do nothing meanwhile. If this flight's map changes, as from another tab, the question closes and nothing is cleared.
- Start over can be undone like any move. Play it again can't be, and keeps only the tick.

### Saving (saving.tests, full_storage.tests)

- The logbook outlasts a reload or a crash of the browser. Only finishing a flight earns its tick, and no save takes one off.
- If there's no room, the page says "Your changes couldn’t be saved on this device.", and the game goes on. Once there's room, the next move or hint that's saved also saves all of that tab's waiting work and ticks, in every flight. Until then a reload loses them.
- Waiting work outlasts a logbook that's cleared or damaged meanwhile.

### Several tabs (two_tabs.tests)

- Tabs on the same flight follow each other. Another tab's change to a map ends this tab's trial there, and its Undo and Redo. A hint in another tab ends neither.
- If a tab has missed another's change to its map, its next move is dropped, and it shows the other's work. Two moves in two tabs within a few milliseconds may lose one, since nobody plays that fast.
- A tab that has waited for room keeps what other tabs saved meanwhile. If one of them changed the same map, its work and its tally win for that flight, and this tab shows them, though a tick that this tab earned stays. If it only took a hint there, this tab's work stays, and the hints of both count.

### A damaged logbook (damage.tests, and rules/reading.tests outside that folder)

- A flight whose entry can't be read opens blank, with a fresh tally, and keeps its tick. A tick that can't be read costs only that tick. Every other flight is unharmed, even if the logbook is no longer JSON.
- Damage between or around the entries and ticks costs none that's still whole, and gives no tick to a flight that was only begun. An entry names its flight just as a tick does. So a tick can be mistaken for such a name, but only if its flight's entry is lost too, and the text on both sides of it is damaged or now reads as an entry's.
- If two entries have come to name one flight, it gets the one whose moves can all be made on its map. If that doesn't tell them apart, it gets neither.
- If the logbook no longer names any flight, the page starts from the one that the game's first release saved, if there is one, or else blank.
- The page says "Some of your saved work couldn’t be read." until that's dismissed. Once a move or a hint has been saved, a reload doesn't say it again.
- The damaged text is kept whole, under "logbook.unread", and any later one under "logbook.unread.2" and so on. If there's no room for it, it isn't saved over, so new moves aren't saved.
- Damage that leaves a valid logbook, such as one count for another, can't be noticed. A move in it that the rules don't allow is left out.
- Damage to the Overlays switch, or to the *bookmarks* that remember your latest flight in each wind, gets no notice, since those aren't work.

### Scrolling (scrolling.tests, second_press.tests)

- When pressing a button gives a hint or a warning, and its headline or part of the map is out of sight, the page scrolls to show both, with as much of the rest of the advice as fits. In a window that's too low for both, the headline comes first. Any red advice counts, but not a standing warning after a press that changes neither it nor the work.
- Keys, presses on the map and opening a flight never scroll to the advice. Nor do Undo, Redo, Turn and Next place, since they're pressed several times running.
- Advice that gets shorter doesn't pull the page down from its foot, so a little spare room may be left there until you scroll up.
- If a press of a button scrolls the page, or pushes the buttons about as long advice can in a narrow landscape window, a second press within a second and 24 pixels of it does nothing, unless it's on the same button. That goes for the map and the prints too. Keys, and presses elsewhere, work at once.
- Where the line of prints scrolls, the picked one is brought wholly into it after any change in the window's width, and when a lower window turns the rows into a line. At other times you can scroll away from it.

### The screen (layout.tests, keys.tests)

- On a 375 by 667 screen, the whole map, the picked print and the buttons for a move can be seen together, in a trial too. For that, the map and the prints are a little smaller on a short phone, and on any phone the advice is under the buttons.
- If the browser restarts its graphics, every picture is drawn again as soon as it has them back, and nothing else changes. The test of that is test/graphics_restart.mjs.
- Every apostrophe on the page is curly.
