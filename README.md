# Snapshots From a Kite

A puzzle in a web page. A camera hung from a kite and took a numbered series of three-by-three snapshots as it drifted and spun. Starting from one windmill, you work out where each was taken, and rebuild the map of woods, water, crops and roofs.

    stet run --watch    # serves it at http://127.0.0.1:8080
    stet test           # the page's tests need Chromium
    stet test --scripts # also restarts a real Chromium's graphics under the page
    stet prove

It's written in Stet, whose pages are experimental. It needs Node 22.15 or later to build, and has only been tried in Chromium.

## Playing

Pick a snapshot, and the map shows its overlay: a red marker on each square where its middle could go, pointing the way that its top would face. Press a marker or drag the print over to try it, and **Pin** it to copy its fields to the map. You can also paint squares by hand. Either way, the other overlays shrink. **Cross off** rules a place out, and **Suppose** pins a snapshot on trial, so that you can look ahead at no cost. **Hint** gives the next step and the reason for it, and "How to play" lists the keys. For a harder game, switch the overlays off.

| Wind | Map | Snapshots | What it takes |
|-|-|-|-|
| Zephyr | 5 by 5 | 6 | Some snapshot always has just one place |
| Breeze | 6 by 6 | 9 | Comparing a snapshot's places, or asking which snapshot could show a square |
| Gust | 7 by 7 | 12 | The same, or looking one pin ahead |
| Gale | 8 by 8 | 16 | Looking ahead, at least once, unless you compare more than four places for a snapshot |

Each wind has 9,999 numbered flights. A flight is the same for everyone, so its address can be shared. Your work on each is kept in the browser.

## The rules that it keeps

Where the brief was silent, these were decided:

- A drift is counted across and down, so a diagonal step is two squares. The camera never stays put, and a snapshot never hangs over the map's edge.
- The landmark is the map's only windmill.
- A placement *fits* if no clear field clashes with the map. A loose snapshot's overlay draws all of those. The ones that you've crossed off are crosses, the ones that the drift rules out are faint, and neither kind is counted among its places. So a print's count, its inset and Next place leave them out, and after a mistake that leaves no flight, every loose print says "0 places". The faint markers are what keep the brief's promise.
- No flight ever changes, since saves and links depend on it. So a few gales can be finished without looking ahead, by someone who compares more than four places for a snapshot. That's at least 63 of the 9,999, such as flight 36.
- You win when the map is right, whether by pins or by paint.
- Where the line of prints scrolls, the picked one is brought wholly into it after any change in the window's width, and when a lower window turns the rows into a line. At other times the player can scroll away from it.
- Tabs on the same flight follow each other. If a tab has missed another's change to that map, its next move is dropped, and it shows the other's work. Two moves in two tabs within a few milliseconds may lose one, since nobody plays that fast.
- Start over and Play it again ask first, with the focus on "Keep it". That answer or Escape changes nothing, and the game's keys do nothing meanwhile. If this flight's map changes, as from another tab, the question closes and nothing is cleared.
- Each flight has its own Undo and Redo, which only ever change the flight that's open. They last until the page is reloaded, the map is finished or another tab changes that map, however many flights are opened meanwhile. Going to another flight and back changes no saved map, tally or tick.
- Start over can be undone like any move. Play it again can't be, and keeps only the tick.
- On a 375 by 667 screen, the whole map, the picked print and the buttons for a move can be seen together, in a trial too. For that, the map and the prints are a little smaller on a short phone, and on any phone the advice is under the buttons.
- If the browser restarts its graphics, every picture is drawn again as soon as it has them back, and nothing else changes.
- Every apostrophe on the page is curly.

Crosses:

- A loose snapshot can be crossed off wherever it fits, even out of reach. It's then taken off the map, and can't be pinned or supposed there until the cross is restored. Restore leaves it lying there.
- A cross is drawn while its snapshot is loose and fits there, even with the overlays off, when a press on it still lays the snapshot there. While it isn't drawn it's still kept, through any pins and unpins.
- Crosses are undone, saved, followed between tabs and cleared as paint is. Undoing or redoing one picks its snapshot. They never count in the tally or stop a right map from winning, and a finished map has none.

Trials:

- In a trial you can pin, paint and cross off, and take back what the trial added. The supposed pin, and the pins, paint and crosses from before it, can't be changed. Suppose, Hint and Start over are off.
- Undo and Redo go through the trial's own moves, and an Undo at the supposed pin drops it.
- Drop leaves the map, the save, the tally, Undo and Redo as they were, with the supposed snapshot lying where it was. Asking again for a hint from before the trial doesn't count as another. Rule out is a drop and then a Cross off. Keep makes the trial one move, and only then do the wrong pins that are left in it count.
- What a trial adds is violet: its squares and prints have a dashed edge, its pins are diamonds, and its prints say "On C3?".
- A trial that makes every square right is kept at once.
- A trial isn't saved. A reload, another flight or another tab's change to this map drops it. A hint in another tab doesn't. Coming back from another flight, Undo and Redo are as they were before the trial.

Warnings and hints:

- When no flight is left, the warning names the shortest run of snapshots that can't all be placed within the drift, each on its pin or on an uncrossed placement that fits. The earliest wins a tie.
- If a stroke of paint changes the map and leaves a warning, the advice is that warning, whichever squares it crossed or ended on. Otherwise a stroke that ends on a square that can't be painted says why it can't.
- In a trial, a warning only suggests Rule out if there was no warning before the trial began. If the supposed pin alone gives none either, it says that a later move may be the wrong one, and to rule the place out only if those moves were forced.
- When pressing a button gives a hint or a warning, and its headline or part of the map is out of sight, the page scrolls to show both, with as much of the rest of the advice as fits. Any red advice counts, but not a standing warning after a press that changes neither it nor the work. In a window that's too low for both, the headline comes first. Keys, presses on the map and opening a flight don't do this.
- Undo, Redo, Turn and Next place are pressed several times running, so they never scroll the page, even when they give a warning. Nor does advice that gets shorter pull the page down from its foot, so a little spare room may be left there until you scroll up.
- If a press of a button scrolls the page, or pushes the buttons about as long advice can in a narrow landscape window, a second press within a second and 24 pixels of it does nothing, unless it's on the same button. That goes for the map and the prints too. Keys, and presses elsewhere, work at once.
- A hint points out a wrong pin, or else wrong paint, or else a cross on a true place, lowest number first. Only then does it give a step.
- A hint that looks ahead says to cross off the snapshot's first dead end, in Next place's order, and names the run that a pin there would be warned of.
- While any cross is on a place that fits a loose snapshot, a hint's reason says that it takes your crosses as given.

If there's no room to save:

- The page says "Your changes couldn’t be saved on this device.", and the game goes on. Once there's room, the next move or hint saves all of that tab's unsaved work and ticks, in every flight, and keeps what other tabs saved meanwhile. Until then a reload loses them.
- If another tab has since saved a change to the same map, its work and its tally win for that flight, and this tab shows them. A tick that this tab earned stays. If the other tab only took a hint there, this tab's work stays, and the hints of both count.
- Unsaved work outlasts a save that's cleared or damaged meanwhile.

If the save has been damaged:

- A flight whose work can't be read opens blank, with a fresh tally, and keeps its tick. A tick that can't be read costs only that tick. Every other flight is as it was, even if the save is no longer JSON.
- Damage between or around the entries and ticks costs none that's still whole, and gives no tick to a flight that was only begun. An entry names its flight just as a tick does, so a tick can only be mistaken for such a name if its flight's entry is lost too, and the text on both sides of it is damaged or now reads as an entry's.
- If two entries have come to name one flight, it gets the one whose moves can all be made on its map. If that doesn't tell them apart, it gets neither. If no flight is left in the save at all, the page starts from the first release's save, if there is one, or else blank.
- The page says "Some of your saved work couldn’t be read." until that's dismissed. Once a move or a hint has been saved, a reload doesn't say it again.
- The damaged text is kept whole, under "logbook.unread", and any later one under "logbook.unread.2" and so on. If there's no room for it, it isn't saved over, so new moves aren't saved.
- Damage that leaves a valid save, such as one count for another, can't be noticed. A move in it that the rules don't allow is left out. Damaged bookmarks or settings aren't work, and get no notice.

### Proved

These hold for every input. All but the last are about the game's rules, apart from the page: that the page uses them rightly, draws their answers and puts them into the right words is only tested. Nor is it proved that a rule always comes to an answer. The claims are in site/src/rules, advice.stet, trial_advice.stet and app.stet.

- **Turned, never mirrored.** Every placement lays a snapshot as it was printed, or turned by quarter turns.
- **Every puzzle is honest.** Its snapshots are true pictures from one flight that drifts one or two squares a shot. Only corners are blurred, and every square is clear in at least one snapshot.
- **Every puzzle has one answer.** No other map or flight could have given its snapshots.
- **Every puzzle has its wind's size and difficulty,** as in the table above. The game's own solver finishes it with that wind's reasoning. In a breeze, a gust or a gale, it gets stuck if it's denied what the table calls for. The solver compares at most four places for a snapshot, so a person may find another way. That it overlooks no step is only tested.
- **Overlays never drop a placement that fits.** They have every one that fits and no others, each either open or crossed off. They can only shrink as the map gains detail.
- **A snapshot's places are exactly those that some whole flight could use,** given the drift, the map, your pins and your crosses. So while your work is right, its true place is among them. More detail or a cross never adds a place. That no place is counted twice is only tested.
- **The map is just the windmill, your paint and the pinned snapshots,** and never disagrees with any of them. The windmill can't be painted over, and a loose snapshot can be pinned, supposed or crossed off exactly where it fits and isn't crossed off.
- **Unpinning takes away only what that pin alone showed.** Paint, crosses and other pins stay, and pinning and then unpinning leaves the work as it was.
- **Crosses outlast pins, unpins and paint.** Crossing off or restoring changes that one cross and nothing else.
- **A trial never changes its first pin or any earlier pin, paint or cross,** and allows any move that leaves those alone. Ruling it out gives the earlier work with just one more cross, on the supposed place.
- **A map wins exactly when every square is right,** whatever is crossed off. The finished map that's then shown is right too, with each snapshot pinned where it was taken.
- **A hint never misleads.** What it says to pin, paint or cross off is right, and can be done. What it calls a mistake is one, and it never passes over a mistake, even a wrong cross. Its reason is true of the overlays as they stand, crosses included. That is, the snapshot has no other place, or nothing else could show the square, or it shows the same there from each place, or a pin there would leave the dead end that it names.
- **Right work is never warned of a mistake.** The warning that something has to be wrong never comes on an unfinished map whose pins, paint and crosses are all right. That it comes when it should is only tested, and it doesn't catch every mistake.
- **A right supposition never gets all the blame.** If your earlier work and the supposed place are right, any warning in the trial allows that a later move may be the wrong one. That a pin which is a dead end by itself does get the blame is only tested.
- **A dead end is the shortest there is.** The run of snapshots that a warning names can't be placed. Every shorter run can, and so can every earlier one of its length.
- **A save brings back the same work:** the paint, even under a pin, and the pins, the crosses, the map and the tally. A save that the game wrote is never taken for a damaged one.
- **A save is either read as it stands, or marked as damaged** with its whole text set aside. Noticing that a part is missing, such as a flight's pins, is only tested, and so is how much of a damaged save is rescued.
- **Saving one flight changes no other's work or tick.** A tick is only given by a save that says its flight is finished, and no save takes one off.
- **Unsaved work is laid over what's stored, and loses none of it.** What a tab tries to save has its own unsaved paint, pins and crosses for each flight whose stored map hasn't changed meanwhile, the stored work for every other flight, and the ticks of both. Adding up the two tallies, and noticing what another tab has stored, are only tested.
- **A flight gets back its own Undo and Redo,** if its map is as it was left, and otherwise gets none. Leaving or opening one flight changes no other's. What Undo and Redo then do, and which flights lose them after another tab's change, are only tested.
- **Start over and Play it again only clear the map after a yes** to a question. That the question is still about the same map is only tested.

### Checked at run time

The setter isn't proved to propose good puzzles. That a puzzle is honest, has one answer and has its wind's difficulty is checked on each that it proposes, by deducing the whole answer, and a corner is only blurred if the answer can still be deduced. What's proved is that those checks let no bad puzzle through, since no step of the deduction can rule out a possible answer.

That an unfinished map has a hint is checked whenever one is asked for, and that a map with no flight left has a dead end whenever one is named.

Indexes, ranges and `require` lines that the compiler can't prove are checked as the page runs.

### Only tested

- **That a flight is the same for everyone.** Saves and links hold only a wind and a number, so a change to the setter, the countryside or the deduction could change the puzzle that they open. The tests hold the land, snapshots, blurs and places of 25 flights of each wind fixed, and check on one of each that the page's JavaScript sets the same snapshots.
- **That the setter always comes up with a puzzle.** slow/every_flight.stet sets all 39,996, and holds every one fixed. It takes a few minutes and the gate leaves it out, so after such a change run `stet build slow/every_flight.stet && tmp/every_flight`.
- That there's always a hint, and that following them finishes the map whatever was guessed or crossed off before. That a hint which looks ahead picks the first dead end.
- That the rules as they're written in the claims are the ones meant. A separate search of every flight confirms that 20 of the smaller puzzles have one answer.
- **What's drawn,** which tests read back from the canvases. Red markers are read at every place and turn on all four sizes of map, and faint ones on every square that can have one. Crosses are read among both on the largest map, and a trial's violet on the smallest.
- **That the pictures outlast a restart of the browser's graphics.** The compiler checks that every picture but the map is drawn by one function, which draws it again. test/graphics_restart.mjs crashes a real Chromium's graphics process, and compares every canvas before and after.
- **That the page saves, ticks and wins when it should.** After every event in every page test, two tested claims in game.stet check that the work on the screen is in the tab's logbook, stored or waiting for room, apart from what a trial has added, and that a finished map has its pins. A third checks that the move that finishes a map earns its tick. There are tests with two tabs, and with a save from the first release. The logbook is kept in the area of storage that outlasts a crash. The tests stand in for a crash by wiping the ordinary area.
- **That a trial that isn't kept leaves no mark.** The compiler checks that Drop saves nothing, and the tested claim above covers the save during a trial. Tests make random moves in one, drop it, and compare the map, the save and all of Undo and Redo with a tab that had none.
- **That Undo and Redo carry on after a look at another flight, and change only the open one.** A tab makes random moves as it goes between two flights, and its maps and all of its Undo and Redo are compared with tabs that never left. The compiler checks that opening a flight saves no work.
- **That damage to one flight costs no other.** Tests overwrite random stretches of an entry or a tick, and slip on every character of three real entries. They also put random junk in all the gaps between those, and overwrite or cut out every stretch from the last two entries to the end. Showing the notice and keeping the damaged text in storage are only tested too.
- **That one tab doesn't erase another's work.** The compiler checks that opening a flight saves no work, and that every save follows a fresh look at what's stored. Each kind of move is tested in a tab that has missed another's save. That doesn't cover moves in two tabs at the same moment.
- **That work is saved once there's room.** Two tabs paint and take hints in two flights while the storage fills and empties, and after every step their maps and the stored text are compared with a plain model.
- **That a second tap works nothing that it wasn't aimed at.** Each kind of button for a move is tapped twice on one spot, on four sizes of phone, with the page scrolled up and down.
- The rest of the page: the wording of advice, hints and the caption, the pointer, touch and keys, the line's scrolling, the phone's layout, scrolling the advice into sight, the advice after a stroke, the tally, and undo.

## The code

| In site/src | |
|-|-|
| rules/ | The puzzle, with no page in it. Start with clues.stet, and then deduction.stet and puzzle.stet. Its proofs/ has one longer proof |
| art/ | What's drawn on the canvases |
| game.stet, hand.stet | The work so far and any trial, and what the player is holding. rules/histories.stet has Undo and Redo for the other flights |
| saves.stet | What's kept in the browser. rules/reading.stet reads it back, damaged or not, and rules/backlog.stet holds what there was no room for |
| revealing.stet, second_press.stet | When the page scrolls by itself, and dropping a tap that then misses its button |
| the rest | The views, their input and their words |

It uses Stet's look, icons, dialog, toasts, notices, tooltips, shortcuts, extra/undo and the dragging in extra/sortable. It leaves out that package's lists, since the snapshots' order is a clue and can't change, and extra/zoomable, since the whole map fits on the screen and a drag on it paints or moves a snapshot. The winds are buttons and not tabs, since each opens another game, and advice stays in its panel and not in toasts, since it has to last while you think.
