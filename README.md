# Snapshots From a Kite

A puzzle in a web page. A camera hung from a kite and took a numbered series of three-by-three snapshots as it drifted and spun. Starting from one windmill, you work out where each was taken, and rebuild the map of woods, water, crops and roofs.

    stet run --watch    # serves it at http://127.0.0.1:8080
    stet test           # the page's tests need Chromium
    stet prove

It's written in Stet, whose pages are experimental. It needs Node 22.15 or later to build, and has only been tried in Chromium.

## Playing

Pick a snapshot, and the map shows its overlay: a red marker on each square where its middle could go, pointing the way that its top would face. Press a marker or drag the print over to try it, and **Pin** it to copy its fields to the map. You can also paint squares by hand. Either way, the other overlays shrink. **Hint** gives the next step and the reason for it, and "How to play" lists the keys. For a harder game, switch the overlays off.

| Wind | Map | Snapshots | What it takes |
|-|-|-|-|
| Zephyr | 5 by 5 | 6 | Some snapshot always has just one place |
| Breeze | 6 by 6 | 9 | Comparing a snapshot's places, or asking which snapshot could show a square |
| Gust | 7 by 7 | 12 | The same, or looking one pin ahead |
| Gale | 8 by 8 | 16 | Looking ahead, at least once |

Each wind has 9,999 numbered flights. A flight is the same for everyone, so its address can be shared. Your work on each is kept in the browser.

## The rules that it keeps

Where the brief was silent, these were decided:

- A drift is counted across and down, so a diagonal step is two squares. The camera never stays put, and a snapshot never hangs over the map's edge.
- The landmark is the map's only windmill.
- A placement *fits* if no clear field clashes with the map. A loose snapshot's overlay draws all of those. The ones that the drift rules out are faint, and aren't counted among its places.
- You win when the map is right, whether by pins or by paint.

### Proved

These are claims in site/src/rules, and hold for every input.

- **Turned, never mirrored.** Every placement lays a snapshot as it was printed, or turned by quarter turns.
- **Every puzzle is honest.** Its snapshots are true pictures from one flight that drifts one or two squares a shot. Only corners are blurred, and every square is clear in at least one snapshot.
- **Every puzzle has one answer.** No other map or flight could have given its snapshots. This rule and the last are checked on every puzzle that the setter proposes, and again for each corner that it blurs, by deducing the whole answer. What's proved is that the check lets no bad puzzle through, since no step of the deduction can rule out a possible answer.
- **Overlays never drop a placement that fits.** The list of fitting placements has all of them and no others, and can only shrink as the map gains detail. The drift never rules out a placement that some answer agreeing with your paint and pins would use.
- **The map never disagrees with a pinned snapshot,** and the windmill can't be painted over. A loose snapshot can be pinned exactly where it fits.
- **A hint never misleads.** What it says to pin or paint is right, and what it calls a mistake is one.
- Saving one flight keeps the logbook's entries for the others.

### Only tested

- That the setter always comes up with a puzzle, of the wind's size and difficulty. A separate search of every flight also confirms that 20 of the smaller puzzles have one answer.
- That the drift rules out all that it can, so that the red markers only shrink too.
- That there's always a hint, and that following them finishes the map whatever was guessed before.
- All that's on the page: the drawings, which tests read back from the canvases, the wording of advice and hints, the pointer, touch and keys, winning and its tally, undo, and saving, with two tabs as well.

Saves and links hold only a flight's wind and number, so a change to the setter or to the deduction can change the puzzle that they open. A test holds two flights' land fixed to catch that.

## The code

| In site/src | |
|-|-|
| rules/ | The puzzle, with no page in it. Start with clues.stet, and then deduction.stet and puzzle.stet |
| art/ | What's drawn on the canvases |
| game.stet, hand.stet | The work so far, and what the player is holding |
| the rest | The views, their input and their words |

It uses Stet's look, icons, dialog, tooltips, shortcuts, extra/undo and the dragging in extra/sortable. It leaves out that package's lists, since the snapshots' order is a clue and can't change, and extra/zoomable, since the whole map fits on the screen and a drag on it paints or moves a snapshot. The winds are buttons and not tabs, since each opens another game, and advice stays in its panel and not in toasts, since it has to last while you think.
