// Sets every flight of every wind, and checks that each is the puzzle that it has always been. The
// tests can only afford a sample. Run this after a change to the setter, the countryside or the
// deduction, as README.md says.
import codec
import parallel
import sha256 { sha256 }
import /site/src/rules/chart { squares }
import /site/src/rules/flight_id { last_number }
import /site/src/rules/puzzle { Puzzle }
import /site/src/rules/setter { Wind, set_puzzle }

// Saves and links rely on these, so a change that alters one has to be undone.
table fingerprint(wind: Wind) -> Str {
  :zephyr => "1e5e1a5d1505e17a"
  :breeze => "4cdd0ff7cd344918"
  :gust   => "3374fcfbdf8fed72"
  :gale   => "c29d9adc705fc6b8"
}

fn written_out(puzzle: Puzzle) -> Text {
  land = squares(puzzle.clues.side).map(square => puzzle.answer.land.at(square))
  fields = land + puzzle.clues.snapshots.flat_map(snapshot => snapshot.fields)
  places = puzzle.answer.flight.map(place => "{place.middle().name()}/{place.turn}")
  (fields.map(field => "{field?.name else "blurred"}") + places).join(" ")
}

fn main() -> u8 {
  var status: u8 = 0
  for wind in Wind.all {
    lines = parallel.filled_by(last_number, i => written_out(set_puzzle(wind, i + 1)))
    found = codec.hex(sha256(lines.join("\n"))[..8])
    if found == fingerprint(wind) {
      Console.print("{wind.label}: all {lines.size} flights are unchanged.")
    } else {
      Console.print("{wind.label}: some flight has changed, and the fingerprint is now {found}.")
      status = 1
    }
  }

  status
}
