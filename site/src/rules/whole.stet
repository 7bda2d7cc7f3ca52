// Reads a logbook, an entry or a tick only if it's whole, with none of its parts lost.
import json { Json }
import ./logbook { Dab }

// The saved types have defaults, which would hide a part that's been lost. An entry that had lost
// its wind would even pass for a zephyr's. So these list the parts that every release has written.
pub data WholeFlightId is Json { wind: Text, number: Int }
data WholePlacement { turn: Int }
data WholeCross { place: WholePlacement }
data WholeTally { hints: Int, wrong_pins: Int }

pub data WholeEntry is Json {
  flight: WholeFlightId,
  dabs: List<Dab>,
  pins: List<WholePlacement?>,
  crosses: List<WholeCross>? = none,
  tally: WholeTally,
  rest: json.Unknown = json.Unknown.empty(),
}
  // Earlier releases wrote no crosses, but nothing else either. So a strange part in their place is
  // the crosses under a damaged name.
  where crosses is not none or rest == json.Unknown.empty()

pub data WholeLogbook is Json { entries: List<WholeEntry>, finished: List<WholeFlightId> }

// A text has all its parts if it's just what this release would write, or if it reads as a `Whole`.
pub fn read_whole<T: Json, Whole: Json>(text: Str) -> T? {
  value = try json.try_decode<T>(text)
  if json.encode(value) == text or json.try_decode<Whole>(text) is not none { value } else { none }
}
