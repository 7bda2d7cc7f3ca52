// Helps tests to write maps and snapshots as text. T is woods, ~ is water, = is crops, R is roofs,
// and X is the windmill. A dot is blank or blurred, and a space ends each row.
import ./chart { Chart, Square, Terrain, squares }
import ./clues { Answer, Clues }
import ./snapshot { Placement, Snapshot }

const letters = "T~=RX"

fn terrain_of(letter: u8) -> Terrain? { Terrain.all[try letters.find(letter)] }

fn letter_of(terrain: Terrain?) -> u8 {
  if terrain is some(known) { letters[Int(known)] } else { '.' }
}

pub fn chart_of(sketch: Str) -> Chart {
  rows = sketch.split(' ').list()
  var chart = Chart(rows.size)
  for square in squares(chart.side) { chart.set(square, terrain_of(rows[square.y][square.x])) }
  chart
}

pub fn sketch_of(chart: Chart) -> Text {
  var sketch = ""
  for square in squares(chart.side) {
    if square.x == 0 and square.y > 0 { sketch.push(' ') }
    sketch.push(letter_of(chart.at(square)))
  }

  sketch
}

pub fn snapshot_of(sketch: Str) -> Snapshot {
  var snapshot = Snapshot { fields: [none; 9] }
  for field, letter in sketch.replace(" ", "").bytes { snapshot.fields[field] = terrain_of(letter) }
  snapshot
}

pub fn sketch_of_snapshot(snapshot: Snapshot) -> Text {
  var sketch = ""
  for field, seen in snapshot.fields {
    if field % 3 == 0 and field > 0 { sketch.push(' ') }
    sketch.push(letter_of(seen))
  }

  sketch
}

// Returns the square that has a name such as "B3".
pub fn square_at(name: Str) -> Square { Square { x: Int(name[0] - 'A'), y: Int(name[1] - '1') } }

// A small puzzle that was worked out by hand. The camera goes round the map clockwise.
pub const small_answer = Answer {
  land: chart_of("TT~= XR~= =R~T ==TT"),
  flight: [
    Placement { x: 1, y: 1, turn: 1 },
    Placement { x: 2, y: 1, turn: 0 },
    Placement { x: 2, y: 2, turn: 3 },
    Placement { x: 1, y: 2, turn: 0 },
  ],
}

pub const small_clues = Clues {
  side: 4,
  landmark: square_at("A2"),
  snapshots: [
    snapshot_of("~~. TRR TX="),
    snapshot_of(".~= R~= R~."),
    snapshot_of("=RR T~~ TT="),
    snapshot_of("XR~ =R~ ==."),
  ],
}
