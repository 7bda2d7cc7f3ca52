// A snapshot, and what it shows of the map when it's laid in some place.
import ./chart { Chart, Side, Square, Terrain, longest_side }

// A number of quarter turns, clockwise.
pub type Turn = Int where 0 <= it < 4

// A snapshot never hangs over the map's edge, so its middle is at least one square in.
pub type Middle = Int where 1 <= it < longest_side - 1

// Where a snapshot's middle lies on the map, and how far it's turned from the way it was printed.
pub data Placement { x: Middle, y: Middle, turn: Turn = 0 }

pub fn Placement.is_within(self, side: Side) -> Bool { @x < side - 1 and @y < side - 1 }

pub fn Placement.middle(self) -> Square { Square { x: @x, y: @y } }

pub fn Placement.turned(self) -> Placement { Placement { ..self, turn: (@turn + 1) % 4 } }

// Between shots the camera drifts one or two squares. A diagonal step counts as two.
pub fn is_one_drift(from: Placement, to: Placement) -> Bool {
  1 <= (from.x - to.x).abs() + (from.y - to.y).abs() <= 2
}

// A snapshot's nine fields are numbered in reading order, as it was printed.
pub type Field = Int where 0 <= it < 9

pub const corners: [Field; 4] = [0, 2, 6, 8]

// Returns the field that lies on a square, or none if the snapshot doesn't reach it.
pub fn Placement.field_on(self, square: Square) -> Field? {
  claim (result is none) == ((square.x - @x).abs() > 1 or (square.y - @y).abs() > 1)

  (right, down) = (square.x - @x, square.y - @y)
  if right.abs() > 1 or down.abs() > 1 { return none }
  match @turn {
    0 => 4 + 3 * down + right
    1 => 4 - 3 * right + down
    2 => 4 - 3 * down - right
    else => 4 + 3 * right - down
  }
}

// A field that's none is blurred, which only a corner can be.
pub data Snapshot { fields: [Terrain?; 9] }

pub fn Snapshot.is_blurred_only_at_corners(self) -> Bool {
  claim result == every field in 0..9 { @fields[field] is not none or corners.has(field) }

  [1, 3, 4, 5, 7].all(field => @fields[field] is not none)
}

// Returns what the snapshot shows clearly on a square, if it's laid at `place`.
pub fn Snapshot.shows(self, place: Placement, square: Square) -> Terrain? {
  @fields[try place.field_on(square)]
}

// Takes a sharp picture of the land.
pub fn photograph(land: Chart, place: Placement) -> Snapshot {
  var snapshot = Snapshot { fields: [none; 9] }
  for square in place.squares() {
    if place.field_on(square) is some(field) { snapshot.fields[field] = land.at(square) }
  }

  snapshot
}

// Lists the nine squares that a snapshot covers.
pub fn Placement.squares(self) -> List<Square> {
  claim every square: Square { result.has(square) == (@field_on(square) is not none) }

  List.filled_by(9, index => Square { x: @x - 1 + index % 3, y: @y - 1 + index / 3 })
}

// A snapshot fits where it's on the map, and no clear field clashes with the square under it.
pub fn Snapshot.fits(self, place: Placement, chart: Chart) -> Bool {
  claim result
    == (place.is_within(chart.side) and every square: Square {
      if @shows(place, square) is some(terrain) { chart.allows(square, terrain) }
    })

  if not place.is_within(chart.side) { return false }
  for y in place.y - 1..=place.y + 1 {
    for x in place.x - 1..=place.x + 1 {
      square = Square { x, y }
      if @shows(place, square) is some(terrain) and not chart.allows(square, terrain) {
        return false
      }
    }
  }

  true
}

// Lists the squares that stop a snapshot from fitting.
pub fn Snapshot.clashes(self, place: Placement, chart: Chart) -> List<Square> {
  claim if place.is_within(chart.side) { result.is_empty() == @fits(place, chart) }

  place.squares()
    .filter(square => @shows(place, square) is some(seen) and not chart.allows(square, seen))
}

// An unturned snapshot lies just as it was printed, and each turn moves what was to the right of
// its middle to below it, and what was below to the left. So no placement is a mirror image.
pub proof fn turns_and_never_mirrors(place: Placement, right: Int, down: Int) {
  require -1 <= right <= 1 and -1 <= down <= 1

  spec before = Square { x: place.x + right, y: place.y + down }
  spec after = Square { x: place.x - down, y: place.y + right }
  claim if place.turn == 0 { place.field_on(before) == 3 * (down + 1) + (right + 1) }
  claim place.turned().field_on(after) == place.field_on(before)
}
