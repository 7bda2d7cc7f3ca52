// Works out what the pointer is aiming at on the map.
import ./art/sheet { margin_share }
import ./rules/chart { Side, Square }
import ./rules/snapshot { Placement, Turn }

// This is measured in squares, from the map's top left corner.
pub data Point { x: F64, y: F64 }

// `x` and `y` are pixels from the corner of the sheet, which is `width` across with its margins.
pub fn point_on_map(x: F64, y: F64, width: F64, side: Side) -> Point {
  margin = width * margin_share
  square_width = (width - 2.0 * margin) / F64(side)
  Point { x: (x - margin) / square_width, y: (y - margin) / square_width }
}

pub fn Point.square(self, side: Side) -> Square? {
  if not (0.0 <= @x < F64(side) and 0.0 <= @y < F64(side)) { return none }
  Square { x: @x.to_int_clamped(0, side - 1), y: @y.to_int_clamped(0, side - 1) }
}

// Lists the squares on the way to another point, so that a quick stroke doesn't skip any.
pub fn Point.squares_to(self, to: Point, side: Side) -> List<Square> {
  steps = 32
  var crossed = List<Square>()
  for step in 0..=steps {
    share = F64(step) / F64(steps)
    on_the_way = Point { x: @x + (to.x - @x) * share, y: @y + (to.y - @y) * share }
    if on_the_way.square(side) is some(square) and crossed.last() != square { crossed.push(square) }
  }

  crossed
}

// A snapshot goes with its middle as near to the point as the map's edge allows. If it has markers
// on that square, it turns to the nearest of them, and otherwise it keeps the turn that it has.
pub fn Point.placement(self, side: Side, overlay: [Placement], turn: Turn) -> Placement {
  place = Placement { x: @x.to_int_clamped(1, side - 2), y: @y.to_int_clamped(1, side - 2), turn }
  (right, down) = (@x - F64(place.x) - 0.5, @y - F64(place.y) - 0.5)
  leanings = [-down, right, down, -right]
  markers = overlay.filter(marker => marker.middle() == place.middle())
  markers.max_by(marker => (leanings[marker.turn] * 1000.0).to_int() else 0) else place
}
