// A map of the countryside, which may be partly blank. It's called a chart, since Map is taken.

pub const longest_side = 8

pub type Side = Int where 3 <= it <= longest_side
pub type Coordinate = Int where 0 <= it < longest_side

// The windmill is the landmark. A map has just one, which the player is given.
pub type Terrain = woods | water | crops | roofs | windmill

// x counts squares from the left, and y from the top.
pub data Square { x: Coordinate, y: Coordinate }

// The top left square is A1, and the one to its right is B1.
pub fn Square.name(self) -> Text { "{column_name(@x)}{@y + 1}" }

pub fn column_name(x: Coordinate) -> Text { "{Char(u8(x) + 'A')}" }

pub fn Square.is_within(self, side: Side) -> Bool { @x < side and @y < side }

// Lists a map's squares in reading order.
pub fn squares(side: Side) -> List<Square> {
  claim every square: Square { result.has(square) == square.is_within(side) }

  var found = List<Square>()
  for y in 0..side {
    invariant every square: Square { found.has(square) == (square.x < side and square.y < y) }

    for x in 0..side { found.push(Square { x, y }) }
  }

  found
}

pub type Chart { pub readonly side: Side, cells: [Terrain?; longest_side * longest_side] }
  // Nothing lies beyond the edge, so two charts that look the same are equal.
  claim every square: Square { square.is_within(@side) or @at(square) is none }

pub fn Chart.new(side: Side) -> Chart {
  claim result.side == side
  claim every square: Square { result.at(square) is none }

  Chart { side, cells: [none; longest_side * longest_side] }
}

// Returns none for a blank square.
pub fn Chart.at(self, square: Square) -> Terrain? { @cells[square.y * longest_side + square.x] }

pub fn Chart.set(edit self, square: Square, terrain: Terrain?) {
  require square.is_within(@side)
  claim @side == old @side and @at(square) == terrain
  claim every other: Square { other == square or @at(other) == (old self).at(other) }

  @cells[square.y * longest_side + square.x] = terrain
}

// Whether the square could turn out to be this terrain. A blank one can be any but the windmill.
pub fn Chart.allows(self, square: Square, terrain: Terrain) -> Bool {
  if @at(square) is some(known) { known == terrain } else { terrain != :windmill }
}

pub fn Chart.filled_count(self) -> Size { squares(@side).count(square => @at(square) is not none) }

// The other chart has all that this one has, with the same windmill, and perhaps more detail.
pub spec fn Chart.is_part_of(self, other: Chart) -> Bool {
  @side == other.side and every square: Square {
    if @at(square) is none {
      other.at(square) != :windmill
    } else {
      other.at(square) == @at(square)
    }
  }
}

pub proof fn alike_is_equal(a: Chart, b: Chart) {
  spec are_alike = a.side == b.side and every square: Square { a.at(square) == b.at(square) }
  claim if are_alike { a == b }

  prove every i in 0..a.cells.size { not are_alike or a.cells[i] == b.cells[i] } by {
    spec square = Square { x: i % longest_side, y: i / longest_side }
    prove not are_alike or a.at(square) == b.at(square)
  }
}
