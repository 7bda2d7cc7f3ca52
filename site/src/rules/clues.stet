// What the player is given, and what it takes for an answer to explain it.
import ./chart { Chart, Side, Square, longest_side, squares }
import ./overlay { is_flight }
import ./snapshot { Placement, Snapshot }

// The snapshots are in the order that they were taken.
pub data Clues { side: Side, landmark: Square, snapshots: List<Snapshot> }
  where landmark.is_within(side)

// A whole map, and the place where each snapshot was taken.
pub data Answer { land: Chart, flight: List<Placement> }

// These are the rules of the puzzle.
pub spec fn Answer.explains(self, clues: Clues) -> Bool {
  @land.side == clues.side
    and (every square: Square {
      (@land.at(square) == :windmill) == (square == clues.landmark)
    })
    and @flight.size == clues.snapshots.size
    and is_flight(@flight)
    and (every i in 0..@flight.size { is_picture_of(clues.snapshots[i], @land, @flight[i]) })
    and every square: Square {
      if square.is_within(clues.side) { @shows_clearly(clues, square) }
    }
}

spec fn is_picture_of(snapshot: Snapshot, land: Chart, place: Placement) -> Bool {
  place.is_within(land.side) and every square: Square {
    if snapshot.shows(place, square) is some(terrain) { land.at(square) == terrain }
  }
}

fn Answer.shows_clearly(self, clues: Clues, square: Square) -> Bool {
  require @flight.size == clues.snapshots.size
  claim result
    == any i in 0..@flight.size { clues.snapshots[i].shows(@flight[i], square) is not none }

  for i, place in @flight {
    if clues.snapshots[i].shows(place, square) is not none { return true }
  }

  false
}

// Tests an answer against the rules.
pub fn Answer.check(self, clues: Clues) -> Bool {
  claim result == @explains(clues)

  if @land.side != clues.side or @flight.size != clues.snapshots.size { return false }
  for i, place in @flight {
    if not clues.snapshots[i].fits(place, @land) { return false }
  }

  is_flight(@flight)
    and squares(longest_side)
      .all(square => (@land.at(square) == :windmill) == (square == clues.landmark))
    and squares(clues.side)
      .all(square => @land.at(square) is not none and @shows_clearly(clues, square))
}
