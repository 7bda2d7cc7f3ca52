// The player's work so far: squares that are painted by hand, and snapshots that are pinned down.
import ./chart { Chart, Square, Terrain, alike_is_equal }
import ./clues { Answer, Clues }
import ./overlay { Overlay, fitting, is_flight, is_on_a_flight, keep_within_reach, keeps }
import ./snapshot { Placement }

pub type Paint = Terrain where it != :windmill

// `ink` has the landmark and what was painted by hand. `chart` adds what the pinned snapshots show.
pub type Survey {
  pub readonly clues: Clues,
  pub readonly ink: Chart,
  pub readonly pins: List<Placement?>,
  pub readonly chart: Chart,
}
  claim @pins.size == @clues.snapshots.size and @chart.side == @clues.side
  // The landmark stays where it is.
  claim @ink.at(@clues.landmark) == :windmill and @chart.at(@clues.landmark) == :windmill
  claim every square: Square { @ink.at(square) != :windmill or square == @clues.landmark }
  // The map has all of the ink, even under a pin, and nothing else but what the pins show.
  claim @ink.is_part_of(@chart)
  claim every square: Square {
    if is_unshown(@clues, @pins, square) { @chart.at(square) == @ink.at(square) }
  }
  claim every pin in @pins {
    if pin is some(place) { place.is_within(@clues.side) }
  }
  // The map never disagrees with a pinned snapshot.
  claim every i in 0..@pins.size {
    every square: Square {
      if pin_shows(@clues, @pins, i, square) is some(terrain) { @chart.at(square) == terrain }
    }
  }

fn pin_shows(clues: Clues, pins: [Placement?], index: Size, square: Square) -> Terrain? {
  clues.snapshots[index].shows(try pins[index], square)
}

spec fn is_unshown(clues: Clues, pins: [Placement?], square: Square) -> Bool {
  every i in 0..pins.size { pin_shows(clues, pins, i, square) is none }
}

fn first_pin_showing(clues: Clues, pins: [Placement?], square: Square) -> Size? {
  claim (result is none) == is_unshown(clues, pins, square)
  claim if result is some(i) {
    i < pins.size and pin_shows(clues, pins, i, square) is not none
  }

  for i in 0..pins.size {
    if pin_shows(clues, pins, i, square) is not none { return i }
  }

  none
}

pub fn Survey.new(clues: Clues) -> Survey {
  claim result.clues == clues and result.pins.all(pin => pin is none)
  claim every square: Square { square == clues.landmark or result.ink.at(square) is none }
  claim every answer: Answer {
    if answer.explains(clues) { result.agrees_with(answer) }
  }

  var chart = Chart(clues.side)
  chart.set(clues.landmark, :windmill)
  Survey { clues, ink: chart, pins: List.filled(clues.snapshots.size, none), chart }
}

// Nothing that has been painted or pinned differs from the answer.
pub spec fn Survey.agrees_with(self, answer: Answer) -> Bool {
  @chart.is_part_of(answer.land)
    and @pins.size == answer.flight.size
    and every i in 0..@pins.size { @pins[i] is none or @pins[i] == answer.flight[i] }
}

// The other survey has all of this one's squares and pins, and perhaps more.
pub spec fn Survey.is_part_of(self, other: Survey) -> Bool {
  @clues == other.clues
    and @chart.is_part_of(other.chart)
    and every i in 0..@pins.size { @pins[i] is none or @pins[i] == other.pins[i] }
}

// The camera could have drifted like this, with each snapshot on its pin or fitting the map.
pub spec fn Survey.allows(self, flight: [Placement]) -> Bool {
  flight.size == @pins.size and is_flight(flight) and every i in 0..flight.size {
    if @pins[i] is some(pin) {
      flight[i] == pin
    } else {
      @clues.snapshots[i].fits(flight[i], @chart)
    }
  }
}

// Lists the snapshots' indexes, which are one less than their numbers.
pub fn Survey.indexes(self) -> List<Size> { List.filled_by(@pins.size, i => i) }

// Returns the first pinned snapshot that shows the square clearly.
pub fn Survey.pin_showing(self, square: Square) -> Size? {
  first_pin_showing(@clues, @pins, square)
}

// The landmark can't be painted over, and nor can a square that a pinned snapshot shows.
pub fn Survey.is_fixed(self, square: Square) -> Bool {
  claim result == (square == @clues.landmark or not is_unshown(@clues, @pins, square))

  square == @clues.landmark or @pin_showing(square) is not none
}

// Paints a square, or rubs it out if `paint` is none. Returns false if it's fixed or off the map.
pub fn Survey.paint(edit self, square: Square, paint: Paint?) -> ignorable Bool {
  claim result == (square.is_within(@chart.side) and not (old self).is_fixed(square))
  claim @clues == old @clues and @pins == old @pins
  claim if result { @chart.at(square) == paint } else { identical(self, old self) }
  claim if result { @ink.at(square) == paint }
  claim if (old @chart).at(square) is none { (old self).is_part_of(self) }
  claim every other: Square {
    other == square or @chart.at(other) == (old @chart).at(other)
  }

  claim every other: Square { other == square or @ink.at(other) == (old @ink).at(other) }

  if not square.is_within(@chart.side) or @is_fixed(square) { return false }
  @ink.set(square, paint)
  @chart.set(square, paint)
  true
}

// Pins a loose snapshot where it fits, and copies its clear fields to the map.
pub fn Survey.pin(edit self, index: Size, place: Placement) -> ignorable Bool {
  require index < @pins.size
  spec snapshot = (old @clues).snapshots[index]
  claim result == (old @pins[index] is none and snapshot.fits(place, old @chart))
  claim @clues == old @clues and @ink == old @ink and (old self).is_part_of(self)
  claim if result { @pins[index] == place } else { identical(self, old self) }
  claim every i in 0..@pins.size { i == index or @pins[i] == (old @pins)[i] }
  claim if result {
    every square: Square {
      @chart.at(square) == (snapshot.shows(place, square) else (old @chart).at(square))
    }
  }

  if @pins[index] is not none or not @clues.snapshots[index].fits(place, @chart) { return false }
  covered = place.squares()
  for done, square in covered {
    // The prover can do without this, but then takes many times as long.
    invariant every other: Square {
      @chart.at(other)
        == if covered[..done].has(other) and snapshot.shows(place, other) is not none {
          snapshot.shows(place, other)
        } else {
          (old @chart).at(other)
        }
    }

    if @clues.snapshots[index].shows(place, square) is some(terrain) { @chart.set(square, terrain) }
  }

  @pins[index] = place
  true
}

// Takes a snapshot off the map, along with the squares that came from it alone.
pub fn Survey.unpin(edit self, index: Size) {
  require index < @pins.size
  claim @clues == old @clues and @ink == old @ink and @pins[index] is none
  claim every i in 0..@pins.size { i == index or @pins[i] == (old @pins)[i] }

  // A square that another pin shows stays as it was, and any other goes back to its ink.
  claim every square: Square {
    @chart.at(square)
      == if is_unshown(@clues, @pins, square) { @ink.at(square) } else { (old @chart).at(square) }
  }

  place = @pins[index].take() else return
  covered = place.squares()
  for done, square in covered {
    invariant every other: Square {
      @chart.at(other)
        == if covered[..done].has(other) and is_unshown(@clues, @pins, other) {
          @ink.at(other)
        } else {
          (old @chart).at(other)
        }
    }

    if first_pin_showing(@clues, @pins, square) is none { @chart.set(square, @ink.at(square)) }
  }
}

// The ink and the pins decide the whole map, whatever order the moves were made in.
pub proof fn ink_and_pins_are_all(a: Survey, b: Survey) {
  require a.clues == b.clues and a.ink == b.ink and a.pins == b.pins
  claim a == b

  alike_is_equal(a.chart, b.chart)
}

// Trying a pin costs nothing, since unpinning it leaves the work just as it was. This is never run.
pub fn unpinning_undoes_a_pin(survey: Survey, index: Size, place: Placement) -> Bool {
  require index < survey.pins.size
  claim result

  var tried = copy survey
  if tried.pin(index, place) { tried.unpin(index) }
  proof ink_and_pins_are_all(tried, survey)
  tried == survey
}

// Gives each snapshot's possible positions. A pinned snapshot has just the one.
pub fn Survey.overlays(self) -> List<Overlay> {
  claim result.size == @pins.size
  claim every i in 0..result.size { result[i].all(place => @fitting(i).has(place)) }

  // If the rest of the map could still be filled in so that a snapshot was taken at some place,
  // then its overlay has that place.
  claim every answer: Answer {
    if answer.explains(@clues) and @agrees_with(answer) { keeps(result, answer.flight) }
  }

  // They have the places of every flight that the survey allows, and no others.
  claim every flight: List<Placement> {
    @allows(flight) == (is_flight(flight) and keeps(result, flight))
  }

  claim every i in 0..result.size {
    every place in result[i] { is_on_a_flight(result, i, place) }
  }

  var overlays = List.filled_by(@pins.size, i => @fitting(i))
  keep_within_reach(edit overlays)
  overlays
}

// As the map gains detail, no snapshot gains a place.
pub proof fn overlays_shrink(before: Survey, after: Survey, index: Size, place: Placement) {
  require before.is_part_of(after) and index < after.pins.size
  claim if after.overlays()[index].has(place) { before.overlays()[index].has(place) }

  prove every flight: List<Placement> {
    if after.allows(flight) { before.allows(flight) }
  }
}

// Lists the placements that fit the map, whether or not the camera could have drifted to them.
pub fn Survey.fitting(self, index: Size) -> Overlay {
  require index < @pins.size
  claim every place: Placement {
    result.has(place)
      == if @pins[index] is some(pin) {
        place == pin
      } else {
        @clues.snapshots[index].fits(place, @chart)
      }
  }

  if @pins[index] is some(place) { [place] } else { fitting(@clues.snapshots[index], @chart) }
}
