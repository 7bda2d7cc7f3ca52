// The player's work so far: squares that are painted by hand, snapshots that are pinned down, and
// places that are crossed off.
import ./chart { Chart, Square, Terrain, alike_is_equal }
import ./clues { Answer, Clues }
import ./overlay { Overlay, fitting, is_flight, is_on_a_flight, keep_within_reach, keeps }
import ./snapshot { Placement }

pub type Paint = Terrain where it != :windmill

// Says that a snapshot, given by its index, wasn't taken at this place.
pub data Cross { snapshot: Size, place: Placement }

// `ink` has the landmark and what was painted by hand. `chart` adds what the pinned snapshots show.
pub type Survey {
  pub readonly clues: Clues,
  pub readonly ink: Chart,
  pub readonly pins: List<Placement?>,
  pub readonly crosses: List<Cross>,
  pub readonly chart: Chart,
}
  claim @pins.size == @clues.snapshots.size and @chart.side == @clues.side
  // The landmark stays where it is.
  claim @ink.at(@clues.landmark) == :windmill and @chart.at(@clues.landmark) == :windmill
  claim every square: Square { @ink.at(square) != :windmill or square == @clues.landmark }
  // The map has all of the ink, even under a pin, and nothing else but what the pins show.
  claim @ink.is_part_of(@chart)
  claim every square: Square {
    if is_unshown(@clues, @pins, square) { @chart.at(square) == @ink.at(square) }
  }
  claim every pin in @pins {
    if pin is some(place) { place.is_within(@clues.side) }
  }
  // The map never disagrees with a pinned snapshot.
  claim every i in 0..@pins.size {
    every square: Square {
      if pin_shows(@clues, @pins, i, square) is some(terrain) { @chart.at(square) == terrain }
    }
  }
  // No snapshot is pinned where it's crossed off, and no place is crossed off twice.
  claim every cross in @crosses {
    fits_blank_map(@clues, cross) and @pins[cross.snapshot] != cross.place
  }
  claim every later in 0..@crosses.size {
    every earlier in 0..later { @crosses[earlier] != @crosses[later] }
  }

// A cross was made where its snapshot fitted, though the map may have changed since.
spec fn fits_blank_map(clues: Clues, cross: Cross) -> Bool {
  cross.snapshot < clues.snapshots.size
    and cross.place.is_within(clues.side)
    and every square: Square {
      if clues.snapshots[cross.snapshot].shows(cross.place, square) is some(terrain) {
        (terrain == :windmill) == (square == clues.landmark)
      }
    }
}

fn pin_shows(clues: Clues, pins: [Placement?], index: Size, square: Square) -> Terrain? {
  clues.snapshots[index].shows(try pins[index], square)
}

spec fn is_unshown(clues: Clues, pins: [Placement?], square: Square) -> Bool {
  every i in 0..pins.size { pin_shows(clues, pins, i, square) is none }
}

fn first_pin_showing(clues: Clues, pins: [Placement?], square: Square) -> Size? {
  claim (result is none) == is_unshown(clues, pins, square)
  claim if result is some(i) {
    i < pins.size and pin_shows(clues, pins, i, square) is not none
  }

  for i in 0..pins.size {
    if pin_shows(clues, pins, i, square) is not none { return i }
  }

  none
}

pub fn Survey.new(clues: Clues) -> Survey {
  claim result.clues == clues and result.pins.all(pin => pin is none)
  claim result.crosses.is_empty()
  claim every square: Square { square == clues.landmark or result.ink.at(square) is none }
  claim every answer: Answer {
    if answer.explains(clues) { result.agrees_with(answer) }
  }

  var chart = Chart(clues.side)
  chart.set(clues.landmark, :windmill)
  Survey { clues, ink: chart, pins: List.filled(clues.snapshots.size, none), crosses: [], chart }
}

// Nothing that has been painted, pinned or crossed off differs from the answer.
pub spec fn Survey.agrees_with(self, answer: Answer) -> Bool {
  @chart.is_part_of(answer.land)
    and @pins.size == answer.flight.size
    and (every i in 0..@pins.size { @pins[i] is none or @pins[i] == answer.flight[i] })
    and every cross in @crosses { answer.flight[cross.snapshot] != cross.place }
}

// The other survey has all of this one's squares, pins and crosses, and perhaps more.
pub spec fn Survey.is_part_of(self, other: Survey) -> Bool {
  @clues == other.clues
    and @chart.is_part_of(other.chart)
    and (every i in 0..@pins.size { @pins[i] is none or @pins[i] == other.pins[i] })
    and every cross in @crosses { other.crosses.has(cross) }
}

// The camera could have drifted like this, with each snapshot in a place that's open to it.
pub spec fn Survey.allows(self, flight: [Placement]) -> Bool {
  flight.size == @pins.size
    and is_flight(flight)
    and every i in 0..flight.size { @is_open(i, flight[i]) }
}

// The snapshot is pinned there, or else it's loose, fits the map there and isn't crossed off.
pub spec fn Survey.is_open(self, index: Size, place: Placement) -> Bool {
  if @pins[index] is some(pin) {
    place == pin
  } else {
    @clues.snapshots[index].fits(place, @chart) and not @is_crossed(index, place)
  }
}

pub fn Survey.is_crossed(self, index: Size, place: Placement) -> Bool {
  @crosses.has(Cross { snapshot: index, place })
}

// Lists the snapshots' indexes, which are one less than their numbers.
pub fn Survey.indexes(self) -> List<Size> { List.filled_by(@pins.size, i => i) }

// Returns a snapshot whose pin has changed, or else one whose crosses have.
pub fn Survey.snapshot_moved_since(self, before: Survey) -> Size? {
  repinned = @indexes().first_where(i => @pins[i] != before.pins[i])
  recrossed = (@crosses + before.crosses).first_where(
    cross => @crosses.has(cross) != before.crosses.has(cross)
  )
  repinned else recrossed?.snapshot
}

// Returns the first pinned snapshot that shows the square clearly.
pub fn Survey.pin_showing(self, square: Square) -> Size? {
  first_pin_showing(@clues, @pins, square)
}

// The landmark can't be painted over, and nor can a square that a pinned snapshot shows.
pub fn Survey.is_fixed(self, square: Square) -> Bool {
  claim result == (square == @clues.landmark or not is_unshown(@clues, @pins, square))

  square == @clues.landmark or @pin_showing(square) is not none
}

// Paints a square, or rubs it out if `paint` is none. Returns false if it's fixed or off the map.
pub fn Survey.paint(edit self, square: Square, paint: Paint?) -> ignorable Bool {
  claim result == (square.is_within(@chart.side) and not (old self).is_fixed(square))
  claim @clues == old @clues and @pins == old @pins and @crosses == old @crosses
  claim if result { @chart.at(square) == paint } else { identical(self, old self) }
  claim if result { @ink.at(square) == paint }
  claim if (old @chart).at(square) is none { (old self).is_part_of(self) }
  claim every other: Square {
    other == square or @chart.at(other) == (old @chart).at(other)
  }

  claim every other: Square { other == square or @ink.at(other) == (old @ink).at(other) }

  if not square.is_within(@chart.side) or @is_fixed(square) { return false }
  @ink.set(square, paint)
  @chart.set(square, paint)
  true
}

// Whether the snapshot could be pinned there, or crossed off there.
pub fn Survey.can_place(self, index: Size, place: Placement) -> Bool {
  require index < @pins.size
  claim result == (@pins[index] is none and @is_open(index, place))

  @pins[index] is none
    and @clues.snapshots[index].fits(place, @chart)
    and not @is_crossed(index, place)
}

// Pins a loose snapshot where it fits and isn't crossed off, and copies its clear fields to the
// map.
pub fn Survey.pin(edit self, index: Size, place: Placement) -> ignorable Bool {
  require index < @pins.size
  spec snapshot = (old @clues).snapshots[index]
  claim result == (old @pins[index] is none and (old self).is_open(index, place))
  claim @clues == old @clues and @ink == old @ink and (old self).is_part_of(self)
  claim @crosses == old @crosses
  claim if result { @pins[index] == place } else { identical(self, old self) }
  claim every i in 0..@pins.size { i == index or @pins[i] == (old @pins)[i] }
  claim if result {
    every square: Square {
      @chart.at(square) == (snapshot.shows(place, square) else (old @chart).at(square))
    }
  }

  if not @can_place(index, place) { return false }
  covered = place.squares()
  for done, square in covered {
    // The prover can do without this, but then takes many times as long.
    invariant every other: Square {
      @chart.at(other)
        == if covered[..done].has(other) and snapshot.shows(place, other) is not none {
          snapshot.shows(place, other)
        } else {
          (old @chart).at(other)
        }
    }

    if @clues.snapshots[index].shows(place, square) is some(terrain) { @chart.set(square, terrain) }
  }

  @pins[index] = place
  true
}

// Takes a snapshot off the map, along with the squares that came from it alone.
pub fn Survey.unpin(edit self, index: Size) {
  require index < @pins.size
  claim @clues == old @clues and @ink == old @ink and @pins[index] is none
  claim @crosses == old @crosses
  claim every i in 0..@pins.size { i == index or @pins[i] == (old @pins)[i] }

  // A square that another pin shows stays as it was, and any other goes back to its ink.
  claim every square: Square {
    @chart.at(square)
      == if is_unshown(@clues, @pins, square) { @ink.at(square) } else { (old @chart).at(square) }
  }

  place = @pins[index].take() else return
  covered = place.squares()
  for done, square in covered {
    invariant every other: Square {
      @chart.at(other)
        == if covered[..done].has(other) and is_unshown(@clues, @pins, other) {
          @ink.at(other)
        } else {
          (old @chart).at(other)
        }
    }

    if first_pin_showing(@clues, @pins, square) is none { @chart.set(square, @ink.at(square)) }
  }
}

// Rules out a place where a loose snapshot fits.
pub fn Survey.cross_off(edit self, index: Size, place: Placement) -> ignorable Bool {
  require index < @pins.size
  claim result == (old @pins[index] is none and (old self).is_open(index, place))
  claim @clues == old @clues and @ink == old @ink and @pins == old @pins and @chart == old @chart
  claim if result {
    @crosses == old @crosses + [Cross { snapshot: index, place }]
  } else {
    identical(self, old self)
  }

  if not @can_place(index, place) { return false }
  @crosses.push(Cross { snapshot: index, place })
  true
}

// Takes a cross away. Returns false if there's none there.
pub fn Survey.restore(edit self, index: Size, place: Placement) -> ignorable Bool {
  claim result == (old self).is_crossed(index, place)
  claim @clues == old @clues and @ink == old @ink and @pins == old @pins and @chart == old @chart
  claim every cross: Cross {
    @crosses.has(cross) == ((old @crosses).has(cross) and cross != Cross { snapshot: index, place })
  }

  at = @crosses.find(Cross { snapshot: index, place }) else return false
  @crosses.remove(at)
  true
}

// The ink, the pins and the crosses decide the whole survey, whatever order the moves were made in.
pub proof fn ink_pins_and_crosses_are_all(a: Survey, b: Survey) {
  require a.clues == b.clues and a.ink == b.ink and a.pins == b.pins and a.crosses == b.crosses
  claim a == b

  alike_is_equal(a.chart, b.chart)
}

// Trying a pin costs nothing, since unpinning it leaves the work just as it was. This is never run.
pub fn unpinning_undoes_a_pin(survey: Survey, index: Size, place: Placement) -> Bool {
  require index < survey.pins.size
  claim result

  var tried = copy survey
  if tried.pin(index, place) { tried.unpin(index) }
  proof ink_pins_and_crosses_are_all(tried, survey)
  tried == survey
}

// Gives each snapshot's possible positions. A pinned snapshot has just the one.
pub fn Survey.overlays(self) -> List<Overlay> {
  claim result.size == @pins.size
  claim every i in 0..result.size { result[i].all(place => @is_open(i, place)) }

  // If the rest of the map could still be filled in so that a snapshot was taken at some place,
  // then its overlay has that place.
  claim every answer: Answer {
    if answer.explains(@clues) and @agrees_with(answer) { keeps(result, answer.flight) }
  }

  // They have the places of every flight that the survey allows, and no others.
  claim every flight: List<Placement> {
    @allows(flight) == (is_flight(flight) and keeps(result, flight))
  }

  claim every i in 0..result.size {
    every place in result[i] { is_on_a_flight(result, i, place) }
  }

  prove every answer: Answer {
    if answer.explains(@clues) and @agrees_with(answer) { @allows(answer.flight) }
  }

  var overlays = List.filled_by(@pins.size, i => @open_places(i))
  keep_within_reach(edit overlays)
  overlays
}

// As the map gains detail or crosses, no snapshot gains a place.
pub proof fn overlays_shrink(before: Survey, after: Survey, index: Size, place: Placement) {
  require before.is_part_of(after) and index < after.pins.size
  claim if after.overlays()[index].has(place) { before.overlays()[index].has(place) }

  prove every flight: List<Placement> {
    if after.allows(flight) { before.allows(flight) }
  }
}

// Lists the placements that fit the map, whether or not the camera could have drifted to them.
pub fn Survey.fitting(self, index: Size) -> Overlay {
  require index < @pins.size
  claim every place: Placement {
    result.has(place)
      == if @pins[index] is some(pin) {
        place == pin
      } else {
        @clues.snapshots[index].fits(place, @chart)
      }
  }

  if @pins[index] is some(place) { [place] } else { fitting(@clues.snapshots[index], @chart) }
}

// Lists the placements that fit the map and aren't crossed off.
pub fn Survey.open_places(self, index: Size) -> Overlay {
  require index < @pins.size
  claim every place: Placement { result.has(place) == @is_open(index, place) }

  crossed = @crossed_places(index)
  var places = @fitting(index)
  places.retain(place => not crossed.has(place))
  places
}

// Lists the placements that fit the map and are crossed off. A pinned snapshot has none.
pub fn Survey.crossed_places(self, index: Size) -> Overlay {
  require index < @pins.size
  claim every place: Placement {
    result.has(place) == (@fitting(index).has(place) and @is_crossed(index, place))
  }

  if @pins[index] is not none { return [] }
  @crosses
    .filter(cross => cross.snapshot == index and @clues.snapshots[index].fits(cross.place, @chart))
    .map(cross => cross.place)
}

// Crossing off hides nothing. A placement that fits is either open or crossed, and never both.
pub proof fn what_fits_is_open_or_crossed(survey: Survey, index: Size, place: Placement) {
  require index < survey.pins.size

  spec is_open = survey.open_places(index).has(place)
  spec is_crossed = survey.crossed_places(index).has(place)
  claim survey.fitting(index).has(place) == (is_open or is_crossed)
  claim not (is_open and is_crossed)
}
