// A snapshot's overlay is the list of the places where it may have been taken.
import ./chart { Chart, Side }
import ./snapshot { Placement, Snapshot, is_one_drift }

part proofs/overlay

pub type Overlay = List<Placement>

// Lists every placement at which the snapshot fits the chart, and no other.
pub fn fitting(snapshot: Snapshot, chart: Chart) -> Overlay {
  claim every place: Placement { result.has(place) == snapshot.fits(place, chart) }

  placements(chart.side).filter(place => snapshot.fits(place, chart))
}

// Lists every way to lay a snapshot on a map, in reading order.
pub fn placements(side: Side) -> Overlay {
  claim every place: Placement { result.has(place) == place.is_within(side) }

  var found = Overlay()
  for y in 1..side - 1 {
    invariant every place: Placement { found.has(place) == (place.x < side - 1 and place.y < y) }

    for x in 1..side - 1 {
      invariant every place: Placement {
        found.has(place) == (place.x < side - 1 and (place.y < y or (place.y == y and place.x < x)))
      }

      for turn in 0..4 { found.push(Placement { x, y, turn }) }
    }
  }

  found
}

// As a map gains detail, an overlay can only shrink.
pub proof fn shrinks(snapshot: Snapshot, before: Chart, after: Chart, place: Placement) {
  require before.is_part_of(after)
  claim if fitting(snapshot, after).has(place) { fitting(snapshot, before).has(place) }
}

// A flight has a placement for each snapshot, in the order that they were taken.
pub fn is_flight(flight: [Placement]) -> Bool {
  claim result == every i in 1..flight.size { is_one_drift(flight[i - 1], flight[i]) }

  for i in 1..flight.size {
    if not is_one_drift(flight[i - 1], flight[i]) { return false }
  }

  true
}

// Each snapshot's overlay has the place where this flight took it.
pub spec fn keeps(overlays: [Overlay], flight: [Placement]) -> Bool {
  overlays.size == flight.size and every i in 0..flight.size { overlays[i].has(flight[i]) }
}

// Some whole flight, with a place from each overlay, takes snapshot `index` at `place`.
pub spec fn is_on_a_flight(overlays: [Overlay], index: Int, place: Placement) -> Bool {
  any flight: List<Placement> {
    is_flight(flight)
      and keeps(overlays, flight)
      and 0 <= index < flight.size
      and flight[index] == place
  }
}

// Leaves out the placements that the camera couldn't have drifted to, or on from. If the overlays
// allow no flight at all, they all end up empty.
pub fn keep_within_reach(edit overlays: List<Overlay>) {
  claim overlays.size == old overlays.size
  claim every flight: List<Placement> {
    if is_flight(flight) and keeps(old overlays, flight) { keeps(overlays, flight) }
  }

  claim every i in 0..overlays.size { overlays[i].all(place => (old overlays)[i].has(place)) }

  // It leaves out all that it can.
  claim every i in 0..overlays.size {
    every place in overlays[i] { is_on_a_flight(overlays, i, place) }
  }

  for i in 1..overlays.size {
    invariant every j in 1..i { is_reached_from(overlays[j - 1], overlays[j]) }

    overlays[i] = reached_from(overlays[i - 1], overlays[i])
  }

  for i in reverse 1..overlays.size {
    invariant every j in 1..overlays.size { is_reached_from(overlays[j - 1], overlays[j]) }
    invariant every j in i..overlays.size { is_reached_from(overlays[j], overlays[j - 1]) }

    overlays[i - 1] = reached_from(overlays[i], overlays[i - 1])
  }

  prove every i in 0..overlays.size {
    every place in overlays[i] { is_on_a_flight(overlays, i, place) }
  } by {
    linked_places_are_on_flights(overlays, i)
  }
}

fn reached_from(neighbor: [Placement], overlay: [Placement]) -> Overlay {
  claim every place: Placement {
    result.has(place) == (overlay.has(place) and neighbor.any(from => is_one_drift(from, place)))
  }

  overlay.filter(place => neighbor.any(from => is_one_drift(from, place)))
}
