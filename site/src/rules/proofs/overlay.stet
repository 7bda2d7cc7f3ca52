// Shows that if each place is in reach of its two neighbors' overlays, a whole flight goes through
// it.
part of overlay

spec fn is_reached_from(neighbor: [Placement], overlay: [Placement]) -> Bool {
  every place in overlay { neighbor.any(from => is_one_drift(from, place)) }
}

spec fn is_linked(overlays: [Overlay]) -> Bool {
  every i in 1..overlays.size {
    is_reached_from(overlays[i - 1], overlays[i]) and is_reached_from(overlays[i], overlays[i - 1])
  }
}

// Takes one drift from a place in the overlay to a place in its neighbor.
spec fn drift(overlay: [Placement], place: Placement, neighbor: [Placement]) -> Placement {
  opaque

  claim if is_reached_from(neighbor, overlay) and overlay.has(place) {
    neighbor.has(result) and is_one_drift(place, result)
  }

  neighbor.first_where(from => is_one_drift(from, place)) else place
}

// Drifts outward from snapshot `index` at `place`, and gives the place that it finds for `other`.
spec fn walk(overlays: [Overlay], index: Size, place: Placement, other: Size) -> Placement {
  require is_linked(overlays) and index < overlays.size and other < overlays.size
  require overlays[index].has(place)
  decreases (other - index).abs()
  claim overlays[other].has(result)

  if other == index { return place }
  inward = if other > index { other - 1 } else { other + 1 }
  prove is_reached_from(overlays[other], overlays[inward])
  drift(overlays[inward], walk(overlays, index, place, inward), overlays[other])
}

proof fn walk_drifts(overlays: [Overlay], index: Size, place: Placement, other: Size) {
  require is_linked(overlays) and index < overlays.size and 1 <= other < overlays.size
  require overlays[index].has(place)
  claim is_one_drift(walk(overlays, index, place, other - 1), walk(overlays, index, place, other))
}

proof fn linked_place_is_on_a_flight(overlays: [Overlay], index: Size, place: Placement) {
  require is_linked(overlays) and index < overlays.size <= Size.max_items()
  require overlays[index].has(place)
  claim is_on_a_flight(overlays, index, place)

  spec flight = range_list(0, overlays.size).map(other => walk(overlays, index, place, other))
  prove every i in 1..flight.size { is_one_drift(flight[i - 1], flight[i]) } by {
    walk_drifts(overlays, index, place, i)
  }

  prove is_flight(flight) and keeps(overlays, flight) and flight[index] == place
}

proof fn linked_places_are_on_flights(overlays: [Overlay], index: Size) {
  require is_linked(overlays) and index < overlays.size <= Size.max_items()
  claim every place in overlays[index] { is_on_a_flight(overlays, index, place) } by {
    linked_place_is_on_a_flight(overlays, index, place)
  }
}
