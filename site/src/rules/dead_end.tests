import ./overlay { placements }
import ./setter { set_puzzle }
import ./sketches { small_answer, small_clues }
import ./survey { Cross }

// These two follow README.md's rule for the run that a warning names, and use none of the overlays'
// code.
fn allowed_places(survey: Survey, index: Size) -> List<Placement> {
  if survey.pins[index] is some(pin) { return [pin] }
  placements(survey.clues.side).filter(place => {
    survey.clues.snapshots[index].fits(place, survey.chart)
      and not survey.crosses.has(Cross { snapshot: index, place })
  })
}

fn slow_dead_end(survey: Survey) -> Run? {
  allowed = survey.indexes().map(index => allowed_places(survey, index))
  var blocked = List<Run>()
  for first in survey.indexes() {
    var reached = copy allowed[first]
    for last in first..allowed.size {
      if last > first {
        reached = allowed[last].filter(
          to => reached.any(from => ((from.x - to.x).abs() + (from.y - to.y).abs()) is 1 | 2)
        )
      }

      if reached.is_empty() { blocked.push(Run { first, last }) }
    }
  }

  blocked.min_by(run => (run.last - run.first, run.first))
}

// The second leaves a snapshot only its placements on one square.
type Guess = pin(snapshot: u8, choice: u8) | cross_all_but(snapshot: u8, choice: u8)

test "the dead end is the one that a search of every run finds" (number: u8, guesses: List<Guess>) {
  set_time_limit(120s)
  var survey = Survey(set_puzzle(:gust, number).clues)
  for guess in guesses {
    :pin(snapshot, choice) | :cross_all_but(snapshot, choice) = guess
    index = Int(snapshot) % survey.pins.size
    places = survey.open_places(index)
    if places.is_empty() { continue }
    chosen = places[Int(choice) % places.size]
    if guess is :pin(_, _) { survey.pin(index, chosen) }
    for place in places {
      if place.middle() != chosen.middle() { survey.cross_off(index, place) }
    }

    expected = slow_dead_end(survey)
    expect survey.overlays().any(overlay => overlay.is_empty()) == (expected is not none)
    expect expected is none or find_dead_end(survey) == expected
  }
}

test "of two snapshots that have nowhere to go, the earlier is named" {
  var survey = Survey(small_clues)
  for index in [3, 1] {
    for place in survey.open_places(index) { survey.cross_off(index, place) }
    expect find_dead_end(survey) == Run { first: index, last: index }
  }
}

test "a shorter run is named before an earlier one" {
  var clues = small_clues
  clues.snapshots = List.filled(3, clues.snapshots[2])
  var survey = Survey(clues)
  for index in 0..2 { expect survey.pin(index, small_answer.flight[2]) }
  expect find_dead_end(survey) == Run { first: 0, last: 1 }
  for place in survey.open_places(2) { survey.cross_off(2, place) }
  expect find_dead_end(survey) == Run { first: 2, last: 2 }
}
