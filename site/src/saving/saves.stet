// Keeps the logbook in the browser. `backlog` always has both what's stored and what's waiting for
// room, which is usually nothing. It changes at just two moments:
//
// - `take_in_storage` replaces what's stored, when something other than this tab has changed that.
// - `record` adds a flight's work to what's waiting, and then stores it all if there's room.
import storage
import ../game
import ../rules/backlog { Backlog }
import ../rules/clues { Clues }
import ../rules/flight_id { FlightId }
import ../rules/logbook { Entry, Logbook }
import ../rules/reading { read_logbook }
import ../rules/survey { Survey }
import ../rules/tally { Tally }
import ./bookmarking
import ./damage
import ./shelf { Shelf }

// The first release kept the logbook here. It's only read, and stands in until there's a newer one.
live first_slot = storage.slot(
  "logbook",
  Logbook {},
  from_text: text => read_logbook(text, Logbook {}),
  on.outside_change: follow_first_release(),
)

// `:unsent` is the area that outlasts a crash.
live slot = storage.slot("logbook", @first_slot.value, from_text: text => read(text), area: :unsent)
var shelf = Shelf(:unsent, "logbook")
live other_tabs = storage.watch("logbook", on.outside_change: follow_other_tabs())

var backlog = Backlog(@slot.value)

// This is what's stored, with what's waiting laid over it.
pub live book = @backlog.book()

fn read(text: Str) -> Logbook { read_logbook(text, @first_slot.value) }

fn follow_other_tabs() {
  if not @shelf.look_again() { return }
  take_in_storage()
  game.catch_up()
}

// Work that's waiting may have to give way to a tab that still runs the first release.
fn follow_first_release() {
  take_in_storage()
  if @slot.has_failed { game.catch_up() }
}

// A long logbook is slow to read, so this takes the slot's reading of it whenever that's current.
fn take_in_storage() {
  @slot.read_again()
  @backlog.take_in(
    if @slot.has_failed {
      @shelf.read(text => read(text)) else @first_slot.value
    } else {
      @slot.value
    }
  )
}

// A save replaces all of a flight's work, so it takes one of these, to show that this tab has seen
// that work.
pub check UpToDate { pub flight: FlightId }

// Takes in any save that this tab hasn't heard of, and returns none if that changed the map.
pub fn check_up_to_date(flight: FlightId, clues: Clues) -> UpToDate? {
  seen = @book.entry(flight)
  follow_other_tabs()
  if @book.entry(flight).has_same_map(seen, clues) { UpToDate { flight } } else { none }
}

pub fn record(checked: UpToDate, survey: Survey, tally: Tally, is_finished: Bool) {
  // A move may be the first to come across the damage, and this save leaves no sign of it.
  damage.tell_player()

  @backlog.record(Entry.of(checked.flight, survey, tally), survey.clues, is_finished)
  var next = @backlog.book()
  if next.unread is some(text) and damage.set_aside(text) { next.unread = none }
  @slot.set(next)
  if not @slot.has_failed {
    // This tab's own save isn't news to take in.
    @shelf.look_again()
    @backlog = Backlog(next)
  }

  bookmarking.mark(checked.flight)
}
