// Keeps the logbook and the settings in the browser.
import storage
import widgets/toasts
import ./game
import ./rules/bookmarks { Bookmarks }
import ./rules/flight_id { FlightId }
import ./rules/logbook { Entry, Logbook }
import ./rules/reading { read_logbook }
import ./rules/survey { Survey }
import ./rules/tally { Tally }

// The first release kept the logbook here. It's only read, to start the one below.
live first_slot =
  storage.slot("logbook", Logbook {}, from_text: text => read_logbook(text, Logbook {}))

// `:unsent` is the area that outlasts a crash.
live slot = storage.slot(
  "logbook",
  @first_slot.value,
  from_text: text => read_logbook(text, @first_slot.value),
  area: :unsent,
  on.outside_change: game.catch_up(),
)

pub live book = @slot.value

// A save replaces all of a flight's work, so it takes one of these, to show that this tab has seen
// that work.
pub check UpToDate { pub flight: FlightId }

// Takes in any save that this tab hasn't heard of, and returns none if that changed the flight.
pub fn check_up_to_date(flight: FlightId) -> UpToDate? {
  seen = @book.entry(flight)
  @slot.read_again()
  if @book.entry(flight) == seen { UpToDate { flight } } else { none }
}

pub fn record(checked: UpToDate, survey: Survey, tally: Tally, is_finished: Bool) {
  entry = Entry.of(checked.flight, survey, tally)

  // A move may be the first to come across the damage, and this save leaves no sign of it.
  tell_of_damage()
  kept = if @book.unread is some(text) and keep_aside(text) { @book.unread } else { none }
  @slot.change(it => {
    it.record(entry, is_finished)
    if it.unread == kept { it.unread = none }
  })

  bookmark(checked.flight)
}

// Each damaged text gets a key of its own, so that none replaces an earlier one. Returns false if
// there's no room.
fn keep_aside(text: Str) -> Bool {
  var key = "logbook.unread", count = 1
  while Storage.get(:unsent, key) is some(earlier) and earlier != text {
    count += 1
    key = "logbook.unread.{count}"
  }

  Storage.set(:unsent, key, text)
}

// The damaged text that the player was last told of.
var told_of: Text? = none

fn tell_of_damage() {
  if @book.unread is none or @book.unread == @told_of { return }
  @told_of = @book.unread
  toasts.show("Some of your saved work couldn’t be read.", kind: :warning, duration: 0s)
}

task watch_for_damage {
  restart on @book.unread

  tell_of_damage()
}

// Until there are any, the order of the logbook stands in.
live bookmark_slot =
  storage.slot("bookmarks", Bookmarks { flights: @book.entries.map(entry => entry.flight) })

pub live bookmarks = @bookmark_slot.value

pub fn bookmark(flight: FlightId) { @bookmark_slot.change(it => it.mark(flight)) }

live overlay_setting = storage.slot("shows overlays", true)

// With the overlays off, the player finds each snapshot's place by eye.
pub live shows_overlays = @overlay_setting.value

pub fn show_overlays(is_on: Bool) { @overlay_setting.set(is_on) }
