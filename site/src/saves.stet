// Keeps the logbook and the settings in the browser.
import json
import storage
import widgets/toasts
import ./game
import ./rules/backlog { Backlog }
import ./rules/bookmarks { Bookmarks }
import ./rules/clues { Clues }
import ./rules/flight_id { FlightId }
import ./rules/logbook { Entry, Logbook }
import ./rules/reading { read_logbook }
import ./rules/survey { Survey }
import ./rules/tally { Tally }

// The first release kept the logbook here. It's only read, to start the one below.
live first_slot =
  storage.slot("logbook", Logbook {}, from_text: text => read_logbook(text, Logbook {}))

// `:unsent` is the area that outlasts a crash.
live slot = storage.slot(
  "logbook",
  @first_slot.value,
  from_text: text => read_logbook(text, @first_slot.value),
  area: :unsent,
  on.outside_change: game.catch_up(),
)

// Once a save has failed, the slot holds on to that value and ignores the storage, until it's
// `set`. So until a save works, this follows the storage in its place.
var backlog: Backlog? = none

// A long logbook is slow to read, so the backlog doesn't take in the same text twice.
var backlog_text: Text? = none

live other_tabs = storage.watch("logbook", on.outside_change: catch_up_backlog())

pub live book = @backlog?.book() else @slot.value

fn catch_up_backlog() {
  if edit @backlog is not some(backlog) { return }
  stored = Storage.get(:unsent, "logbook")
  if stored is not none and stored == @backlog_text { return }
  @backlog_text = stored
  backlog.take_in(stored.map(text => read_logbook(text, @first_slot.value)) else @first_slot.value)
  game.catch_up()
}

// A save replaces all of a flight's work, so it takes one of these, to show that this tab has seen
// that work.
pub check UpToDate { pub flight: FlightId }

// Takes in any save that this tab hasn't heard of, and returns none if that changed the map.
pub fn check_up_to_date(flight: FlightId, clues: Clues) -> UpToDate? {
  seen = @book.entry(flight)
  if @backlog is none { @slot.read_again() } else { catch_up_backlog() }
  if @book.entry(flight).has_same_map(seen, clues) { UpToDate { flight } } else { none }
}

pub fn record(checked: UpToDate, survey: Survey, tally: Tally, is_finished: Bool) {
  // A move may be the first to come across the damage, and this save leaves no sign of it.
  tell_of_damage()

  var pending = @backlog.take() else Backlog(@slot.value)
  pending.record(Entry.of(checked.flight, survey, tally), survey.clues, is_finished)
  var next = pending.book()
  if next.unread is some(text) and keep_aside(text) { next.unread = none }
  @slot.set(next)
  if @slot.has_failed { @backlog = pending } else { @backlog_text = none }

  bookmark(checked.flight)
}

// Each damaged text gets a key of its own, so that none replaces an earlier one. Returns false if
// there's no room.
fn keep_aside(text: Str) -> Bool {
  var key = "logbook.unread", count = 1
  while Storage.get(:unsent, key) is some(earlier) and earlier != text {
    count += 1
    key = "logbook.unread.{count}"
  }

  Storage.set(:unsent, key, text)
}

// The damaged text that the player was last told of.
var told_of: Text? = none

fn tell_of_damage() {
  if @book.unread is none or @book.unread == @told_of { return }
  @told_of = @book.unread
  toasts.show("Some of your saved work couldn’t be read.", kind: :warning, duration: 0s)
}

task watch_for_damage {
  restart on @book.unread

  tell_of_damage()
}

// Until there are any, the order of the logbook stands in.
live bookmark_slot =
  storage.slot("bookmarks", Bookmarks { flights: @book.entries.map(entry => entry.flight) })

pub live bookmarks = @bookmark_slot.value

var unsaved_bookmarks = Bookmarks {}

// This slot too ignores the storage after a failed save, so that's read afresh.
pub fn bookmark(flight: FlightId) {
  @unsaved_bookmarks.mark(flight)
  stored = json.try_decode<Bookmarks>(Storage.get(:local, "bookmarks") else "")
  var next = stored else copy @bookmarks
  for unsaved in @unsaved_bookmarks.flights { next.mark(unsaved) }
  @bookmark_slot.set(next)
  if not @bookmark_slot.has_failed { @unsaved_bookmarks = Bookmarks {} }
}

live overlay_setting = storage.slot("shows overlays", true)

// With the overlays off, the player finds each snapshot's place by eye.
pub live shows_overlays = @overlay_setting.value

pub fn show_overlays(is_on: Bool) { @overlay_setting.set(is_on) }
