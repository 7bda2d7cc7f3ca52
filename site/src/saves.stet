// Keeps the logbook and the settings in the browser.
import storage
import ./game
import ./rules/logbook { Entry, Logbook }

// The first release kept the logbook here. It's only read, to start the one below.
live first_slot = storage.slot("logbook", Logbook {})

// `:unsent` is the area that outlasts a crash.
live slot =
  storage.slot("logbook", @first_slot.value, area: :unsent, on.outside_change: game.catch_up())

pub live book = @slot.value

pub fn record(entry: Entry, is_finished: Bool) { @slot.change(it => it.record(entry, is_finished)) }

live overlay_setting = storage.slot("shows overlays", true)

// With the overlays off, the player finds each snapshot's place by eye.
pub live shows_overlays = @overlay_setting.value

pub fn show_overlays(is_on: Bool) { @overlay_setting.set(is_on) }
