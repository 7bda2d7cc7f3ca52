// Keeps the logbook in the browser.
import storage
import ./game
import ./rules/logbook { Entry, Logbook }

live slot = storage.slot("logbook", Logbook {}, on.outside_change: game.catch_up())

pub live book = @slot.value

pub fn record(entry: Entry, is_finished: Bool) { @slot.change(it => it.record(entry, is_finished)) }
