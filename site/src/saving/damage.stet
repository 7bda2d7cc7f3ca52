// Tells the player that their logbook was damaged, and keeps the damaged text.
import widgets/toasts
import ./saves

// The damaged text that the player was last told of.
var told_of: Text? = none

// Does nothing unless there's damage that they haven't been told of.
pub fn tell_player() {
  if saves.book.unread is none or saves.book.unread == @told_of { return }
  @told_of = saves.book.unread
  toasts.show("Some of your saved work couldn’t be read.", kind: :warning, duration: 0s)
}

task watch_for_damage {
  restart on saves.book.unread

  tell_player()
}

// Each damaged text gets a key of its own, so that none replaces an earlier one. Returns false if
// there's no room.
pub fn set_aside(text: Str) -> Bool {
  var key = "logbook.unread", count = 1
  while Storage.get(:unsent, key) is some(earlier) and earlier != text {
    count += 1
    key = "logbook.unread.{count}"
  }

  Storage.set(:unsent, key, text)
}
