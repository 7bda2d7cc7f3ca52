// Keeps the Overlays switch in the browser.
import storage

live overlay_setting = storage.slot("shows overlays", true)

// With the overlays off, the player finds each snapshot's place by eye.
pub live shows_overlays = @overlay_setting.value

pub fn show_overlays(is_on: Bool) { @overlay_setting.set(is_on) }
