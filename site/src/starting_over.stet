// Start over and Play it again, which ask before they clear the map.
import widgets/dialog
import ./game

var is_asking = false

pub fn ask_to_clear() { @is_asking = true }

// The question is about the map as it was, so it goes when that changes.
pub fn withdraw_question() { @is_asking = false }

task ask {
  run while @is_asking

  (title, detail) = if game.is_solved {
    ("Play it again?", "The tick stays, but clearing the finished map can’t be undone.")
  } else {
    (
      "Start over?",
      "This takes all your paint, pins and crosses off the map. Undo can bring them back.",
    )
  }

  is_agreed = await dialog.confirm(
    title,
    detail: detail,
    accept: "Clear the map",
    decline: "Keep it",
    is_destructive: true,
  )
  if is_agreed and @is_asking { game.start_over() }
  @is_asking = false
}
