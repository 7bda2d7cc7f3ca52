// Keeps the map's canvas up to date. It only asks for frames while something is moving.
import browser
import ./art/motion { Photo, glide, is_at_rest }
import ./art/replay { replay_seconds }
import ./art/scene { Scene, paint_replay, paint_scene }
import ./coach
import ./game
import ./hand

var map_canvas: HTMLCanvasElement? = none
var photo: Photo? = none

// The kite is flying over the finished map.
pub var is_replaying = false

live scene = Scene {
  survey: game.survey,
  kept: game.kept,
  selected: hand.selected,
  overlay: hand.overlay,
  out_of_reach: hand.out_of_reach,
  crossed: hand.crossed,
  laid: hand.laid,
  cursor: if hand.tool == :snapshot { none } else { hand.cursor },
  hinted: coach.advice.square,
}

pub fn use_canvas(canvas: HTMLCanvasElement) { @map_canvas = canvas }

fn wants_stillness() -> Bool { Window.matches_media("(prefers-reduced-motion: reduce)") }

pub fn celebrate() { @is_replaying = not wants_stillness() }

pub fn replay() { @is_replaying = true }

pub fn end_replay() { @is_replaying = false }

task paint_game {
  run while @map_canvas is not none and not @is_replaying
  restart on @scene

  canvas = @map_canvas else return
  loop {
    await paint_until_at_rest(canvas)

    // The browser gives a canvas back blank after restarting its graphics.
    _ = await canvas.next_contextrestored()
  }
}

fn paint_until_at_rest(canvas: HTMLCanvasElement) {
  var now = await Window.next_frame()
  var seconds = if wants_stillness() { 1.0 } else { 1.0 / 60.0 }
  loop {
    @photo = glide(@photo, @scene.selected, @scene.laid, seconds)
    paint_scene(canvas, @scene, @photo)
    if is_at_rest(@photo, @scene.laid) { return }
    before = replace(edit now, await Window.next_frame())
    seconds = (now - before) / 1000.0
  }
}

task paint_flight {
  run while @is_replaying

  canvas = @map_canvas else return
  @photo = none
  start = await Window.next_frame()
  var seconds = 0.0
  while seconds < replay_seconds(game.survey.pins.size) {
    paint_replay(canvas, game.survey, seconds)
    seconds = ((await Window.next_frame()) - start) / 1000.0
  }

  end_replay()
}
