// The map on the page.
import browser
import ./art/markers { draw_faint_marker, draw_marker, draw_tint }
import ./art/sheet { draw_map, sheet_pen }
import ./game

pub view Board() {
  task paint {
    restart on game.survey, game.selected

    await next_draw()
    pen = sheet_pen(document.element("canvas#map"), game.survey.chart.side) else return
    draw_map(pen, game.survey.chart)
    draw_tint(pen, game.overlay, game.survey.chart)
    for place in game.out_of_reach { draw_faint_marker(pen, place) }
    for place in game.overlay { draw_marker(pen, place) }
  }

  <canvas id="map" width="1400" height="1400" role="img" aria-label="The map"></canvas>
}
