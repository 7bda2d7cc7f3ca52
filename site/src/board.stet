// The map on the page.
import browser
import ./art/sheet { draw_map, sheet_pen }
import ./game

pub view Board() {
  task paint {
    restart on game.survey

    await next_draw()
    canvas = document.element("canvas#map")
    pen = sheet_pen(canvas, game.survey.chart.side) else return
    draw_map(pen, game.survey.chart)
  }

  <canvas id="map" width="1400" height="1400" role="img" aria-label="The map"></canvas>
}
