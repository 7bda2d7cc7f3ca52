// Chooses the flight to play, and keeps it in the page's address so that it can be shared.
import icons { Icon }
import router
import worker
import ./carrying
import ./icon_button { IconButton }
import ./game
import ./rules/flight_id { FlightId }
import ./rules/setter { Wind, set_puzzle }
import ./saving/bookmarking
import ./saving/saves

// This is ahead of the game's own flight while its puzzle is being set.
pub var chosen = FlightId {}
pub var is_ready = false

task open_first_flight {
  linked = FlightId.parse(router.query("wind") else "", router.query("flight") else "1")
  open(linked else bookmarking.bookmarks.latest())
}

action open(flight: FlightId) {
  restart if running

  @chosen = flight
  @is_ready = false
  carrying.put_back()
  router.replace("?wind={flight.wind.name}&flight={flight.number}")

  // A large puzzle can take a second to set, so that's done on another core if there is one.
  puzzle = (await worker.run(() => set_puzzle(flight.wind, flight.number)))
    else set_puzzle(flight.wind, flight.number)
  game.begin(flight, puzzle)
  @is_ready = true
}

pub fn choose_wind(wind: Wind) {
  if wind != @chosen.wind { open(bookmarking.bookmarks.latest_in(wind)) }
}

pub fn step(change: Int) {
  if @chosen.step(change) is some(flight) { open(flight) }
}

pub view FlightPicker() {
  <div class="segmented" role="group" aria-label="Wind">
    for wind in Wind.all {
      <button
        aria-pressed={wind == @chosen.wind}
        data-tip="{wind.side} by {wind.side} squares, {wind.shots} snapshots"
        on.click={choose_wind(wind)}
      >
        {wind.label}
      </button>
    }
  </div>
  <div class="stepper" role="group" aria-label="Flight">
    <IconButton
      label="Earlier flight"
      icon={icons.chevron_left}
      disabled={@chosen.step(-1) is none}
      on.click={step(-1)}
    />
    <span class="flight">
      "Flight {@chosen.number}"
      if saves.book.finished.has(@chosen) {
        <span class="finished" role="img" aria-label="Finished">
          <Icon name={icons.circle_check}/>
        </span>
      }
    </span>
    <IconButton
      label="Later flight"
      icon={icons.chevron_right}
      disabled={@chosen.step(1) is none}
      on.click={step(1)}
    />
  </div>
}
