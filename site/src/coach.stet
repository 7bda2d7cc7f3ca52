// The panel that says what's going on, and has the buttons for the selected snapshot.
import icons { Icon }
import ./advice { about_snapshot }
import ./game

live advice = about_snapshot(game.survey, game.selected, game.overlay, game.laid)

pub view Coach() {
  <div class="coach tone-{@advice.tone.name}">
    <p role="status"><strong>{@advice.headline}</strong>" "<span>{@advice.detail}</span></p>
    <div class="moves">
      <button
        disabled={game.is_pinned or game.overlay.is_empty()}
        on.click={game.lay_at_next_place()}
      >
        <Icon name={icons.step_forward}/>"Next place"
      </button>
      <button disabled={game.laid is none} on.click={game.turn()}>
        <Icon name={icons.rotate_cw}/>"Turn"
      </button>
      if game.is_pinned {
        <button on.click={game.unpin()}><Icon name={icons.pin_off}/>"Unpin"</button>
      } else {
        <button class="primary" disabled={not game.can_pin} on.click={game.pin()}>
          <Icon name={icons.pin}/>"Pin"
        </button>
      }
    </div>
  </div>
}
