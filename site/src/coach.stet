// The panel that says what's going on, and has the buttons for the selected snapshot.
import icons { Icon }
import ./advice { about_brush, about_snapshot, about_trouble }
import ./game

live advice = game.notice else about_trouble(game.survey, game.overlays) else match game.tool {
  :snapshot => about_snapshot(game.survey, game.selected, game.overlay, game.laid)
  :brush(paint) => about_brush(paint)
}

pub view Coach() {
  <div class="coach tone-{@advice.tone.name}">
    <p role="status"><strong>{@advice.headline}</strong>" "<span>{@advice.detail}</span></p>
    <div class="moves">
      <button
        disabled={game.is_pinned or game.overlay.is_empty()}
        on.click={game.lay_at_next_place()}
      >
        <Icon name={icons.step_forward}/>"Next place"
      </button>
      <button disabled={game.laid is none} on.click={game.turn()}>
        <Icon name={icons.rotate_cw}/>"Turn"
      </button>
      if game.is_pinned {
        <button on.click={game.unpin()}><Icon name={icons.pin_off}/>"Unpin"</button>
      } else {
        <button class="primary" disabled={not game.can_pin} on.click={game.pin()}>
          <Icon name={icons.pin}/>"Pin"
        </button>
      }
      <span class="gap"></span>
      <button class="ghost" on.click={game.give_hint()}>
        <Icon name={icons.lightbulb}/>"Hint"
      </button>
      <button
        class="ghost icon"
        aria-label="Undo"
        data-tip="Undo"
        disabled={not game.can_undo}
        on.click={game.undo()}
      >
        <Icon name={icons.undo_2}/>
      </button>
      <button
        class="ghost icon"
        aria-label="Redo"
        data-tip="Redo"
        disabled={not game.can_redo}
        on.click={game.redo()}
      >
        <Icon name={icons.redo_2}/>
      </button>
      <button
        class="ghost icon"
        aria-label="Start over"
        data-tip="Start over"
        disabled={game.is_untouched}
        on.click={game.start_over()}
      >
        <Icon name={icons.trash_2}/>
      </button>
    </div>
  </div>
}
