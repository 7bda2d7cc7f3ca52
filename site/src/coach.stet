// The panel that says what's going on, and has the buttons for the selected snapshot.
import browser
import icons { Icon }
import ./advice {
  Advice, about_brush, about_finish, about_fixed_square, about_snapshot, about_trouble,
}
import ./flights
import ./game
import ./hand
import ./hint_advice { about_hint }
import ./icon_button { IconButton }
import ./painter
import ./rules/chart { Square }
import ./rules/setter { Wind }
import ./scrolling { do_and_scroll }
import ./starting_over
import ./trial_advice { about_settled_snapshot, about_settled_square, about_trouble_on_trial }

pub live advice = current_advice()

live trouble = about_trouble(game.survey, game.overlays)

// The first of these that applies is what the player is told.
fn current_advice() -> Advice {
  if game.is_solved { return about_finish(game.tally) }

  // A note about one square mustn't hide a warning that the same stroke has left.
  if hand.refusal is some(refusal) and not (refusal.had_stroke_painted and @trouble is not none) {
    return about_refused_square(refusal.square)
  }

  if hand.hint is some(hint) { return about_hint(hint, game.survey) }
  if @trouble is some(trouble) {
    return game.trial.map(trial => about_trouble_on_trial(trial, trouble)) else trouble
  }

  if hand.tool is :brush(paint) { return about_brush(paint) }
  if game.trial is some(trial)
      and about_settled_snapshot(trial, hand.selected, hand.laid) is some(settled) {
    return settled
  }

  about_snapshot(game.survey, hand.selected, game.shown_overlays?.get(hand.selected), hand.laid)
}

fn about_refused_square(square: Square) -> Advice {
  settled = if game.trial is some(trial) { about_settled_square(trial, square) } else { none }
  settled else about_fixed_square(game.survey, square)
}

// second_press.stet watches whether the advice has pushed a `data-button-row` about.
pub view Coach() {
  <div class="coach tone-{@advice.tone.name}" tabindex="-1">
    <p role="status" on.mount={scrolling.use_part(:advice, element)}>
      <strong on.mount={scrolling.use_part(:headline, element)}>{@advice.headline}</strong>
      " "
      <span>{@advice.detail}</span>
    </p>
    <div class="moves" data-button-row="">
      if game.is_solved {
        <FinishButtons/>
      } else {
        <SnapshotButtons/>
        <HelpButtons/>
      }
    </div>
    if not game.is_solved {
      <div class="moves" data-button-row="">
        <ThinkingButtons/>
        if game.is_on_trial { <TrialButtons/> }
      </div>
    }
  </div>
}

view SnapshotButtons() {
  <div class="group">
    <button
      disabled={hand.is_pinned or hand.overlay.is_empty()}
      on.click={do_and_scroll(:nowhere, () => hand.lay_at_next_place())}
    >
      <Icon name={icons.step_forward}/>"Next place"
    </button>
    <button disabled={hand.laid is none} on.click={do_and_scroll(:nowhere, () => hand.turn())}>
      <Icon name={icons.rotate_cw}/>"Turn"
    </button>
    if hand.is_pinned {
      <button
        disabled={not hand.can_unpin}
        on.click={do_and_scroll(:to_new_advice, () => hand.unpin())}
      >
        <Icon name={icons.pin_off}/>"Unpin"
      </button>
    } else {
      <button
        class="primary"
        disabled={not hand.can_place}
        on.click={do_and_scroll(:to_new_advice, () => hand.pin())}
      >
        <Icon name={icons.pin}/>"Pin"
      </button>
    }
  </div>
}

view ThinkingButtons() {
  <div class="group">
    if hand.is_on_cross {
      <button
        disabled={not hand.can_restore}
        on.click={do_and_scroll(:to_new_advice, () => hand.restore())}
      >
        <Icon name={icons.undo}/>"Restore"
      </button>
    } else {
      <button
        disabled={not hand.can_place}
        on.click={do_and_scroll(:to_new_advice, () => hand.cross_off())}
      >
        <Icon name={icons.x}/>"Cross off"
      </button>
    }
    <button
      disabled={game.is_on_trial or not hand.can_place}
      on.click={do_and_scroll(:to_new_advice, () => hand.suppose())}
    >
      <Icon name={icons.flask_conical}/>"Suppose"
    </button>
  </div>
}

view TrialButtons() {
  <div class="group trial" role="group" aria-label="The trial">
    <button on.click={do_and_scroll(:to_new_advice, () => game.keep_trial())}>
      <Icon name={icons.check}/>"Keep"
    </button>
    <button on.click={do_and_scroll(:to_new_advice, () => game.rule_out())}>
      <Icon name={icons.ban}/>"Rule out"
    </button>
    <button on.click={do_and_scroll(:to_new_advice, () => game.drop_trial())}>
      <Icon name={icons.arrow_down_to_line}/>"Drop"
    </button>
  </div>
}

view HelpButtons() {
  <div class="group">
    <button
      class="ghost"
      aria-label="Hint"
      disabled={game.is_on_trial}
      on.click={do_and_scroll(:to_any_advice, () => hand.ask_for_hint())}
    >
      <Icon name={icons.lightbulb}/><span class="wordy">"Hint"</span>
    </button>
    <IconButton
      label="Undo"
      icon={icons.undo_2}
      disabled={not game.can_undo}
      on.click={do_and_scroll(:nowhere, () => game.undo())}
    />
    <IconButton
      label="Redo"
      icon={icons.redo_2}
      disabled={not game.can_redo}
      on.click={do_and_scroll(:nowhere, () => game.redo())}
    />
    <IconButton
      label="Start over"
      icon={icons.trash_2}
      disabled={game.is_untouched or game.is_on_trial}
      on.click={starting_over.ask_to_clear()}
    />
  </div>
}

view FinishButtons() {
  <div class="group">
    <button class="primary" disabled={flights.chosen.step(1) is none} on.click={flights.step(1)}>
      "Next flight"<Icon name={icons.arrow_right}/>
    </button>
    if Wind.all.get(Int(flights.chosen.wind) + 1) is some(stronger) {
      <button on.click={flights.choose_wind(stronger)}>
        <Icon name={icons.wind}/>"Try a {stronger.name}"
      </button>
    }
  </div>
  <div class="group">
    <IconButton
      label="Watch the flight"
      icon={icons.play}
      disabled={painter.is_replaying}
      on.click={painter.replay()}
    />
    <IconButton
      label="Play it again"
      icon={icons.rotate_ccw}
      on.click={starting_over.ask_to_clear()}
    />
  </div>
}
