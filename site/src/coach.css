.coach {
  container-type: inline-size;
  display: grid;
  gap: 0.6rem;
  padding: 0.7rem clamp(0.5rem, 1.3vw, 1rem);
  border-inline-start: 5px solid var(--tone, light-dark(#8fa9bd, #66789c));
  border-radius: 8px;
  background: light-dark(#ffffffd9, #10182bd9);
  box-shadow: var(--lift);
}

.tone-good { --tone: light-dark(#14803c, #5fd08a) }
.tone-hint { --tone: light-dark(#8a5a00, #f2c55c) }
.tone-bad { --tone: light-dark(#b3140a, #ff8a7e) }

/* There's room for the longest advice, so that the buttons stay put. */
p {
  min-height: 4.5em;
  margin: 0;
  line-height: 1.4;
}

strong {
  display: block;
  color: var(--tone, inherit);
  font-family: var(--font-heading);
  font-size: 1.2em;
}

.moves,
.group {
  display: flex;
  gap: 0.35rem;
}

.moves {
  flex-wrap: wrap;
  justify-content: space-between;
}

.trial > button {
  box-shadow: inset 0 0 0 2px light-dark(var(--trial), #d29af0);
}

@container (width < 31rem) {
  p {
    min-height: 5.5em;
    font-size: 0.92em;
    line-height: 1.3;
  }

  strong { font-size: 1.1em }

  .group { gap: 0.2rem }

  /* The buttons give up their pictures or their words, to stay on one row. */
  .group > button:not(.ghost) > :global(svg),
  .wordy {
    display: none;
  }

  .group > button { padding-inline: 0.55rem }
}

/* A touch screen's buttons and words are larger, so they run out of room sooner. */
@media (pointer: coarse) {
  @container (31rem <= width < 38rem) {
    p { min-height: 6.2em }

    .group > button:not(.ghost) > :global(svg),
    .wordy {
      display: none;
    }
  }
}

/* Each group fits beside its neighbor, even with the larger buttons of a touch screen. */
@container (width < 27rem) {
  .group > button {
    min-width: 12.5cqi;
    padding-inline: 2cqi;
    font-size: min(4.1cqi, 0.9rem);
  }

  .group > :global(button.ghost) {
    width: 10cqi;
    min-width: 0;
    padding-inline: 0;
    font-size: 1rem;
  }
}

/* On a phone the buttons come first, so that no advice can push them out of sight of the map. */
@media (width < 36rem) {
  .coach {
    gap: 0.35rem;
    padding-block: 0.45rem;
  }

  p {
    order: 1;
    min-height: 4.1em;
  }
}
