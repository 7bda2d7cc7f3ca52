@import "stet/look";

@palette { color: #c92f25; gray: warm }

:root {
  --font-heading: Georgia, "Liberation Serif", serif;
  --paper: #fbf5e6;
  --ink: #33302b;
  --kite: #d8352a;
  --pin: #22405e;
  --trial: #9418d6;
  --lift: 0 1px 2px rgb(20 40 60 / 0.25), 0 8px 20px -6px rgb(20 40 60 / 0.35);
}

/* Otherwise the browser may scroll to keep the tools still when the advice above them grows. */
html { overflow-anchor: none }

/* The sky is noon or dusk, to suit the device. */
.page {
  padding: 0 clamp(0.6rem, 2.5vw, 2rem) 1rem;
  background:
    radial-gradient(26rem 5rem at 88% 12%, light-dark(#fff9, #ffffff0d), transparent),
    radial-gradient(32rem 7rem at 62% 88%, light-dark(#fffb, #ffffff0d), transparent),
    radial-gradient(22rem 5rem at 4% 55%, light-dark(#fff9, #ffffff0d), transparent),
    linear-gradient(light-dark(#9fd0ee, #16233f), light-dark(#d5ebf4, #2c3558) 60%, light-dark(#f5f1df, #54405a));
}

.page > header,
.page > main {
  max-width: 88rem;
  margin-inline: auto;
}

.page > header {
  display: flex;
  flex-wrap: wrap;
  align-items: center;
  gap: 0.5rem 1rem;
  padding-block: 0.6rem;
}

.page > header > img {
  width: clamp(1.8rem, 4vw, 3rem);
  margin-inline-end: -0.4rem;
}

hgroup {
  flex: 1;
  min-width: 13rem;
}

h1 {
  margin: 0;
  font-size: clamp(1.2rem, 2.2vw, 1.65rem);
  line-height: 1.15;
}

hgroup p {
  margin: 0;
  color: light-dark(#27435a, #b9c6e0);
  font-size: 0.85rem;
}

.page > main {
  display: grid;
  grid-template-columns: clamp(20rem, 100dvh - 11rem, 50%) minmax(0, 1fr);
  align-items: start;
  gap: 0 clamp(1rem, 2.5vw, 2rem);
  transition: opacity 0.25s;
}

.page > main[inert] {
  opacity: 0;
  transition: none;
}

/* Most puzzles are set before this has had time to appear. */
.waiting {
  position: fixed;
  inset: 38% 0 auto;
  display: grid;
  justify-items: center;
  gap: 0.5rem;
  font-family: var(--font-heading);
  font-size: 1.3rem;
  animation: appear 0.3s 0.25s backwards;
}

.waiting img { width: 5rem }

@keyframes appear {
  from { opacity: 0 }
}

/* A notice stays until it's dismissed, so it takes the title's place, where there's nothing to press. */
.page:has(.toast) > header > :is(img, hgroup) { opacity: 0 }

.toasts {
  --toasts-inset: 0.2rem auto auto clamp(0.6rem, 2.5vw, 2rem);
  width: 15rem;
}

.toast {
  margin: 0;
  padding-block: 0.15rem;
  font-size: 0.85rem;
  line-height: 1.2;
}

/* On a narrow screen there's one column, with the snapshots right under the map. */
@media (width < 56rem) and (orientation: portrait), (width < 36rem) {
  .page > header { gap: 0.2rem }

  .page > header .segmented {
    order: 1;
    flex: 1 1 11rem;
    min-width: 0;
  }

  .page > header .segmented button {
    flex: 1;
    padding-inline: 0.1rem;
    font-size: 0.82rem;
  }

  .page > header .stepper { order: 1 }

  .page > header > img { margin-inline-end: 0.2rem }

  hgroup { min-width: 70% }

  .page > main {
    grid-template-columns: minmax(0, 1fr);
    max-width: max(24rem, 100dvh - 31rem);
  }

  .half { display: contents }
  .coach { order: 1 }

  .tools {
    order: 2;
    margin-top: 0.6rem;
  }
}

@media (width < 36rem), (width < 68rem) and (orientation: landscape) {
  hgroup p { display: none }
}
