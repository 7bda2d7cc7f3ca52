@import "stet/look";

@palette { color: #c92f25; gray: warm }

:root {
  --font-heading: Georgia, "Liberation Serif", serif;
  --paper: #fbf5e6;
  --ink: #33302b;
  --kite: #d8352a;
  --pin: #22405e;
  --lift: 0 1px 2px rgb(20 40 60 / 0.25), 0 8px 20px -6px rgb(20 40 60 / 0.35);
}

/* The sky is noon or dusk, to suit the device. */
.page {
  min-height: 100dvh;
  padding: 0 clamp(0.6rem, 2.5vw, 2rem) 1rem;
  background:
    radial-gradient(26rem 5rem at 88% 12%, light-dark(#fff9, #ffffff0d), transparent),
    radial-gradient(32rem 7rem at 62% 88%, light-dark(#fffb, #ffffff0d), transparent),
    radial-gradient(22rem 5rem at 4% 55%, light-dark(#fff9, #ffffff0d), transparent),
    linear-gradient(light-dark(#9fd0ee, #16233f), light-dark(#d5ebf4, #2c3558) 60%, light-dark(#f5f1df, #54405a));
}

.page > header,
.page > main {
  max-width: 88rem;
  margin-inline: auto;
}

.page > header {
  display: flex;
  flex-wrap: wrap;
  align-items: center;
  gap: 0.5rem 1rem;
  padding-block: 0.8rem;
}

h1 {
  margin-inline-end: auto;
  font-size: clamp(1.2rem, 2.4vw, 1.75rem);
}

.page > main {
  display: grid;
  grid-template-columns: clamp(20rem, 100dvh - 11.5rem, 50%) minmax(0, 1fr);
  align-items: start;
  gap: clamp(1rem, 2.5vw, 2rem);
}
