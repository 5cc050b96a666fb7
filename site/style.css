@import "stet/look";

@palette { color: #2b7048; gray: cool }

:root {
  --radius: 12px;
  --font-heading: "Iowan Old Style", "Palatino Linotype", Palatino, Georgia, serif;
  --paper: #f4f8f9;
  --ink: #17323f;
  --ice: #fbfeff;
  --ice-1: #f1fafd;
  --ice-2: #e8f5fb;
  --ice-edge: #8fc1d6;
  --glacier-top: #d8eef6;
  --glacier-foot: #9fcfe4;
  --ogive: #ffffff40;
  --crevasse: #5ea9cc;
  --rock: #66747f;
  --rock-lit: #98a5ae;
  --shadow: #2a6c8f30;
  --april: #d7ec72;
  --july: #23743f;
  --october: #ee8c3c;
  --thaw: #2b7f39;
  --frost: #b8531a;
  --clue: #5b3fb0;
  --clue-mark: #8a2fd0;
  --spotlight: #0f7fd1;
  --alarm: #d62c4b;
}

@media (prefers-color-scheme: dark) {
  :root {
    --paper: #0c161d;
    --ink: #e6f1f5;
    --ice: #244558;
    --ice-1: #214052;
    --ice-2: #1f3c4e;
    --ice-edge: #38627a;
    --glacier-top: #15303f;
    --glacier-foot: #0d2130;
    --ogive: #ffffff08;
    --crevasse: #061621;
    --rock: #26323c;
    --rock-lit: #41505c;
    --shadow: #00000050;
    --july: #2f9150;
    --thaw: #a5dd7a;
    --frost: #ffb06e;
    --clue: #7c5fe0;
    --clue-mark: #d19bff;
    --spotlight: #6cc8ff;
    --alarm: #ff7088;
  }
}

body { background: var(--paper) }

.page {
  box-sizing: border-box;
  display: grid;
  grid-template-rows: auto minmax(0, 1fr);
  gap: 0.9rem;
  max-width: 84rem;
  height: 100dvh;
  min-height: 32rem;
  margin: 0 auto;
  padding: 0.9rem 1.25rem;
}

.masthead { display: flex; flex-wrap: wrap; align-items: center; gap: 0.6rem 1rem }

h1 {
  display: flex;
  align-items: center;
  gap: 0.55rem;
  margin: 0 auto 0 0;
  color: var(--ink);
  font-size: 1.65rem;
  white-space: nowrap;
}

main { display: grid; grid-template: minmax(0, 1fr) / minmax(0, 1fr) 21.5rem; gap: 1.25rem }

.field { display: flex; flex-direction: column; gap: 0.6rem; min-height: 0 }

/* One finger on the map can't scroll the page, so unzoomed, the map must never fill the window. */
.stage {
  position: relative;
  flex: 1;
  max-height: calc(100svh - 3rem);
  display: grid;
  place-items: center;
  container-type: size;
  overflow: hidden;
  border-radius: 20px;
  background: linear-gradient(170deg, var(--glacier-top), var(--glacier-foot));
}

/* Only the width is set, so that the drawing fills the element and a pointer can be located on it.
   No grid is less than 1.12 times as wide as it's high. */
.chart { position: relative; width: min(100cqw, 112cqh); overflow: visible }

aside, .seasons { display: flex; flex-direction: column; gap: 0.65rem }

/* The padding keeps focus rings from being cut off. */
aside { margin: -0.25rem; padding: 0.25rem; overflow-y: auto }
aside > * { flex: none }

/* In one column, the map, the guide and the toolbar come first, so that they're seen together. */
@media (max-width: 52rem) {
  .page { gap: 0.5rem; max-width: 40rem; height: auto; padding: 0.6rem 0.6rem 1.5rem; grid-template-columns: minmax(0, 1fr) }
  h1 { font-size: 1.3rem }
  main { display: flex; flex-direction: column; gap: 0.5rem }
  .field, aside { display: contents }
  .picker { order: -2 }
  .stage, .guide, .toolbar { order: -1 }
  .stage { flex: none; width: 100%; aspect-ratio: 1.1; border-radius: 14px }
  .legend, .brief { order: 1 }
  .seasons { display: grid; grid-template-columns: 1fr 1fr; gap: 0.5rem }
}
