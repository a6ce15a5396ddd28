@import "stet/look";

@palette { color: #e8a93a; gray: warm }

:root {
  --font-heading: "Iowan Old Style", "Palatino Linotype", Palatino, Georgia, serif;
  --paper: #f4ead2;
  --passed: #9fdc9a;
  --failed: #ff9d85;
}

.app {
  --header: 3.75rem;
  min-height: 100dvh;
  padding: 0 1rem;
  background: radial-gradient(ellipse at 78% 30%, #2b2119, #14110e 65%);
}

.app > header {
  display: flex;
  align-items: center;
  gap: 0.25rem 1.5rem;
  min-height: var(--header);
}

h1, h2 { margin: 0; font-family: var(--font-heading); font-weight: 500; color: var(--paper) }
h1 { font-size: 1.6rem; white-space: nowrap }

/* The bench is as large as the window's height allows, and the rest of the width is the rose's. */
main {
  --height: max(100dvh - var(--header), 36rem);
  display: grid;
  grid-template:
    "bench rose" minmax(0, 1fr)
    "bench panel" auto / min(61%, (var(--height) - 3.5rem) * 1380 / 1180) minmax(0, 1fr);
  gap: 0.5rem 1rem;
  height: var(--height);
  padding-bottom: 0.75rem;
}

canvas { display: block }

.bench { grid-area: bench; position: relative }
#bench { width: 100%; aspect-ratio: 1380 / 1180; touch-action: none; user-select: none }
.can-hold { cursor: grab }
.holding { cursor: grabbing }
.can-choose { cursor: pointer }

.pouring {
  position: absolute;
  inset: 40% 0 auto;
  text-align: center;
  font: italic 1.4rem var(--font-heading);
}

.rose { grid-area: rose; display: grid; place-items: center; container-type: size }
#window { width: 100cqmin; height: 100cqmin }

@media (max-width: 52rem) {
  .app { padding: 0 0.5rem }

  main {
    grid-template: "rose" min(100vw, 38dvh) "bench" auto "panel" auto / minmax(0, 1fr);
    height: auto;
  }
}
