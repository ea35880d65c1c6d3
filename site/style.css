@import "stet/look";

@palette { color: #e9b44c; gray: warm }

:root {
  --font-heading: Rockwell, Georgia, "DejaVu Serif", serif;
  --ink: #2b1a12;
  --cream: #fbeed0;
  --faded: #b9a78c;
  --gold: #f2bd52;
  --air: 1rem;
  --margin: 1.5rem;
  --key-height: 2.9rem;
}

body { margin: 0; background: #1b1410 }

.game {
  display: grid;
  grid-template: "stage header" auto "stage panel" minmax(0, 1fr) / minmax(0, 1fr) 28rem;
  height: 100dvh;
  background: #1b1410;
  color: var(--cream);
  outline: none;
}

.stage { grid-area: stage; position: relative }
.stage canvas { position: absolute; width: 100%; height: 100%; touch-action: none }

h2 { font-family: var(--font-heading); outline: none }
button { touch-action: manipulation }

@media (min-width: 100rem) and (min-height: 56rem) {
  :root { font-size: 125% }
}

@media (max-width: 50rem), (max-height: 34rem) {
  :root { --air: 0.35rem; --margin: 0.5rem; --key-height: 2.4rem }
  .game { grid-template-columns: minmax(0, 1fr) 23rem }
}

@media (max-width: 50rem) and (orientation: portrait) {
  .game { grid-template: "header" auto "stage" minmax(14rem, 1fr) "panel" auto / minmax(0, 1fr) }
}

/* There's no room beside the panel, and too little above it, so the page scrolls. */
@media (width < 35.5rem) and (max-height: 28rem), (width < 35.5rem) and (orientation: landscape) {
  .game { grid-template: "header" auto "stage" 14rem "panel" auto / minmax(0, 1fr); height: auto }
}
