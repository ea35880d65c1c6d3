@import "stet/look";

@palette { color: #e9b44c; gray: warm }

:root {
  --font-heading: Rockwell, Georgia, "DejaVu Serif", serif;
  --ink: #2b1a12;
  --cream: #fbeed0;
  --faded: #b9a78c;
  --gold: #f2bd52;
}

body { margin: 0; background: #1b1410 }

.game {
  display: grid;
  grid-template: minmax(0, 1fr) / minmax(0, 1fr) 25rem;
  height: 100dvh;
  color: var(--cream);
  outline: none;
}

.stage { position: relative }
.stage canvas { position: absolute; width: 100%; height: 100%; touch-action: none }
