.speller { display: grid; gap: var(--air) }

.slots {
  display: grid;
  grid-template-columns: repeat(8, minmax(0, 1fr));
  gap: 0.3rem;
  margin: 0;
  padding: 0;
  list-style: none;
  text-align: center;
}

.slots li { margin: 0 }

.slots b {
  display: grid;
  place-items: center;
  height: var(--key-height);
  border: 2px dashed color-mix(in srgb, var(--limb) 35%, transparent);
  border-radius: 0.55rem;
  font: bold 1.55rem/1 var(--font-heading);
  color: var(--ink);
}

.slots small {
  display: block;
  width: min-content;
  margin: 0.25rem auto 0;
  font-size: 0.7rem;
  line-height: 1.1;
  overflow-wrap: normal;
  color: var(--limb);
}

.slots [aria-current] b { border: 2px solid var(--limb); box-shadow: 0 0 14px -3px var(--limb) }
.slots .filled b { border: 0; background: var(--limb); animation: drop 0.16s ease-out }

@keyframes drop {
  from { transform: translateY(-0.4rem) rotate(-6deg) }
}

.remark { display: grid; place-items: center; min-height: 2.6em; margin: 0; line-height: 1.3; text-align: center }
.remark.good { color: #a5e8a8; font-weight: bold }
.remark.bad { color: #ffa494 }

.keys { display: grid; gap: 0.4rem }
.keys div { display: flex; justify-content: center; gap: 1% }

.keys button {
  display: grid;
  place-items: center;
  width: 9.1%;
  min-width: 0;
  height: var(--key-height);
  min-height: 0;
  padding: 0;
  border-radius: 0.45rem;
  background: #574535;
  color: var(--cream);
  font: bold 1.1rem var(--font-heading);
  opacity: 1;
  transition: background 0.15s;
}

.keys button:disabled { background: #261d17; color: #67574a }
.keys button:enabled:hover { filter: brightness(1.15) }
.keys .lit { background: var(--cream); color: var(--ink); box-shadow: inset 0 -4px var(--limb) }
.keys .erase { width: 11% }
.keys .climb { width: 17.3%; font: bold 0.9rem var(--font-sans) }
.keys .ready { background: #8fe09a; color: var(--ink); box-shadow: 0 0 18px -3px #8fe09a }

@media (max-width: 50rem), (max-height: 34rem) {
  .remark { min-height: 2.4em; font-size: 0.85rem; line-height: 1.2 }
}

/* Large text needs narrower letters, and a line for Climb. */
@media (width < 17rem) {
  .keys div { flex-wrap: wrap; row-gap: 0.4rem }
  .keys button { font-family: var(--font-sans) }
  .keys .erase { width: 17.3% }
  .keys .climb { width: 100% }
}

/* Forced colors drop the keys' fills. So a lit key is solid, an unlit one has an outline, and one
   that's out of reach is a bare letter. */
@media (forced-colors: active) {
  .keys button { border: 2px solid; transition: none }
  .keys button:disabled { border: 0; font-weight: normal }

  .keys .lit, .keys .ready {
    forced-color-adjust: none;
    border-color: ButtonText;
    outline-color: Highlight;
    background: ButtonText;
    color: ButtonFace;
    box-shadow: none;
  }
}
