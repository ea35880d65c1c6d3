.walls { display: grid; grid-template-columns: 1fr 1fr; gap: 0.5rem; padding: 0; list-style: none }
.walls li { margin: 0 }

.walls button {
  display: grid;
  justify-content: start;
  gap: 0.1rem;
  width: 100%;
  height: 100%;
  padding: 0.6rem 0.8rem;
  border: 2px solid transparent;
  border-radius: 0.6rem;
  background: #33261c;
  color: var(--cream);
  text-align: left;
}

.walls button:hover { background: #443324 }
.walls [aria-current="true"] { border-color: var(--gold) }
strong { font: bold 1rem var(--font-heading) }
small, .record, .haul { font-size: 0.8rem; color: var(--faded) }
.best { color: var(--gold) }

/* Large text on a phone. */
@media (width < 20rem) {
  .walls { grid-template-columns: 1fr }
}
