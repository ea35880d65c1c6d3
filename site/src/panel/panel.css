.panel {
  grid-area: panel;
  display: flex;
  flex-direction: column;
  gap: var(--air);
  padding: 0 var(--margin) var(--air);
  overflow-y: auto;
}

.score {
  display: grid;
  grid-template-columns: repeat(4, 1fr);
  margin: 0;
  padding: 0.6rem 0;
  border-block: 1px solid #3a2d22;
}

.score div { display: flex; flex-direction: column-reverse; align-items: center }
.score dt { font-size: 0.8rem; color: var(--faded) }
.score dd { margin: 0; font: bold 1.5rem/1.2 var(--font-heading) }

.tools { display: flex; justify-content: center; gap: 0.25rem }

.climbed { display: flex; flex-wrap: wrap; justify-content: center; gap: 0.35rem; margin: 0; padding: 0; list-style: none }
.climbed:empty { display: none }

.climbed li {
  margin: 0;
  padding: 0.2rem 0.6rem;
  border-radius: 0.3rem;
  background: #33261c;
  font: 0.8rem var(--font-heading);
  letter-spacing: 0.05em;
  text-transform: uppercase;
}
