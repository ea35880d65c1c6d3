.panel {
  grid-area: panel;
  display: flex;
  flex-direction: column;
  gap: var(--air);
  padding: 0 var(--margin) var(--air);
  overflow-y: auto;
}

.score {
  display: flex;
  justify-content: space-around;
  margin: 0;
  padding: 0.6rem 0;
  border-block: 1px solid #3a2d22;
}

.score div { display: flex; flex-direction: column-reverse; align-items: center }
.score dt { font-size: 0.8rem; color: var(--faded) }
.score dd { margin: 0; font: bold 1.5rem/1.2 var(--font-heading) }

.tools { display: flex; justify-content: center; gap: 0.25rem }

.climbed { display: flex; flex-wrap: wrap; justify-content: center; gap: 0.35rem; margin: 0; padding: 0; list-style: none }

.climbed li {
  margin: 0;
  padding: 0.2rem 0.6rem;
  border-radius: 0.3rem;
  background: #33261c;
  font: 0.8rem var(--font-heading);
  letter-spacing: 0.05em;
  text-transform: uppercase;
}

.story { margin: 0.5rem 1rem; font: italic 1rem/1.6 var(--font-heading); color: var(--faded); text-align: center }

@media (max-width: 50rem), (max-height: 34rem) {
  .score { padding: 0.2rem 0 }
  .score dt { font-size: 0.7rem; line-height: 1.1 }
  .score dd { font-size: 1rem; line-height: 1.1 }
  .tools { gap: 0 }
  .tools button { flex: auto; max-width: 7.5rem; min-height: 2.25rem; padding-inline: 0.25rem; font-size: 0.875rem }
  .story, .climbed { display: none }
}

/* Large text makes a phone narrower than 20rem, which is the least that the usual layout fits. */
@media (width < 20rem) {
  .tools { flex-wrap: wrap }
  .tools button { flex-basis: 50%; max-width: none }
}
