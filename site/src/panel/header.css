header {
  grid-area: header;
  display: flex;
  flex-wrap: wrap;
  align-items: center;
  gap: 0.6rem 0.25rem;
  padding: var(--margin) var(--margin) var(--air);
}

h1 { width: 100%; margin: 0; font-size: 1.8rem; color: var(--gold); text-align: center }

.wall-name {
  flex: 1;
  border: 1px solid #3a2d22;
  font: italic 1rem var(--font-heading);
  color: var(--cream);
}

@media (max-width: 50rem), (max-height: 34rem) {
  header { flex-wrap: nowrap; gap: 0.1rem; padding-block: 0.3rem }
  h1 { flex: none; width: 7.6em; font-size: 0.7rem; line-height: 1.15; text-align: left }
  .wall-name { min-width: 0; padding-inline: 0.4rem; font-size: 0.8rem; line-height: 1.1; white-space: normal }
}

/* Large text leaves no room beside the title. */
@media (width < 17rem) {
  header { flex-wrap: wrap }
  h1 { width: 100%; text-align: center }
}
