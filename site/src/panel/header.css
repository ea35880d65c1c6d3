header {
  grid-area: header;
  display: flex;
  flex-wrap: wrap;
  align-items: center;
  gap: 0.6rem 0.25rem;
  padding: var(--margin) var(--margin) var(--air);
}

h1 { width: 100%; margin: 0; font-size: 1.8rem; color: var(--gold); text-align: center }

.wall-name {
  flex: 1;
  border: 1px solid #3a2d22;
  font: italic 1rem var(--font-heading);
  color: var(--cream);
}
