.strand-0 { color: var(--scarlet) }
.strand-1 { color: var(--cobalt) }
.strand-2 { color: var(--leaf) }

.joint {
  padding-inline: 0.2em;
  border-radius: 0.25em;
  background: var(--butter);
  color: var(--ink);
}

.sources {
  display: grid;
  gap: 0.5em;
  margin: 0;
  padding: 0;
  list-style: none;
}

li {
  margin: 0;
  padding: 0.45em 0.7em;
  border-radius: 3px;
  background: var(--paper);
}

small {
  display: block;
  margin-top: 0.2em;
  color: var(--faded);
  font: 0.75em var(--font-sans);
}

@media (forced-colors: active) {
  .joint { background: Highlight; color: HighlightText; forced-color-adjust: none }
}
