.hall {
  position: relative;
  grid-area: stage;
  container-type: inline-size;
  outline: none;
}

svg {
  display: block;
  width: 100%;
  border-radius: var(--radius);
  box-shadow: var(--lift);
  animation: fade-in 0.6s;
}

.listen {
  position: absolute;
  top: 62%;
  left: 50%;
  height: 3rem;
  padding-inline: 1.25rem;
  border-radius: 2rem;
  background: var(--butter);
  color: var(--ink);
  font-size: 1.05rem;
  font-weight: 700;
  white-space: nowrap;
  box-shadow: 0 0 40px #ffdf7e55;
  translate: -50%;
}

.overheard {
  overflow-wrap: anywhere;
  font: 1.8cqw/1.25 var(--font-heading);
}

.overheard > * { position: absolute; margin: 0 }

.murmur {
  top: 22%;
  left: 65%;
  max-width: 32%;
  max-height: 64%;
  overflow: clip;
  padding: 0.6em 0.9em;
  border: 2px dashed var(--faded);
  border-radius: 1em 1em 1em 0.15em;
  background: var(--paper);
  font-size: 1.4em;
  font-style: italic;
  transform-origin: left;
  animation: pop 0.3s;
}

.evidence {
  top: 50%;
  left: 2.5%;
  width: 27%;
  max-height: 94%;
  overflow-y: auto;
  translate: 0 -50%;
  animation: fade-in 0.6s;
}

h3 {
  margin-bottom: 0.5em;
  color: var(--butter);
  font: italic 1em var(--font-heading);
}

.progress {
  right: 3%;
  bottom: 5%;
  width: 29%;
  color: var(--paper);
  font-style: italic;
  text-align: right;
}

@container (width < 38rem) {
  svg { aspect-ratio: 3 / 2 }
  .overheard { display: grid; align-content: start; gap: 0.6rem; min-height: 16rem; padding-top: 0.6rem; font-size: 1rem }
  .overheard > * { position: static; width: auto; max-width: none; max-height: none; translate: none }
  .progress { text-align: center }
}
