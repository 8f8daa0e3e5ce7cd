.controls {
  display: grid;
  grid-area: controls;
  align-content: start;
  gap: 0.4rem;
  padding: 0.65rem 1rem;
  border-radius: var(--radius);
  background: var(--paper);
  box-shadow: var(--lift);
}

form,
.choices {
  display: flex;
  flex-flow: row wrap;
  align-items: center;
  gap: 0.5rem;
}

label,
h2 {
  min-width: 6.5rem;
  margin: 0;
  font: 700 1.1rem var(--font-heading);
}

input {
  flex: 1 1 14rem;
  width: auto;
  height: 2.75rem;
  background: white;
  font-size: 1.05rem;
}

form button { height: 2.75rem }

[role="alert"] {
  flex-basis: 100%;
  margin: 0;
  color: var(--scarlet);
}

.hint {
  display: flex;
  gap: 0.45rem;
  margin: 0;
  color: var(--leaf);
  font-size: 0.9rem;
  line-height: 1.3;
}

.hint :global(svg) { flex: none; margin-top: 0.15em }

nav {
  padding-top: 0.5rem;
  border-top: 1px solid var(--rule);
}

.choices i { color: var(--faded); font-family: var(--font-heading) }

button:not(.primary) { border: 1px solid var(--rule); background: white }
button:not(.primary):hover { border-color: var(--scarlet) }

.doorstep {
  display: flex;
  flex-wrap: wrap;
  gap: 0.4rem;
  margin-top: 0.4rem;
}

.doorstep:empty { display: none }

/* On an upright phone, the line has a row of its own, and the visitors wait two abreast. */
@media (max-width: 40rem) {
  input,
  h2 { flex-basis: 100% }

  form button { flex: 1 }
  .doorstep { display: grid; grid-template-columns: 1fr 1fr }
}
