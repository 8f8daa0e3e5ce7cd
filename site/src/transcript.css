.transcript {
  display: flex;
  flex-direction: column;
  min-height: 0;
  border-radius: var(--radius);
  background: var(--paper);
  box-shadow: var(--lift);
}

h2 {
  margin: 0 1.25rem;
  padding-block: 1rem 0.75rem;
  border-bottom: 3px double var(--rule);
  font: 700 1.4rem var(--font-heading);
}

h2 small,
b {
  display: block;
  color: var(--faded);
  font: 700 0.7rem/1.5 var(--font-sans);
  letter-spacing: 0.1em;
  text-transform: uppercase;
}

.lines {
  flex: 1;
  padding: 0.25rem 1.25rem 1rem;
  overflow-y: auto;
  overflow-wrap: anywhere;
  font-family: var(--font-heading);
}

p {
  margin: 0.6rem 0 0;
  font-size: 1.05rem;
  line-height: 1.3;
  animation: fade-in 0.3s;
}

.direction {
  color: var(--faded);
  font-size: 0.95rem;
  font-style: italic;
}

.good-news { color: var(--leaf) }

.remark {
  padding: 0.4rem 0.75rem 0.55rem;
  border-left: 4px solid var(--scarlet);
  background: white;
  font-size: 1.25rem;
  font-weight: 700;
}

.mutter { font-size: 1.15rem }

.clipped { display: block; color: var(--leaf); font-style: italic }
