.phrasebook {
  padding: 1.25rem clamp(1rem, 3vw, 2rem) 1.5rem;
  border-radius: var(--radius);
  background: var(--paper);
  box-shadow: var(--lift);
  outline: none;
}

h2 { margin: 0; font: 700 1.5rem var(--font-heading) }
p { margin: 0.25rem 0 1rem; font: 1.05rem/1.3 var(--font-heading) }

.phrase {
  overflow-wrap: anywhere;
  font: 1.1rem/1.25 var(--font-heading);
  white-space: normal;
}

aside,
.how-to-play {
  padding: 0.7rem 1.25rem 0.8rem;
  border-radius: 0 0 var(--radius) var(--radius);
  background: #f3e8cf;
}

h3 {
  margin: 0 0 0.25rem;
  color: var(--faded);
  font: 700 0.7rem/1.5 var(--font-sans);
  letter-spacing: 0.1em;
  text-transform: uppercase;
}

ul { margin: 0; padding: 0; list-style: none }
ul li { display: flex; align-items: baseline; justify-content: space-between; gap: 0.5rem; margin: 0.15rem 0 0 }
li .phrase { overflow: hidden; font-size: 1rem; text-overflow: ellipsis; white-space: nowrap }
li small { flex: none; color: var(--faded); font-size: 0.72rem }

ol { margin: 0; padding-left: 1.2rem; font: 1rem/1.25 var(--font-heading) }
ol li { margin: 0.35rem 0 0 }

.favorites { overflow-wrap: anywhere }
.why-not { color: var(--faded); font-style: italic }

.forget { border: 1px solid var(--rule); background: white; white-space: nowrap }
.forget:enabled:hover { border-color: var(--scarlet) }

@media (max-width: 40rem) {
  .forget { height: 2.75rem }
}
