.handling,
.answers {
  display: flex;
  flex-wrap: wrap;
  align-items: center;
  gap: 0.5rem;
  outline: none;
}

/* The row is always there, so that the buttons below don't shift when he speaks. */
.handling { min-height: 2rem }

b { min-width: 6.5rem; font: 700 1.1rem var(--font-heading) }

button { border: 1px solid var(--rule); background: white }
button:hover { border-color: var(--scarlet) }

.answers { animation: fade-in 0.3s }
.answers button { background: var(--butter) }

@media (max-width: 40rem) {
  .answers,
  .answers b { flex-basis: 100% }

  .answers { gap: 0.4rem }
  button { height: 2.75rem }
  .answers button { flex: auto; padding-inline: 0.4rem }
}
