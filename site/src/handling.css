.handling,
.answers,
.tea-towel {
  display: flex;
  flex-wrap: wrap;
  align-items: center;
  gap: 0.5rem;
  outline: none;
}

/* The answers appear after the towel's button, so that they never take its place under a finger. */
.handling { justify-content: space-between }
.tea-towel button { min-width: 7.5rem }

b { min-width: 6.5rem; font: 700 1.1rem var(--font-heading) }

button { border: 1px solid var(--rule); background: white }
button:hover { border-color: var(--scarlet) }

.answers { animation: fade-in 0.3s }
.answers button { background: var(--butter) }

/* On an upright phone, the answers share a row of their own, and each button is a finger high. */
@media (max-width: 40rem) {
  .answers,
  .answers b { flex-basis: 100% }

  .answers { gap: 0.4rem }
  button { height: 2.75rem }
  .answers button { flex: auto; padding-inline: 0.4rem }
}
