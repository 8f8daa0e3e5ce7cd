.strand-0 { color: var(--scarlet) }
.strand-1 { color: var(--cobalt) }
.strand-2 { color: var(--leaf) }

.joint {
  padding-inline: 0.2em;
  border-radius: 0.25em;
  background: var(--butter);
  color: var(--ink);
}
