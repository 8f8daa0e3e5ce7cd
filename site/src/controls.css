form,
nav {
  display: flex;
  flex-flow: row wrap;
  align-items: center;
  gap: 0.5rem;
}

label,
h2 {
  min-width: 6.5rem;
  margin: 0;
  font: 700 1.1rem var(--font-heading);
}

input {
  flex: 1 1 14rem;
  width: auto;
  height: 2.75rem;
  background: white;
  font-size: 1.05rem;
}

form button { height: 2.75rem }

[role="alert"] {
  flex-basis: 100%;
  margin: 0;
  color: var(--scarlet);
}
