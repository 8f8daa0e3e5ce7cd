.stage {
  position: relative;
  grid-area: stage;
  container-type: inline-size;
}

svg {
  display: block;
  width: 100%;
  border-radius: var(--radius);
  box-shadow: var(--lift);
}
