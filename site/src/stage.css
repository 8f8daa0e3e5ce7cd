.stage {
  position: relative;
  grid-area: stage;
  container-type: inline-size;
}

svg {
  display: block;
  width: 100%;
  border-radius: var(--radius);
  box-shadow: var(--lift);
}

/* A visit has a row more of controls, so in a low window the picture shrinks to fit the doorstep. */
@media (min-width: 56.01rem) {
  .with-visitor {
    justify-self: center;
    width: min(100%, max(44rem, (100vh - 24.25rem) * 960 / 520));
  }
}

/* Held sideways, it's as high as the window under the header, and stays as the controls scroll. */
@media (40rem < width <= 64rem) and (height <= 30rem) {
  .stage {
    position: sticky;
    top: 0.5rem;
    align-self: start;
    width: 100%;
    height: calc(100svh - 3.5rem);
  }
}
