.stage {
  position: relative;
  grid-area: stage;
  container-type: inline-size;
}

svg {
  display: block;
  width: 100%;
  border-radius: var(--radius);
  box-shadow: var(--lift);
}

/* A visit has a row more of controls, so in a low window the picture shrinks to fit the doorstep.
   It leaves 24.25rem for the rest: about 3.9 for the header, 0.75 for the gap under the picture,
   18.6 for the controls when they show a refused line, and 1 to spare. */
@media (min-width: 56.01rem) {
  .with-visitor {
    justify-self: center;
    width: min(100%, max(44rem, (100vh - 24.25rem) * 960 / 520));
  }
}
