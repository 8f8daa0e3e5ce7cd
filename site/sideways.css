/* The whole layout for a phone that's held sideways, where his remark, the retort, the answers and
   the line have to be in sight together. Each selector begins with `body`, so that it outranks the
   usual rule in a sheet that's loaded later. */
@media (40rem < width <= 64rem) and (height <= 30rem) {
  /* The header is one row. */
  body .page { padding: 0 0.5rem 0.5rem }
  body .page > header { flex-wrap: nowrap; gap: 0.25rem; height: 3rem; padding: 0 }
  body h1 { font-size: 1.1rem; line-height: 1.1 }
  body [role="tablist"] { flex: none }
  body [role="tab"] { padding-inline: 0.75rem }
  body .settings span { position: absolute; width: 1px; overflow: hidden; clip-path: inset(50%) }

  /* The stage is beside the controls, and stays as they scroll. */
  body .house:has(.stage) {
    grid-template: "stage controls" auto "stage script" 22rem / minmax(0, 1fr) minmax(0, 1fr);
    gap: 0.5rem;
  }

  /* It's as high as the window, less the header and the page's padding. */
  body .stage {
    position: sticky;
    top: 0.5rem;
    align-self: start;
    width: 100%;
    height: calc(100svh - 3.5rem);
  }

  /* The chat starts under the picture and grows over it, losing its oldest first. */
  body .bubbles {
    position: absolute;
    justify-content: end;
    gap: 0.3rem;
    padding: 0 0.3rem;
    font-size: 0.9rem;
  }

  /* Two empty spacers do that. The first is as high as the picture, and shrinks when the chat needs
     its room. The second comes last and takes up any slack, so that a short chat stays up there. */
  body .bubbles::before { content: ""; flex: 0 1 calc(100cqw * 520 / 960) }
  body .bubbles::after { content: ""; flex: 1; order: 2 }

  body .bubble { max-width: 100%; padding: 0.35em 0.7em }
  body .caption { padding: 0.2em 0.7em; background: var(--pine) }

  /* The controls have half the width, so the line has a row of its own, as on an upright phone. The
     margin keeps its label in sight when it's scrolled into view. */
  body .controls { padding-inline: 0.65rem }
  body .controls form { gap: 0.4rem }
  body .controls input { flex-basis: 100%; scroll-margin-top: 2rem }
  body .controls form button { flex: 1 }

  /* The answers share a row of their own too, and each button is a finger high. */
  body .answers,
  body .answers b { flex-basis: 100% }

  body .answers { gap: 0.4rem }
  body .handling button { height: 2.75rem }
  body .answers button { flex: auto; padding-inline: 0.4rem }
}
