.bubbles {
  position: absolute;
  inset: 0;
  overflow: hidden;
  overflow-wrap: anywhere;
  font: 1.85cqw/1.22 var(--font-heading);
  pointer-events: none;
}

/* Each column's bubbles sit just above its speaker's head. */
.bubbles > div {
  position: absolute;
  top: 2%;
  display: flex;
  flex-direction: column;
  justify-content: end;
  gap: 0.4em;
}

.speaker { left: 2%; width: 31%; height: 32%; align-items: end }
.gerald { left: 34.5%; width: 31%; height: 27%; align-items: center }
.audience { left: 67%; width: 31%; height: 31%; align-items: start }

.bubble {
  position: relative;
  min-width: 5em;
  margin: 0;
  padding: 0.5em 0.8em;
  border-radius: 0.9em;
  background: white;
  filter: drop-shadow(0 2px 3px rgb(60 30 0 / 0.3));
  transform-origin: bottom;
  animation: pop 0.25s;
}

.bubble:last-child::after {
  content: "";
  position: absolute;
  top: calc(100% - 1px);
  width: 1em;
  height: 0.8em;
  background: inherit;
  clip-path: polygon(0 0, 100% 0, 50% 100%);
}

.speaker .bubble::after { right: 1.2em }
.gerald .bubble::after { left: calc(50% - 0.5em) }
.audience .bubble::after { left: 1.2em }
.audience .parting::after { left: 70% }

.gerald .bubble {
  font-size: 1.35em;
  font-weight: 700;
  line-height: 1.12;
  text-align: center;
  rotate: -2deg;
}

.gerald .wordy { font-size: 0.95em }

.retort { font-weight: 700 }

.verdict { margin-right: 0.5em }

.caption {
  position: absolute;
  bottom: 2.5%;
  left: 50%;
  width: max-content;
  max-width: 90%;
  margin: 0;
  padding: 0.35em 1em;
  border-radius: 1em;
  background: rgb(22 40 40 / 0.88);
  color: var(--paper);
  font-style: italic;
  translate: -50%;
  animation: fade-in 0.3s;
}

/* A phone has no room over the picture, so there the bubbles are a chat beneath it. */
@container (width < 38rem) {
  .bubbles {
    position: static;
    display: flex;
    flex-direction: column;
    gap: 0.4rem;
    min-height: 10.5rem;
    padding-top: 0.5rem;
    font-size: 1rem;
  }

  .bubbles > div { display: contents }
  .bubble { max-width: 85% }
  .bubble:last-child::after { content: none }
  .speaker .bubble { align-self: start }
  .gerald .bubble { align-self: center; rotate: none }
  .audience .bubble { align-self: end }

  /* His remark comes just before the retort, whichever line he was answering. */
  .gerald .bubble,
  .retort,
  .retort + .bubble,
  .caption { order: 1 }

  .caption { position: static; align-self: center; padding: 0; background: none; text-align: center; translate: none }
}
