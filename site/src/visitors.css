.visitor {
  display: flex;
  align-items: center;
  gap: 0.4rem;
  padding: 0.35rem 0.4rem 0.35rem 0.3rem;
  border: 1px solid var(--rule);
  border-radius: var(--radius);
  background: white;
  text-align: start;
}

.visitor:enabled:hover { border-color: var(--scarlet) }

/* Only the face fades, so that the reason can still be read. */
.visitor:disabled { border-style: dashed; background: none; opacity: 1 }
.visitor:disabled .face { filter: grayscale(1); opacity: 0.6 }

.face {
  flex: none;
  width: 2.2rem;
  overflow: hidden;
  border-radius: 7px;
  background: #f0d9a4;
}

/* The reason takes a second line before the doorstep takes a second row. */
@media (min-width: 40.01rem) {
  .visitor:disabled { flex: 1 1 min-content; max-width: max-content }
}

.about { display: grid; gap: 1px; font-size: 0.78rem; line-height: 1.15; white-space: nowrap }
.about small { margin-bottom: 2px; color: var(--faded); font-size: 0.72rem }
.about .excuse { color: var(--scarlet); white-space: normal }

.meter { display: inline-flex; gap: 0.2em }

.meter span {
  width: 0.7em;
  height: 0.7em;
  border: 1.5px solid #a8987c;
  border-radius: 50%;
  transition: background-color 0.4s;
}

.meter .earned { border-color: #b36b00; background: #e9a13b }
.full .earned { border-color: var(--leaf); background: var(--leaf) }

.visit {
  display: flex;
  flex-wrap: wrap;
  align-items: center;
  gap: 0.5rem;
  min-height: 1.75rem;
}

.visit > b { min-width: 6.5rem; font: 700 1.1rem var(--font-heading) }
.visit .meter { margin-right: 0.5rem; font-size: 1.3rem }

/* A contrast theme drops any background that isn't one of its own colors. */
@media (forced-colors: active) {
  .meter .earned { background: CanvasText }
}
