@import "stet/look";
@import "./sideways.css";

@palette { color: #c8322b; gray: warm }

:root {
  --font-heading: "Iowan Old Style", Charter, Georgia, "Liberation Serif", serif;
  --radius: 10px;
  --ink: #2b211e;
  --faded: #6d5f55;
  --paper: #fcf6e8;
  --rule: #dccdb0;
  --scarlet: #c22d26;
  --cobalt: #1d5aa8;
  --leaf: #23703f;
  --butter: #ffdf7e;
  --pine: #163a3a;
  --lift: 0 10px 30px -12px rgb(0 0 0 / 0.6);
}

html,
body { background: var(--pine) }

.page {
  max-width: 82rem;
  margin-inline: auto;
  padding: 0 1.25rem 1.25rem;
  background: none;
  color: var(--ink);
}

.page > header {
  display: flex;
  flex-wrap: wrap;
  align-items: center;
  gap: 0.5rem 1.5rem;
  padding-block: 0.75rem;
}

h1 {
  margin: 0 auto 0 0;
  color: var(--paper);
  font-size: clamp(1.45rem, 4vw, 2rem);
}

h1 em { color: var(--butter) }

[role="tablist"] { gap: 0.25rem; border: 0; box-shadow: none }

[role="tab"] {
  height: 2.25rem;
  margin: 0;
  padding: 0 0.9rem;
  border: 0;
  border-radius: 2rem;
  box-shadow: none;
  color: var(--paper);
  font-size: 0.95rem;
}

[role="tab"]:hover { background: #ffffff1f }
[role="tab"][aria-selected="true"] { background: var(--paper); color: var(--ink) }
[role="tabpanel"] { margin: 0; padding: 0 }

.settings { display: flex; gap: 0.25rem }
.settings button { border: 0; background: none; box-shadow: none; color: #b9cfc9 }
.settings button:hover { background: #ffffff1f }
.settings [aria-pressed="true"] { color: var(--butter) }

/* A question can quote a phrase, which can be one enormous word. */
dialog.confirm { overflow-wrap: anywhere }

.house {
  display: grid;
  grid-template: "stage script" auto "controls script" 1fr / minmax(0, 1fr) minmax(18rem, 29%);
  gap: 0.75rem 1rem;
}

/* The transcript scrolls, and so takes its height from the column beside it. */
.house > section {
  grid-area: script;
  contain: size;
}

.verdict {
  padding: 0.15em 0.55em;
  border-radius: 0.35em;
  background: var(--faded);
  color: white;
  font: 700 0.72em var(--font-sans);
  letter-spacing: 0.08em;
  text-transform: uppercase;
  vertical-align: 0.15em;
  white-space: nowrap;
}

.reaction-smirk { background: var(--cobalt) }
.reaction-laugh { background: var(--leaf) }
.reaction-gasp { background: #a85400 }
.reaction-uproar { background: var(--scarlet) }

@keyframes pop {
  from { opacity: 0; transform: scale(0.7) }
  70% { transform: scale(1.04) }
}

@keyframes fade-in {
  from { opacity: 0 }
}

@media (max-width: 56rem) {
  .page { padding-inline: 0.5rem }
  .house { grid-template: "stage" auto "controls" auto "script" 22rem / minmax(0, 1fr) }
}

@media (max-width: 40rem) {
  .page > header { column-gap: 0 }
  h1 { font-size: min(1.45rem, 5.6vw) }
  [role="tablist"] { order: 1; width: 100% }
  [role="tab"] { padding-inline: 0.75rem }
  .settings { gap: 0 }
  .settings span { position: absolute; width: 1px; overflow: hidden; clip-path: inset(50%) }
}

@media (forced-colors: active) {
  [role="tab"][aria-selected="true"],
  .settings button[aria-pressed="true"] { background: Highlight; color: HighlightText }
}

@media (prefers-reduced-motion: reduce) {
  *,
  *::before,
  *::after { animation: none !important; transition: none !important }
}
