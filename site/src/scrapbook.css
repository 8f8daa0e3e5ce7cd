.book {
  padding: 1.25rem clamp(1rem, 3vw, 2rem) 2rem;
  border-left: 0.9rem solid #7b2f2c;
  border-radius: var(--radius);
  background: #e6d3ab;
  box-shadow: var(--lift);
  font-family: var(--font-heading);
}

p,
h2,
h3 { margin: 0 }

header {
  display: flex;
  flex-wrap: wrap;
  align-items: baseline;
  gap: 0 1rem;
  margin-bottom: 1.25rem;
}

header h2 { font: 700 1.5rem var(--font-heading) }
header p { font-style: italic }

.photo { display: block; overflow: hidden; background: #cfe0d8 }

.gallery {
  display: grid;
  grid-template-columns: repeat(auto-fit, minmax(min(7.5rem, 28%), 1fr));
  gap: 1rem min(1rem, 2vw);
  margin: 0 0 2rem;
  padding: 0;
  list-style: none;
}

.gallery li,
article {
  position: relative;
  margin: 0;
  background: #fffdf7;
  box-shadow: 0 3px 8px -2px rgb(70 40 0 / 0.45);
  rotate: -0.8deg;
}

.gallery li:nth-child(even),
article:nth-child(even) { rotate: 0.9deg }

.gallery li { padding: 0.45rem; line-height: 1.15; text-align: center }
.gallery b { display: block; margin-top: 0.35rem }
.gallery small { color: var(--faded) }
.gallery .verdict { position: absolute; top: -0.4rem; right: -0.4rem; rotate: 6deg }
.untouched .photo { filter: grayscale(1); opacity: 0.6 }

.blank {
  padding: 3rem 1.5rem;
  border: 2px dashed #b39b6b;
  font-size: 1.15rem;
  font-style: italic;
  text-align: center;
}

.clippings {
  display: grid;
  grid-template-columns: repeat(auto-fill, minmax(min(19rem, 100%), 1fr));
  align-items: start;
  gap: 1.75rem 1.5rem;
}

article {
  display: grid;
  gap: 0.55rem;
  padding: 1.35rem 1.1rem 0.5rem;
  overflow-wrap: anywhere;
  line-height: 1.25;
}

/* A strip of tape holds each clipping in. */
article::before {
  content: "";
  position: absolute;
  top: -0.65rem;
  left: calc(50% - 2.75rem);
  width: 5.5rem;
  height: 1.35rem;
  background: #ffdf7eb0;
  rotate: -3deg;
}

.dateline,
summary {
  color: var(--faded);
  font: 700 0.7rem var(--font-sans);
  letter-spacing: 0.1em;
  text-transform: uppercase;
}

h3 { font: 700 1.6rem/1.15 var(--font-heading) }

.aftermath { display: flex; align-items: center; gap: 0.7rem }
.aftermath .photo { flex: none; width: 3.5rem; border-radius: 50% }

.answer { font-weight: 700 }

details { padding: 0; border: 0 }
summary { padding-block: 0.4rem }
.motive { margin-top: 0.5rem }

footer {
  display: flex;
  align-items: center;
  justify-content: space-between;
  gap: 0.5rem;
  padding-top: 0.35rem;
  border-top: 1px solid var(--rule);
  color: var(--faded);
  font-size: 0.9rem;
}

.front-page {
  max-width: 46rem;
  margin: 0.5rem auto 2rem;
  padding: 1rem 1.5rem 1.5rem;
  background: #f7f3ea;
  box-shadow: var(--lift);
  font-size: 1.15rem;
  text-align: center;
  rotate: -1deg;
  animation: pop 0.5s;
}

.masthead { border-bottom: 4px double var(--ink); font-size: 1.5rem; font-style: italic }

.front-page h2 {
  margin-block: 0.75rem;
  font: 900 clamp(1.7rem, 5vw, 3rem) / 1 var(--font-heading);
  text-transform: uppercase;
}
