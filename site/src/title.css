.title {
  position: absolute;
  inset: 0 auto 0 0;
  display: grid;
  align-content: safe center;
  gap: 1.4rem;
  width: min(36rem, 48vw);
  padding: 1.5rem 1rem 1.5rem clamp(1.5rem, 6vw, 6rem);
  overflow-y: auto;
}

h1 {
  font-size: clamp(2rem, min(5.2vw, 9vh), 4.4rem);
  font-weight: 400;
  line-height: 1;
  letter-spacing: -0.02em;
}

h1 em {
  display: block;
  width: fit-content;
  padding: 0 0.1em 0.14em;
  margin: 0 0 -0.12em -0.1em;
  color: transparent;
  background: linear-gradient(90deg, #3acdb4, var(--gold) 40%, #ff8c46 70%, #ff426c) text;
}

.lead { font: italic 1.3rem/1.3 var(--font-heading); }

ol { display: grid; gap: 0.5rem; margin: 0; padding-left: 1.3rem; color: var(--dim); font-size: 1rem; }
li { margin: 0; }
b { color: var(--ink); }
b.half { color: var(--half); }
b.third { color: var(--third); }

.modes { display: grid; grid-template-columns: 1fr 1fr; gap: 0.4rem 0.75rem; }
.modes > button { min-height: 3rem; font-size: 1rem; white-space: normal; }

.best { color: var(--dim); text-align: center; }
.best button { width: 100%; min-height: 1.75rem; text-decoration: underline; }

.extras { gap: 0.25rem; margin-left: -0.75rem; }

@media (max-aspect-ratio: 1) {
  .title {
    inset: auto 0 0;
    gap: 0.9rem;
    width: auto;
    max-height: 100%;
    padding: 5rem max(1.25rem, 50vw - 17rem) 1.25rem;
    background: linear-gradient(transparent, rgb(13 12 36 / 0.94) 6rem);
  }

  h1 { font-size: 2.5rem; }
  .lead { font-size: 1.1rem; }
  ol, .modes > button { font-size: 0.92rem; }
}

@media (max-height: 480px) and (min-aspect-ratio: 1) {
  .title { gap: 0.6rem; width: 53vw; padding: 0.75rem 1.25rem; }
  .lead { display: none; }
  ol { gap: 0.1rem; font-size: 0.85rem; }
  .modes > button { min-height: 2.5rem; font-size: 0.9rem; }
}
