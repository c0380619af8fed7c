.results {
  position: absolute;
  inset: 0;
  display: grid;
  grid-template-columns: minmax(0, min(100vh - 8rem, 52rem)) minmax(20rem, 27rem);
  place-content: safe center;
  align-items: center;
  gap: 1rem clamp(1.5rem, 4vw, 4rem);
  padding: 1.5rem;
  overflow-y: auto;
  animation: appear 0.5s ease-out;
}

figure { margin: 0; }
figcaption { max-width: 30rem; margin: 0.5rem auto 0; color: var(--dim); font-size: 0.85rem; text-align: center; }
figure :global(.zoomable-frame) { background: none; }

.report { display: grid; grid-template-columns: minmax(0, 1fr); gap: 1.1rem; }
.kicker { margin-bottom: 0.3rem; color: var(--dim); font-size: 0.8rem; letter-spacing: 0.12em; text-transform: uppercase; }
h1 { font-size: 2.1rem; font-weight: 400; line-height: 1.1; outline: none; }

.scores { display: flex; flex-wrap: wrap; align-items: baseline; justify-content: space-between; gap: 0.5rem; }
.record { color: var(--dim); }
.record.new { padding: 0.15rem 0.7rem; border-radius: 1rem; color: var(--night); background: var(--gold); font-weight: 700; }
.unkept { flex-basis: 100%; color: var(--hot); }
.verdict { display: flex; align-items: center; gap: 0.5rem; font-size: 1.3rem; }
.verdict :global(svg) { color: var(--rival); }
.total { color: var(--dim); font-size: 1.1rem; }
.total b { color: var(--gold); font: 4rem/1 var(--font-heading); font-variant-numeric: lining-nums; }

dl { display: flex; justify-content: space-between; gap: 0.75rem; margin: 0; }
dt { color: var(--dim); font-size: 0.8rem; font-weight: 400; }
dd { margin: 0; font-size: 1.5rem; }

.report :global(.row > button) { flex: 1; min-height: 2.8rem; font-size: 1rem; }
.aside { color: var(--dim); }
.flights { max-height: 15.5rem; margin: 0; padding: 0; border-radius: 0.5rem; }
.flights :global(:is(col, th)) { width: 25% !important; }
.flights :global(:is(th, td)) { padding-inline: 0 0.6rem; }
.flights :global(:is(th, td):first-child) { padding-left: 0.6rem; }

@keyframes appear { from { opacity: 0; } }

@media (max-aspect-ratio: 1), (max-width: 600px) {
  .results { grid-template-columns: minmax(0, 30rem); padding: 1rem 1.25rem 2rem; }
  h1 { font-size: 1.7rem; }
  .total b { font-size: 3rem; }
}

@media (max-height: 480px) {
  .results { align-items: start; }
}

/* On a phone the zoom buttons go below the spiral, since they'd hide part of it. */
@media (max-aspect-ratio: 1), (max-width: 600px), (max-height: 480px) {
  figure :global(.zoomable-buttons) { position: static; justify-content: center; margin-top: 0.25rem; }
}
