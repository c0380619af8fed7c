.hud { position: absolute; inset: 0; --edge: clamp(0.9rem, 2.6vw, 2.2rem); }

.tally { position: absolute; top: var(--edge); left: var(--edge); display: grid; gap: 0.5rem; }
.standing { display: flex; flex-direction: column; gap: 0.5rem; }
.score { font: clamp(2.2rem, min(5vw, 9vh), 4rem) / 1 var(--font-heading); font-variant-numeric: lining-nums tabular-nums; }
.lead { display: flex; align-items: center; gap: 0.4rem; color: var(--rival); font-size: 1.3rem; line-height: 1; }
.combo { color: var(--dim); font-size: 1.05rem; }

.combo b {
  display: inline-block;
  margin-right: 0.25rem;
  padding: 0 0.5rem;
  border-radius: 1rem;
  color: var(--night);
  background: var(--gold);
  animation: swell 0.4s ease-out;
}

.footing { display: flex; align-items: end; gap: 3px; color: var(--dim); line-height: 1; }
.footing i { width: 12px; border-radius: 2px; background: #3acdb4; transition: background 0.3s; }
.footing i.lost { background: var(--line); }
.footing span { margin-left: 0.4rem; }

.corner { position: absolute; top: var(--edge); right: var(--edge); display: flex; align-items: center; gap: 0.4rem; }
.corner :global(button) { width: 2.6rem; height: 2.6rem; font-size: 1.15rem; }
.corner p { margin-right: 0.4rem; font-size: 1.6rem; line-height: 1; }

.watching {
  position: absolute;
  top: var(--edge);
  left: 50%;
  display: flex;
  align-items: center;
  gap: 0.8rem;
  width: max-content;
  padding: 0.4rem 0.4rem 0.4rem 1rem;
  border: 1px solid var(--line);
  border-radius: 0.7rem;
  background: rgb(13 12 36 / 0.9);
  translate: -50%;
}

.progress { position: absolute; right: var(--edge); bottom: var(--edge); width: min(20vw, 36vh); }

@media (max-aspect-ratio: 1) {
  .progress { top: 4rem; bottom: auto; width: 24vw; }
  .watching { top: max(10rem, 24vw + 4.5rem); }
}

/* A phone on its side has no room for another line above the list of layers. */
@media (max-height: 480px) and (min-aspect-ratio: 1) {
  .standing { flex-direction: row; gap: 0.8rem; }
}

.advice {
  position: absolute;
  bottom: max(var(--edge), 5vh);
  left: 50%;
  width: max-content;
  max-width: calc(100% - 1.5rem);
  padding: 0.6rem 1.2rem;
  border: 1px solid var(--line);
  border-radius: 2rem;
  background: rgb(13 12 36 / 0.9);
  font-size: clamp(0.9rem, 2vw, 1.2rem);
  text-align: center;
  translate: -50%;
}

.tone-half { color: var(--half); border-color: currentColor; }
.tone-third { color: var(--third); border-color: currentColor; }
.tone-up { border-color: currentColor; }
.tone-warning { color: var(--hot); border-color: currentColor; }

/* Stumbles can come several to the second, so this is kept faint and to the edges. */
.jolt {
  position: absolute;
  inset: 0;
  opacity: 0;
  pointer-events: none;
  background: radial-gradient(closest-corner, transparent 65%, rgb(255 66 108 / 0.22));
  animation: jolt 0.7s ease-out;
}

@keyframes jolt { from { opacity: 1; } }
@keyframes swell { from { scale: 1.6; } }

@media (prefers-reduced-motion: reduce) {
  .jolt, .combo b { animation: none; }
}
