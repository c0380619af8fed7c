/* The list grows upward, so that the player's row stays put as faster layers come and go. */
.mixer {
  position: absolute;
  bottom: var(--edge);
  left: var(--edge);
  display: flex;
  flex-direction: column-reverse;
  width: min(18vw, 14rem);
}

h2 { color: var(--dim); font: 0.8rem var(--font-sans); letter-spacing: 0; }

ul { display: grid; gap: 0.3rem; margin: 0 0 0.6rem; padding: 0; list-style: none; }

li { display: grid; grid-template-columns: 2.1rem 1fr 2.4rem; align-items: center; gap: 0.5rem; margin: 0; color: var(--dim); }
.layer-followed { color: var(--gold); font-size: 1.1rem; font-weight: 700; }
.layer-half { color: var(--half); }
.layer-third { color: var(--third); }

.level { height: 5px; border-radius: 3px; background: var(--line); }
.level i { display: block; height: 100%; border-radius: inherit; background: currentColor; }
.pace { text-align: right; }

@media (max-aspect-ratio: 1) {
  .mixer {
    bottom: calc(max(var(--edge), 5vh) + 4.2rem);
    width: 12rem;
    padding: 0.4rem 0.7rem;
    border-radius: 0.6rem;
    background: rgb(13 12 36 / 0.85);
  }

  li { font-size: 0.8rem; }
  ul { gap: 0; margin-bottom: 0.2rem; }
  li:not(.layer-followed, .layer-half, .layer-third) { display: none; }
}
