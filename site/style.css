@import "stet/look";

@palette { color: #f5b85a }

:root {
  --night: #0d0c24;
  --ink: #fffaf0;
  --dim: #b3afd6;
  --gold: #fad86e;
  --hot: #ff6d8c;
  --half: #78c8ff;
  --third: #ce9cff;
  --rival: #a6f04e;
  --line: rgb(179 175 214 / 0.24);
  --font-heading: "Iowan Old Style", "Palatino Linotype", Palatino, Georgia, "Liberation Serif", serif;
  background: var(--night);
}

/* The page is always at night, so the look's surfaces are tinted to match. */
:root:has(.dark), .dark {
  --background: var(--night);
  --card: #17143c;
  --popover: #1b1846;
  --muted: #211d52;
  --secondary: #2a2563;
  --accent: #363080;
  --border: var(--line);
  --muted-foreground: var(--dim);
}

main {
  position: fixed;
  inset: 0;
  overflow: hidden;
  color: var(--ink);
  font-variant-numeric: tabular-nums;
  outline: none;
  background:
    radial-gradient(90% 55% at 50% 112%, #4a2358, transparent),
    linear-gradient(#08071a, #15123a);
}

h1, h2, p { margin: 0; }

/* How a climb stands against its rival, in the lead and in the verdict. */
.is-ahead { color: var(--gold); }
.is-behind { color: var(--hot); }
.is-level { color: var(--ink); }

canvas {
  position: absolute;
  inset: 0;
  width: 100%;
  height: 100%;
}

/* Quick taps mustn't zoom the page or select its words. */
main.climbing {
  touch-action: none;
  -webkit-user-select: none;
  user-select: none;
  -webkit-tap-highlight-color: transparent;
}
