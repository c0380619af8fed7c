.spiral { display: block; width: 100%; }
path { fill: none; }
.track { stroke: var(--line); stroke-width: 0.6; }
.stumble { stroke: var(--ink); stroke-width: 1.3; stroke-linecap: round; filter: drop-shadow(0 0 0.8px var(--night)); }
.landing circle { fill: var(--ink); stroke: var(--night); stroke-width: 1.5; }
.to-half circle { fill: var(--half); }
.to-third circle { fill: var(--third); }
.landing text { fill: var(--night); font: 700 8.5px system-ui, sans-serif; text-anchor: middle; }
