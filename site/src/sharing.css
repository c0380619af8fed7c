p { color: var(--dim); }
p:not(:empty) { margin-top: 0.5rem; }
textarea { width: 100%; height: 4.5rem; margin-top: 0.5rem; word-break: break-all; }
