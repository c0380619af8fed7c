/* A phone on its side has little height, and less with the browser's own bars. */
@media (max-height: 480px) {
  .timing { padding-block: 0.9rem; }
  .timing .stack { gap: 0.5rem; }
  .timing small { margin-top: -0.25rem; }
}
