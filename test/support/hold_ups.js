// Runs after stand_in_clock.js. Each hold-up keeps one kind of callback, "timers" or "frames",
// waiting from one of the browser's times until another.
window.holdUp = holdUps => {
  clock.release = (kind, due) => {
    const found = holdUps.find(([held, from, until]) => held == kind && from <= due && due < until);
    return found?.[2] ?? due;
  };
};
