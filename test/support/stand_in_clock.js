// Runs before the page's own script. It gives the page a clock that moves only when it's told to,
// so a slow machine sees and hears just what a fast one does. Times are the browser's.
window.clock = (() => {
  let now = 1000;
  let lastId = 0;
  const waiting = new Map();

  function schedule(kind, run, due) {
    waiting.set(++lastId, { run, due: clock.release(kind, due) });
    return lastId;
  }

  function runNow(id) {
    const callback = waiting.get(id);
    waiting.delete(id);
    callback?.run();
  }

  performance.now = () => now;
  window.setTimeout = (run, delay = 0) => schedule("timers", run, now + delay);
  window.requestAnimationFrame = run => schedule("frames", () => run(now), now + clock.frameTime);
  window.clearTimeout = window.cancelAnimationFrame = id => waiting.delete(id);

  return {
    frameTime: 250,

    // When a callback that's due at `due` runs. Its kind is "timers" or "frames".
    release: (kind, due) => due,

    // Runs every timer and frame on the way, each at its own time.
    async runUntil(time) {
      for (;;) {
        await settle();
        const [id, next] = [...waiting].sort((a, b) => a[1].due - b[1].due)[0] ?? [];
        if (!next || next.due > time) break;
        now = Math.max(now, next.due);
        runNow(id);
      }

      now = time;
    },

    // Runs nothing on the way, so that an hour's taps take seconds.
    skipTo(time) { now = time; },

    // Gives the page one frame, with any timers that it has been kept waiting for.
    async catchUp() {
      for (const [id, callback] of [...waiting]) if (callback.due <= now) runNow(id);
      await settle();
    },
  };
})();
