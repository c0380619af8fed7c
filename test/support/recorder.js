// Runs before the page's own script. It gives the page a clock that moves only when it's told to,
// and an AudioContext that records, so a slow machine hears just what a fast one does.
(() => {
  const sampleRate = 48000;
  const countIn = 2700;
  const realTimeout = setTimeout.bind(window);
  const settle = () => new Promise(done => realTimeout(done));

  let now = 1000;
  let lastId = 0;
  let frameTime = 250;
  const timers = new Map();

  // Each of these keeps one kind of callback, "timers" or "frames", waiting for a while.
  let holdUps = [];

  function schedule(kind, run, due) {
    const holdUp = holdUps.find(one => one.kind == kind && one.from <= due && due < one.until);
    timers.set(++lastId, { run, due: holdUp?.until ?? due });
    return lastId;
  }

  performance.now = () => now;
  window.setTimeout = (run, delay = 0) => schedule("timers", run, now + delay);
  window.requestAnimationFrame = run => schedule("frames", () => run(now), now + frameTime);
  window.clearTimeout = window.cancelAnimationFrame = id => timers.delete(id);

  async function waitUntil(time) {
    for (;;) {
      await settle();
      const [id, next] = [...timers].sort((a, b) => a[1].due - b[1].due)[0] ?? [];
      if (!next || next.due > time) break;
      timers.delete(id);
      now = next.due;
      next.run();
    }

    now = time;
  }

  let context;

  // Plays the first `length` ms of an endless climb, on a loudspeaker that's `latency` ms behind,
  // and gives the browser's time of its first beat. All the other times are counted from that.
  async function playClimb(length, latency, taps, held = []) {
    window.AudioContext = class extends OfflineAudioContext {
      constructor() {
        super(2, (countIn + length) * sampleRate / 1000, sampleRate);
        this.made = now;
        context = this;
      }

      get state() { return this.isResumed ? "running" : "suspended"; }
      get currentTime() { return (now - this.made) / 1000; }
      async resume() { this.isResumed = true; }
      getOutputTimestamp() {
        return { contextTime: this.currentTime - latency / 1000, performanceTime: now };
      }
    };

    await waitUntil(now + 1000);
    const firstBeat = now + countIn;
    holdUps = held.map(([kind, from, until]) => (
      { kind, from: firstBeat + from, until: firstBeat + until }));
    const buttons = [...document.querySelectorAll("button")];
    buttons.find(button => button.textContent == "Climb endlessly").click();
    for (const time of taps) {
      await waitUntil(firstBeat + time);
      const tap = new KeyboardEvent("keydown", { key: " ", bubbles: true });
      Object.defineProperty(tap, "timeStamp", { value: now });
      document.querySelector("main").dispatchEvent(tap);
    }

    await waitUntil(firstBeat + length);
    return firstBeat;
  }

  // The page has 20 frames a second, when they aren't held up.
  window.playHeldUp = (length, latency, taps, held) => {
    frameTime = 50;
    return playClimb(length, latency, taps, held);
  };

  // The answer has the peak of each millisecond, as it reaches the ear, from the count-in's start.
  window.recordClimb = async (length, latency, tapAt) => {
    const firstBeat = await playClimb(length, latency, [tapAt]);
    const sound = await context.startRendering();
    const heardFrom = context.made + latency - (firstBeat - countIn);
    const peaks = new Array(countIn + length).fill(0);
    for (const channel of [0, 1]) {
      sound.getChannelData(channel).forEach((sample, i) => {
        const at = Math.floor(heardFrom + 1000 * i / sampleRate);
        if (at in peaks) peaks[at] = Math.max(peaks[at], Math.abs(sample));
      });
    }

    return peaks;
  };
})();
