// Runs after stand_in_clock.js. It gives the page an AudioContext that keeps to that clock, and
// whose sound can be rendered afterward.
(() => {
  const sampleRate = 48000;
  let context;

  // The loudspeaker has room for `length` ms of sound, and is `latency` ms behind.
  window.plugInLoudspeaker = (length, latency) => {
    window.AudioContext = class extends OfflineAudioContext {
      constructor() {
        super(2, length * sampleRate / 1000, sampleRate);
        this.made = performance.now();
        this.heardFrom = this.made + latency;
        context = this;
      }

      get state() { return this.isResumed ? "running" : "suspended"; }
      get currentTime() { return (performance.now() - this.made) / 1000; }
      async resume() { this.isResumed = true; }
      getOutputTimestamp() {
        const contextTime = this.currentTime - latency / 1000;
        return { contextTime, performanceTime: performance.now() };
      }
    };
  };

  // The peak of each millisecond, as it reaches the ear, between two of the browser's times.
  window.peaksHeard = async (from, until) => {
    const sound = await context.startRendering();
    const peaks = new Array(until - from).fill(0);
    for (const channel of [0, 1]) {
      sound.getChannelData(channel).forEach((sample, i) => {
        const at = Math.floor(context.heardFrom - from + 1000 * i / sampleRate);
        if (at in peaks) peaks[at] = Math.max(peaks[at], Math.abs(sample));
      });
    }

    return peaks;
  };
})();
