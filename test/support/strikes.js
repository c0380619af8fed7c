// Runs before the page's own script. It lists the notes that the page starts, each with the pitch
// that it settles to, the browser's time when it's heard, and how far ahead it was handed over.
(() => {
  window.notes = [];

  let pitch;
  const { exponentialRampToValueAtTime } = AudioParam.prototype;
  AudioParam.prototype.exponentialRampToValueAtTime = function (value, time) {
    pitch = value;
    return exponentialRampToValueAtTime.call(this, value, time);
  };

  const { start } = OscillatorNode.prototype;
  OscillatorNode.prototype.start = function (time) {
    const { contextTime, performanceTime } = this.context.getOutputTimestamp();
    const heard = performanceTime + 1000 * (time - contextTime);
    notes.push({ pitch, heard, ahead: 1000 * (time - this.context.currentTime) });
    return start.call(this, time);
  };
})();
