// Runs before the page's own script. It gives the page a clock that moves only when it's told to,
// no sound, and a clipboard that refuses.
(() => {
  const countIn = 2700;
  let now = 1000;
  let frames = [];
  performance.now = () => now;
  window.requestAnimationFrame = run => frames.push(run);
  delete window.AudioContext;
  navigator.clipboard.writeText = () => Promise.reject(new DOMException("", "NotAllowedError"));
  document.execCommand = () => false;

  const channel = new MessageChannel();
  const settle = () => new Promise(done => {
    channel.port1.onmessage = done;
    channel.port2.postMessage(0);
  });

  let firstBeat;

  window.click = async label => {
    [...document.querySelectorAll("button")].find(button => button.textContent == label).click();
    firstBeat = now + countIn;
    await settle();
  };

  window.waitUntil = async time => {
    now = firstBeat + time;
    frames.splice(0).forEach(run => run(now));
    await settle();
  };

  window.press = (key, times) => {
    for (const time of times) {
      now = firstBeat + time;
      const event = new KeyboardEvent("keydown", { key, bubbles: true });
      Object.defineProperty(event, "timeStamp", { value: now });
      document.querySelector("main").dispatchEvent(event);
    }
  };

  // Waits for the first match to appear, and gives the text of each.
  window.read = async selector => {
    await settle();
    while (!document.querySelector(selector)) await new Promise(done => setTimeout(done, 20));
    return [...document.querySelectorAll(selector)].map(found => found.value || found.textContent);
  };

  // Leaves no room at all.
  window.fillStorage = () => {
    for (let size = 1 << 23, filler = ""; size > 0; size >>= 1) {
      try {
        localStorage.setItem("filler", filler + "x".repeat(size));
        filler += "x".repeat(size);
      } catch {}
    }
  };
})();
