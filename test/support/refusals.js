// Runs before the page's own script. It makes a browser that has no sound and refuses to copy, and
// whose storage can be filled.
delete window.AudioContext;
navigator.clipboard.writeText = () => Promise.reject(new DOMException("", "NotAllowedError"));
document.execCommand = () => false;

// Leaves no room at all.
window.fillStorage = () => {
  for (let size = 1 << 23, filler = ""; size > 0; size >>= 1) {
    try {
      localStorage.setItem("filler", filler + "x".repeat(size));
      filler += "x".repeat(size);
    } catch {}
  }
};
