// Runs before the page's own script. It works the page's buttons and keys, and reads what it shows.
(() => {
  const realTimeout = setTimeout.bind(window);

  // Lets the page finish what it's doing.
  window.settle = () => new Promise(done => realTimeout(done));

  // Gives the browser's time of the click.
  window.click = async label => {
    [...document.querySelectorAll("button")].find(button => button.textContent == label).click();
    const time = performance.now();
    await settle();
    return time;
  };

  window.press = key => {
    const event = new KeyboardEvent("keydown", { key, bubbles: true });
    Object.defineProperty(event, "timeStamp", { value: performance.now() });
    document.querySelector("main").dispatchEvent(event);
  };

  // Waits for the first match to appear, and gives the text of each.
  window.read = async selector => {
    do await settle(); while (!document.querySelector(selector));
    return [...document.querySelectorAll(selector)].map(found => found.value || found.textContent);
  };
})();
