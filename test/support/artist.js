// Runs in the page. It hands out the frames itself, so that minutes of drawing pass in seconds.
// Its coordinates are the ground's.
window.artist = (() => {
  const realFrame = requestAnimationFrame.bind(window);
  const waiting = [];
  let now = 0;
  window.requestAnimationFrame = callback => waiting.push(callback);

  const stage = () => document.querySelector("#stage");
  const button = label => [...document.querySelectorAll("button")].find(it => it.textContent === label);
  const settle = () => scheduler.postTask(() => {}, { priority: "background" });

  // A quarter of a second is the most that the page catches up on, so these are its longest frames.
  async function frame({ isShown, milliseconds = 250 }) {
    now += milliseconds;
    for (const callback of waiting.splice(0)) callback(now);
    await settle();
    if (isShown) await new Promise(realFrame);
  }

  function inWindow(x, y) {
    const box = stage().getBoundingClientRect();
    const scale = box.width / 1120;
    return [box.x + x * scale, box.y + (184 + y) * scale];
  }

  function pointer(type, x, y) {
    const [clientX, clientY] = inWindow(x, y);
    stage().dispatchEvent(new PointerEvent(type, { bubbles: true, pointerId: 1, clientX, clientY }));
  }

  return {
    frame,
    inWindow,
    isDisabled: label => button(label).disabled,
    isFilmPlaying: () => document.querySelector(".replay") !== null,

    async ready() {
      while (waiting.length === 0) await new Promise(realFrame);
    },

    async wait(seconds) {
      for (let done = 0; done < seconds; done += 0.25) await frame({ isShown: false });
    },

    async click(label) {
      button(label).click();
      await settle();
    },

    // Goes from side to side without lifting. With no crossings, it holds the brush still.
    async draw({ tool, size, seconds, crossingsPerSecond }) {
      await this.click(tool);
      if (tool === "Whistle") return this.wait(seconds);
      const slider = document.querySelector("input");
      slider.value = size;
      slider.dispatchEvent(new Event("input", { bubbles: true }));
      let x = 60;
      pointer("pointerdown", x, 300);
      for (let done = 0; done < seconds; done += 0.25) {
        for (let crossing = 0; crossing < crossingsPerSecond / 4; crossing++) {
          x = 1120 - x;
          pointer("pointermove", x, 300);
        }

        await frame({ isShown: false });
      }

      pointer("pointerup", x, 300);
    },

    // The page saves as it's left.
    keptPicture() {
      window.dispatchEvent(new PageTransitionEvent("pagehide"));
      return localStorage.getItem("picture");
    },
  };
})();
