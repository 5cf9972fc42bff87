// Crashes the browser's graphics process, which wipes every canvas that it was drawing.
import assert from "node:assert/strict";
import { readFile } from "node:fs/promises";
import { withTab } from "./chromium.mjs";

const artist = await readFile(new URL("artist.js", import.meta.url), "utf8");

// With these, Chromium draws canvases in that process even on a machine that has no GPU, and goes on
// doing so however often it crashes.
const flags = [
  "--enable-gpu", "--use-angle=swiftshader", "--enable-unsafe-swiftshader", "--ignore-gpu-blocklist",
  "--disable-gpu-process-crash-limit",
];

// Runs in the page. It follows every canvas that gets a pen, whether or not it's on show.
function watchGraphics() {
  const getContext = HTMLCanvasElement.prototype.getContext;
  const [all, lost] = [new Set(), new Set()];
  let onRecovery = () => {};
  HTMLCanvasElement.prototype.getContext = function (...options) {
    all.add(this);
    this.oncontextlost = () => lost.add(this);
    this.oncontextrestored = () => lost.delete(this) && lost.size === 0 && onRecovery(true);
    return getContext.apply(this, options);
  };

  window.wipeUnseenCanvases = () => {
    for (const canvas of [...all].filter(canvas => !canvas.isConnected)) {
      canvas.getContext("2d").reset();
      canvas.dispatchEvent(new Event("contextrestored"));
    }
  };

  window.nextRecovery = () => new Promise(resolve => {
    onRecovery = resolve;
    setTimeout(() => resolve(false), 60_000);
  });
}

// Runs in the page. It takes two PNGs in base64, and overlooks a color that's rounded the other way.
async function countChangedPixels(...pictures) {
  const [before, after] = await Promise.all(pictures.map(async picture => {
    const image = await createImageBitmap(new Blob([Uint8Array.fromBase64(picture)]));
    const pen = new OffscreenCanvas(image.width, image.height).getContext("2d", { willReadFrequently: true });
    pen.drawImage(image, 0, 0);
    return pen.getImageData(0, 0, image.width, image.height).data;
  }));

  const differs = index => Math.abs(before[index] - after[index]) > 1;
  let changed = 0;
  for (let red = 0; red < before.length; red += 4) {
    if (differs(red) || differs(red + 1) || differs(red + 2)) changed++;
  }

  return changed;
}

// A GPU shades the edges of a few shapes differently from one time to the next, even with no reset.
// That changes a handful of pixels, and the smallest canvas on show has over 500.
export async function expectSamePicture(tab, before, after, name) {
  const changed = await tab.run(`(${countChangedPixels})("${before}", "${after}")`);
  assert.ok(changed < 100, `${name}: ${changed} pixels have changed`);
}

// Calls `use` with a tab that's on dry ground.
export function withStudio(use) {
  return withTab(`${artist}; (${watchGraphics})();`, async tab => {
    await tab.run(`artist.ready().then(() => artist.click("Undo"))`);
    await tab.run("artist.wait(2)");
    await use(tab);
  }, flags);
}

async function resetGraphics(tab) {
  await tab.run("window.recovery = nextRecovery(), null");
  await tab.crashGraphics();
  assert.ok(await tab.run("recovery"), "the browser didn't lose its canvases and get them back");
}

// What the whole window shows after a few frames, in which no time passes for the world.
async function look(tab) {
  for (let done = 0; done < 3; done++) await tab.run("artist.frame({ isShown: true, milliseconds: 0 })");
  return tab.screenshot();
}

export async function expectSameAfterReset(tab, name, reset = resetGraphics) {
  await tab.run("Promise.all(document.getAnimations().map(animation => animation.finished))");
  const before = await look(tab);
  await reset(tab);
  await expectSamePicture(tab, before, await look(tab), name);
}

// Presses Save the photograph, and gives the file in base64.
export function savedPhotograph(tab) {
  return tab.run(`new Promise(resolve => {
    const createObjectURL = URL.createObjectURL;
    URL.createObjectURL = file => {
      URL.createObjectURL = createObjectURL;
      resolve(file.bytes().then(bytes => bytes.toBase64()));
      return createObjectURL(file);
    };

    artist.click("Save the photograph");
  })`);
}
