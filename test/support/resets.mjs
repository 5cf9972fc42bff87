// Crashes the browser's graphics process, which wipes every canvas that it was drawing.
import assert from "node:assert/strict";
import { readFile } from "node:fs/promises";
import { withTab } from "./chromium.mjs";

const artist = await readFile(new URL("artist.js", import.meta.url), "utf8");

// With these, Chromium draws canvases in that process even on a machine that has no GPU.
const flags = [
  "--enable-gpu", "--use-angle=swiftshader", "--enable-unsafe-swiftshader", "--ignore-gpu-blocklist",
];

// Runs in the page. It follows every canvas that gets a pen, whether or not it's on show.
function watchGraphics() {
  const getContext = HTMLCanvasElement.prototype.getContext;
  const lost = new Set();
  let onRecovery = () => {};
  HTMLCanvasElement.prototype.getContext = function (...options) {
    this.oncontextlost = () => lost.add(this);
    this.oncontextrestored = () => lost.delete(this) && lost.size === 0 && onRecovery(true);
    return getContext.apply(this, options);
  };

  window.nextRecovery = () => new Promise(resolve => {
    onRecovery = resolve;
    setTimeout(() => resolve(false), 60_000);
  });
}

// Calls `use` with a tab that's on dry ground.
export function withStudio(use) {
  return withTab(`${artist}; (${watchGraphics})();`, async tab => {
    await tab.run(`artist.ready().then(() => artist.click("Undo"))`);
    await tab.run("artist.wait(2)");
    await use(tab);
  }, flags);
}

export async function resetGraphics(tab) {
  await tab.run("window.recovery = nextRecovery(), null");
  await tab.crashGraphics();
  assert.ok(await tab.run("recovery"), "the browser didn't lose its canvases and get them back");
}

// What the whole window shows a second from now.
export async function look(tab) {
  await tab.run("artist.wait(1)");
  return tab.screenshot();
}
