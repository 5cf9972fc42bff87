// Undo and Redo begin their film within half a second, and never stall the page for longer.
import assert from "node:assert/strict";
import { readFile } from "node:fs/promises";
import { withTab } from "./chromium.mjs";

const longestStall = 0.5;
const artist = await readFile(new URL("artist.js", import.meta.url), "utf8");

export const scribble = (seconds, crossingsPerSecond = 4) =>
  ({ tool: "Shower", size: 130, seconds, crossingsPerSecond });

export const hold = seconds => scribble(seconds, 0);

export const inLight = stroke => ({ ...stroke, tool: "Sunbeam" });

// This is a step too, though it draws nothing.
export const whistle = seconds => ({ tool: "Whistle", seconds });

// Presses a button, and gives the seconds until each frame of its film, from the one before.
async function stallsAfter(tab, button) {
  const stalls = [];
  let before = await tab.busySeconds();
  await tab.run(`artist.click("${button}")`);
  while (await tab.run("artist.isFilmPlaying()")) {
    await tab.run("artist.frame({ isShown: true })");
    const after = await tab.busySeconds();
    stalls.push(after - before);
    before = after;
  }

  return stalls;
}

// Draws the strokes without a pause, lets them land, and then undoes and redoes each one.
export async function expectPromptFilms(name, ...strokes) {
  await withTab(artist, async tab => {
    // The opening stroke lands first.
    await tab.run("artist.ready().then(() => artist.wait(15))");
    const first = await tab.run("artist.keptPicture()");
    for (const stroke of strokes) await tab.run(`artist.draw(${JSON.stringify(stroke)})`);
    await tab.run("artist.wait(15)");
    const finished = await tab.run("artist.keptPicture()");
    assert.ok(finished !== first, `${name}: nothing was drawn`);

    for (const [button, picture] of [["Undo", first], ["Redo", finished]]) {
      for (const _ of strokes) {
        const stalls = await stallsAfter(tab, button);
        const worst = Math.max(...stalls);
        const report = `${name}: ${button} stalls for ${worst.toFixed(2)} s`;
        console.log(report);
        assert.ok(stalls.length > 4, `${name}: ${button} plays no film`);
        assert.ok(worst <= longestStall, report);
      }

      assert.ok(await tab.run("artist.keptPicture()") === picture, `${name}: ${button} isn't exact`);
    }
  });
}
