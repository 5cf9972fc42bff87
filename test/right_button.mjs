#!/usr/bin/env node
// Only the mouse's left button draws. A page test can't drag with any other.
import assert from "node:assert/strict";
import { readFile } from "node:fs/promises";
import { withTab } from "./support/chromium.mjs";

const artist = await readFile(new URL("support/artist.js", import.meta.url), "utf8");

await withTab(artist, async tab => {
  await tab.run(`artist.ready().then(() => artist.click("Undo"))`);
  for (const [button, draws] of [["right", false], ["left", true]]) {
    for (const [type, along] of [["mousePressed", 300], ["mouseMoved", 800], ["mouseReleased", 800]]) {
      const [x, y] = await tab.run(`artist.inWindow(${along}, 300)`);
      await tab.mouse({ type, x, y, button, clickCount: 1 });
    }

    await tab.run("artist.wait(7)");
    const { levels = "" } = JSON.parse(await tab.run("artist.keptPicture()")) ?? {};
    assert.equal(Buffer.from(levels, "base64").some(level => level > 0), draws, `${button}: puddles`);
    assert.equal(await tab.run(`artist.isDisabled("Undo")`), !draws, `${button}: Undo`);
  }
});
