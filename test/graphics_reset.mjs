#!/usr/bin/env node
// After the browser resets its graphics, the whole window shows as before, and Undo is intact.
import assert from "node:assert/strict";
import { expectSameAfterReset, expectSamePicture, savedPhotograph, withStudio } from "./support/resets.mjs";

const sweep = tool => `artist.draw({ tool: "${tool}", size: 60, seconds: 0.25, crossingsPerSecond: 4 })`;

await withStudio(async tab => {
  await tab.run(sweep("Shower"));
  await tab.run("artist.wait(12)");
  const landed = await tab.run("artist.keptPicture()");

  // The first reset comes while all that the stage can paint is on show.
  await tab.run(sweep("Sunbeam"));
  await tab.run("artist.wait(2)");
  await tab.run(sweep("Shower"));
  await tab.run("artist.wait(3)");
  await expectSameAfterReset(tab, "drops, glints and wisps");

  // This one would wipe any trail that the probes had left since.
  await tab.run("artist.wait(12)");
  await expectSameAfterReset(tab, "Showers that have landed");

  await tab.run(`artist.click("Make the front page")`);
  const photograph = await savedPhotograph(tab);
  await expectSameAfterReset(tab, "the front page");
  await expectSamePicture(tab, photograph, await savedPhotograph(tab), "the saved photograph");
  await tab.run(`artist.click("Back to Titan")`);

  // A browser may also lose some canvases and not others. Chromium can't be made to, so it's faked.
  await expectSameAfterReset(tab, "a stage that was spared", () => tab.run("wipeUnseenCanvases()"));

  await tab.run(`artist.click("Undo").then(() => artist.click("Undo"))`);
  assert.ok(await tab.run("artist.keptPicture()") === landed, "Undo doesn't leave the first Shower");
  await tab.run(`artist.click("Undo")`);
  const { levels } = JSON.parse(await tab.run("artist.keptPicture()"));
  assert.ok(Buffer.from(levels, "base64").every(level => level === 0), "Undo doesn't take it back");
});
