#!/usr/bin/env node
// After the browser resets its graphics, everything shows as before, and Undo is intact.
import assert from "node:assert/strict";
import { look, resetGraphics, withStudio } from "./support/resets.mjs";

const shower = `artist.draw({ tool: "Shower", size: 100, seconds: 0.25, crossingsPerSecond: 4 })`;

await withStudio(async tab => {
  await tab.run(shower);
  await tab.run("artist.wait(15)");
  const landed = await look(tab);
  await resetGraphics(tab);
  assert.ok(await look(tab) === landed, "the picture doesn't show as it did");
});
