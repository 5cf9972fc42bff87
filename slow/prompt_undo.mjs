#!/usr/bin/env node
// Times Undo and Redo after very long strokes. README.md says how to run it.
import { expectPromptFilms, hold, scribble } from "../test/support/stalls.mjs";

await expectPromptFilms("two minutes' scribble", scribble(120));
await expectPromptFilms("ten minutes' scribble", scribble(600));
await expectPromptFilms("five minutes held still", hold(300));
