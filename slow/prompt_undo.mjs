#!/usr/bin/env node
// Times Undo and Redo after very long strokes. README.md says how to run it.
import { expectPromptFilms, hold, inLight, scribble, whistle } from "../test/support/stalls.mjs";

await expectPromptFilms("two minutes' scribble", scribble(120));
await expectPromptFilms("ten minutes' scribble", scribble(600));
await expectPromptFilms("five minutes held still", hold(300));
await expectPromptFilms("ten minutes' light on a lake", scribble(2), inLight(scribble(600)));
await expectPromptFilms("frantic light through rain", scribble(8), inLight(scribble(3, 12)));
await expectPromptFilms("a whistle under frantic rain", scribble(3, 12), whistle(8));
await expectPromptFilms("two minutes' scribble after a whistle", scribble(8), whistle(2), scribble(120));
