#!/usr/bin/env node
// Times Undo and Redo in the built site. slow/prompt_undo.mjs has longer strokes.
import { expectPromptFilms, hold, inLight, scribble } from "./support/stalls.mjs";

await expectPromptFilms("half a minute's scribble", scribble(30));
await expectPromptFilms("three frantic seconds", scribble(3, 12));
await expectPromptFilms("a dab under a scribble's rain", scribble(8), hold(0));
await expectPromptFilms("half a minute's light on a lake", scribble(2), inLight(scribble(30)));
