# Reviews

Bugs 1, 2, 4, 6 and 7 below have since been fixed. The owner has chosen to leave the rest as it is, including bugs 3 and 5.

## 2027-01-08, of commit 4a02543

Five bugs, each seen in the built site in Chromium. Coordinates are the ground's. Each input starts on dry ground with the probes at their posts.

### Bugs, worst first

**1. Just looking at another tab can lose a dried-out picture for good.**
- Input: in tab A, draw a Shower and let it land. Drop a banana at (100, 590), and within half a second open tab B. Press Dry out in B. Look at A for three seconds without touching anything, and go back to B.
- Right: Undo in B brings the picture back. README.md says that Dry out can be undone in the tab that did it, until another tab draws or dries out. Nobody has done either since. It also says that Dry out clears the bananas, and that it clears every tab.
- Seen: in A, Huggins still trips on the old banana. Undo is then disabled in both tabs, and all 6,857 puddles are gone, with no warning.

**2. Under the whistle, one banana can bring out all five probes, and spoil a stroke that's nowhere near it.**
- Input: blow the whistle. Draw a quick Shower of size 100 from (100, 250) to (1020, 250). Three and a half seconds later, drop a banana at (560, 520).
- Right: one probe leaves its post, and the other four keep 0 falls. README.md says that a banana "tempts out just one", "so you can place a single silhouette", and so does TICKET.md.
- Seen: the Major falls on the way, and leaves a full silhouette in the Shower, far from the banana. The other four run out in turn, and all five end with 1 fall. Waits of 3.2 and 4 seconds also fell all five.

**3. A called probe stays down for a stroke that hasn't touched it, and won't for seconds.**
- Input: dab a Downpour of size 100 at (900, 300). A third of a second later, draw a Shower of size 60 from (60, 300) to (1000, 300), taking 4.7 seconds. Press W as it ends. By then the Downpour has all landed, and the Shower's first drop within 160 units of the probes on it is about 3½ seconds away.
- Right: they get up at once. README.md only lets one stay down for a stroke "that's already printing it, or that will land on it within about a second and a quarter".
- Seen: they lie there for about five seconds, and block the end of the Shower. The last is home after 7.6 seconds. Without the Shower, all are home in 2.2.

**4. Rain that misses a tripped probe cuts its twelve seconds short.**
- Input: blow the whistle. Draw a Downpour of size 20 from (700, 150) to (700, 450), and at once drop a banana at (560, 300). Seven seconds later, dab a Downpour of size 130 there.
- Right: the dab prints the Major. README.md says that he "waits twelve seconds for you to rain or shine on" him, and he blocks none of the line.
- Seen: he gets up after 4.1 seconds and goes home, and the dab has no silhouette. Without the line, he waits 12.0 seconds and is printed.

**5. The notice of a failed save has a button that can't be read.**
- Input: fill the site's storage, and dab a Shower.
- Right: the button beside "Your changes couldn't be saved on this device." shows its label, Dismiss.
- Seen: it's a blank box. Its text is rgb(252, 250, 246), on rgb(255, 250, 240).

### For the owner to decide

README.md admits each of these, and each can hurt.
- **The whistle can be ignored for as long as you keep drawing.** TICKET.md says eight seconds. Hatch one patch with a Downpour line each second, and blow after the fourth. Sixteen seconds later, four probes are still lying in it. Even with nothing drawn after the whistle, a Drizzle that was held for seven seconds keeps them out for 9.2. Should a stroke that's begun after the whistle be able to hold a probe down?
- **A second tab can wipe out all of the first's Undo.** One dab or banana there is enough, even when the first has just dried out the picture. A reload does the same. Should Dry out keep a copy, or ask first?
- **One key can replace a caption that you wrote.** Type a caption, spin to another story, and type a letter in that one's caption. Yours never comes round again. Should it be kept?

### What I tried that held up

- In the built site: six random sessions of strokes, light, bananas, whistles, Dry out, Undo and Redo. Undoing it all, redoing it all and reloading each gave back exactly the right puddles and counts of falls.
- Keys with Caps Lock, on the slider and in both dialogs; two fingers; about 100 sizes of window from 640 by 300 up; saving the front page three times; and the longest captions, with accents, emoji and markup.
- A hidden tab, Back after another tab drew, full storage that's then freed, and a stored picture that's cut short.
- Seven seconds of frantic Drizzle at size 130. Undo began in 0.1 s, leaving the page took 0.6 s, and the front page took 1 s.
- In the rules alone: 600 random mixes of deeds all came to rest without a panic, and 24 washes over a tripped probe under the whistle felled no other.

## 2027-01-08, a second look, of commit 31d9648

The code is the same, so all of the above is still open. This looked elsewhere, and found two more bugs, each seen in the built site in Chromium.

### Bugs, worst first

**6. If the browser resets its graphics, the picture vanishes and the probes smear over the ground.**
- Input: draw a Shower and let it land. Have the browser restart its graphics process, as it does after a driver's fault, and then dab another Shower. I sent the DevTools command `Browser.crashGpuProcess`, in a Chromium started with `--enable-gpu --use-angle=swiftshader --enable-unsafe-swiftshader --ignore-gpu-blocklist`. The browser gave every canvas back by itself.
- Right: the picture shows as before. SPEC.md says that "a dot's size always shows how much rain it holds".
- Seen: all 6,648 puddles disappear from the stage, and so does the sand. Every frame of the probes, their speech and the cloud stays on the ground, in a growing heap. New drops hang unseen, and the tones' swatches and the portraits are blank. The puddles are still stored, and a reload shows them, but it ends Undo. Nothing tells you that they're safe.

**7. On a small phone, Make the front page opens with the front page out of sight.**
- Input: in a window of 640 by 300, the size in TICKET.md, press Make the front page.
- Right: it shows the photograph that's about to be saved, as it does on a desktop.
- Seen: it opens scrolled to its end, on an empty white box and three buttons. The photograph, the headline and the caption's words are all above the screen, so Spin it another way changes only what you can't see. The photograph is also wholly hidden at 667 by 331. Upright, at 375 by 553, only its bottom 37 pixels of 317 show. Scrolling up finds it.

### For the owner to decide

README.md admits the first two.
- **Two windows can lose much of a stroke, without warning.** Put two side by side, reload them together, and blow both whistles. Draw a Drizzle of size 40 right across one and then a Downpour across the other, so that they land together. In 6 of 20 tries a line had dry gaps, and at worst 109 of the 124 hollows along the Downpour's middle came up short. In each of the six, the windows had saved within 6 ms of each other. Windows that are opened at different times should seldom meet this. Is that rare enough?
- **Changing one word of a caption carries its figures to later pictures.** Change "Our" to "My" in the first story, close it, press Dry out and make the front page again. Under "Probes rule out another place", the blank picture's caption boasts of "the 1,375 puddles that they found". Should Dry out set typed words aside?
- **Dry out doesn't free a tripped probe.** Blow the whistle, trip the Major at (560, 300), and press Dry out. He stays on his head with 0 falls, and a Downpour that's dabbed there three seconds later prints him on the new picture. One that's still running for its banana does go home. Should he?
- **A stroke that leaves the ground goes on along its edge.** Drag a Downpour of size 20 from (200, 300) up into the sky, across, and down to (850, 300). A black bar joins the two lines along the horizon. The same happens outside the canvas, so a shape can't run off the picture. Should it?
- **The front page forgets some things.** Line breaks that you type in a caption are printed as spaces. A headline that you type over the lakes story has the first story's caption once you reopen it. After a reload the Medal story is gone, though the falls are kept. Do any of these matter?

### Not confirmed

If the release of the mouse's button is never reported, the cloud goes on raining under a pointer that has no button down. I withheld the release through DevTools, and moving the mouse drew a line of 1,057 puddles. A context menu may swallow a release like that, but I had no real desktop to try it on.

### What I tried that held up

- In ten random rounds of strokes, light, bananas, whistles, Undo and Redo, the front page's ground was the same, pixel for pixel, before and after the rain landed. Half of them brought the rain down at once, as leaving the page does.
- A visit of 1,000 strokes held about 70 MB and hardly slowed. After 20 seconds of frantic Sunbeam or Downpour, Undo began within 0.25 s. Undoing Dry out or a full wash stalled for at most 0.3 s, even at 2560 by 1340 and double density.
- Storage that the browser blocks, dark mode, forced colors, Ctrl+Z after Dry out has disabled itself or on a Russian keyboard, and closing the front page by Escape or its backdrop.
- In the rules alone: 360 decoys all kept the real stroke whole, 60 borders of legs each had one fall a probe, and 221 bananas all over the ground each landed a probe within 5 units. After 300 single moving strokes, the whistle always had everyone home within eight seconds. In 200 tries of drawing on after a banana's print under the whistle, no other probe fell. Five times the same one fell again, but left no mark more than 125 units from its first.
