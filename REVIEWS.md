# Reviews

## 2027-01-08, of commit 4a02543

Five bugs, each seen in the built site in Chromium. Coordinates are the ground's. Each input starts on dry ground with the probes at their posts.

### Bugs, worst first

**1. Just looking at another tab can lose a dried-out picture for good.**
- Input: in tab A, draw a Shower and let it land. Drop a banana at (100, 590), and within half a second open tab B. Press Dry out in B. Look at A for three seconds without touching anything, and go back to B.
- Right: Undo in B brings the picture back. README.md says that Dry out can be undone in the tab that did it, until another tab draws or dries out. Nobody has done either since. It also says that Dry out clears the bananas, and that it clears every tab.
- Seen: in A, Huggins still trips on the old banana. Undo is then disabled in both tabs, and all 6,857 puddles are gone, with no warning.

**2. Under the whistle, one banana can bring out all five probes, and spoil a stroke that's nowhere near it.**
- Input: blow the whistle. Draw a quick Shower of size 100 from (100, 250) to (1020, 250). Three and a half seconds later, drop a banana at (560, 520).
- Right: one probe leaves its post, and the other four keep 0 falls. README.md says that a banana "tempts out just one", "so you can place a single silhouette", and so does TICKET.md.
- Seen: the Major falls on the way, and leaves a full silhouette in the Shower, far from the banana. The other four run out in turn, and all five end with 1 fall. Waits of 3.2 and 4 seconds also fell all five.

**3. A called probe stays down for a stroke that hasn't touched it, and won't for seconds.**
- Input: dab a Downpour of size 100 at (900, 300). A third of a second later, draw a Shower of size 60 from (60, 300) to (1000, 300), taking 4.7 seconds. Press W as it ends. By then the Downpour has all landed, and the Shower's first drop within 160 units of the probes on it is about 3½ seconds away.
- Right: they get up at once. README.md only lets one stay down for a stroke "that's already printing it, or that will land on it within about a second and a quarter".
- Seen: they lie there for about five seconds, and block the end of the Shower. The last is home after 7.6 seconds. Without the Shower, all are home in 2.2.

**4. Rain that misses a tripped probe cuts its twelve seconds short.**
- Input: blow the whistle. Draw a Downpour of size 20 from (700, 150) to (700, 450), and at once drop a banana at (560, 300). Seven seconds later, dab a Downpour of size 130 there.
- Right: the dab prints the Major. README.md says that he "waits twelve seconds for you to rain or shine on" him, and he blocks none of the line.
- Seen: he gets up after 4.1 seconds and goes home, and the dab has no silhouette. Without the line, he waits 12.0 seconds and is printed.

**5. The notice of a failed save has a button that can't be read.**
- Input: fill the site's storage, and dab a Shower.
- Right: the button beside "Your changes couldn't be saved on this device." shows its label, Dismiss.
- Seen: it's a blank box. Its text is rgb(252, 250, 246), on rgb(255, 250, 240).

### For the owner to decide

README.md admits each of these, and each can hurt.
- **The whistle can be ignored for as long as you keep drawing.** TICKET.md says eight seconds. Hatch one patch with a Downpour line each second, and blow after the fourth. Sixteen seconds later, four probes are still lying in it. Even with nothing drawn after the whistle, a Drizzle that was held for seven seconds keeps them out for 9.2. Should a stroke that's begun after the whistle be able to hold a probe down?
- **A second tab can wipe out all of the first's Undo.** One dab or banana there is enough, even when the first has just dried out the picture. A reload does the same. Should Dry out keep a copy, or ask first?
- **One key can replace a caption that you wrote.** Type a caption, spin to another story, and type a letter in that one's caption. Yours never comes round again. Should it be kept?

### What I tried that held up

- In the built site: six random sessions of strokes, light, bananas, whistles, Dry out, Undo and Redo. Undoing it all, redoing it all and reloading each gave back exactly the right puddles and counts of falls.
- Keys with Caps Lock, on the slider and in both dialogs; two fingers; about 100 sizes of window from 640 by 300 up; saving the front page three times; and the longest captions, with accents, emoji and markup.
- A hidden tab, Back after another tab drew, full storage that's then freed, and a stored picture that's cut short.
- Seven seconds of frantic Drizzle at size 130. Undo began in 0.1 s, leaving the page took 0.6 s, and the front page took 1 s.
- In the rules alone: 600 random mixes of deeds all came to rest without a panic, and 24 washes over a tripped probe under the whistle felled no other.
