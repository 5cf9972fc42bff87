# Slow Rain on Titan

A drawing toy in a web page. Your brush is a cloud, and its methane hangs in the air for several seconds before it lands as halftone dots. That's long enough for five top-heavy probes to gallop over and fall flat, so they leave dry silhouettes in your shading. A sunbeam is just as slow, and dries the ground, so there they leave dark ones.

It's written in Stet, whose pages are experimental. It has only been tried in Chromium.

    stet run --watch    # serves it at http://127.0.0.1:8080, and needs Node 22.15 or later
    stet test           # the page tests need Chromium
    stet test --scripts # also times Undo, and resets the graphics, in the built site
    stet prove
    stet release        # writes the site to site/dist

To time Undo after very long strokes, run `stet build && SITE=site/tmp/site slow/prompt_undo.mjs`.

## Using it

- **Drag across the ground** with Drizzle, Shower or Downpour. Hold still to make a lake. A stroke that leaves the ground runs along its edge. From the keyboard, Tab to the picture, steer with the arrows and hold Space. Shift makes the steps small.
- **Dry the ground** with the Sunbeam, down to a tone: Gray is 75 measures, Pale is 20 and Dry is 0. It shares the clouds' size, and choosing a tone takes up the Sunbeam. With any other tool, the chosen tone is only underlined.
- **Make a shadow print.** Trip a probe on a lake, and dab a large Dry Sunbeam on it. Its shade stays black.
- **Lay an even wash.** Cover the ground with overlapping Showers, let them land, and go over them with a Gray or Pale Sunbeam. The bands vanish, and dry silhouettes stay dry.
- **Use a decoy.** Probes run to the oldest stroke in the sky, whether it's rain or light, and drizzle hangs longest.
- **Blow the Whistle,** or press W, when you want strokes to land whole. The probes hurry home and stand at attention until you press it again. A banana still tempts one out, so you can place a single silhouette.
- **Drop a banana,** and the nearest probe that's on its feet ends up on its head there. It waits twelve seconds for you to rain or shine on it, and only what lands on the probe itself cuts that short. Five along the bottom edge make a border of legs.
- **Undo** plays the latest stroke backward, and Redo plays it forward. Dry out clears the picture, the bananas and the counts of falls, and can be undone too.
- **Make the front page** saves a PNG with a headline and a caption, which you can rewrite. It shows the ground as it will be once all rain and light have arrived. The latest headline and caption that you typed are kept between visits, and come round again if you spin past them. It forgets some things: typed line breaks are printed as spaces, a headline that you typed over a later story has the first story's caption when you reopen it, and the Medal story is gone after a reload.

A first visit opens with a stroke that draws itself, unless the device asks for reduced motion. The browser keeps the puddles and the counts of falls between visits. History ends with the visit, so a picture that's been dried out is gone after a reload. Rain and light that are in the air come down at once, in their proper order, when the tab is hidden, closed or reloaded, so they're kept too. Tabs share one picture: each takes in what the others draw or dry out, and a change to the puddles in one ends Undo and Redo in the rest. So Dry out in one tab clears them all, and only that tab can undo it. A probe's fall in another tab is counted here too, and ends nothing, though Undo or Redo may forget it.

## Its rules

The proofs are about the rules in site/src/rules, and don't rule out a crash or a hang. All of the painting, and what each button, key and pointer does, is only tested. REVIEWS.md lists the known cases that break a rule.

Distances are in units, and the ground is 1120 by 600. Time passes in ticks, sixty to the second. What's proved of landing is proved for one tick. So when everything is brought down at once, for the front page or as you leave the tab, it's only tested that it all lands.

**A dot's size shows how much rain it holds.** Its area goes with its rain. A hollow holds 255 measures, and any more soaks away.
- Proved: an empty hollow has no dot, and a dot's area is in proportion to its rain. A cloud's drops hang for three to ten seconds, and each lands once, unless you dry out or undo first. Each hollow in the open gets its share of every drop, up to the brim. Neither time, more rain, a probe nor a banana takes rain out of one.
- Only tested: that a cloud lets go of drops at all, how a splash thins toward its rim, and that a dot is painted at its size on the stage, on the front page's preview and in the saved PNG.

**One pass of a moving cloud leaves one even coat,** whatever its speed, and going back over ground adds another. A cloud only drips while it's held still, which is once it has stayed for half a second within 10 units of where it stopped. A hand never quite stops, so any point that it came to in that half second can count as the place. It then adds a coat every 1⅔ seconds, until it goes further, and it can be held still again later in the stroke. A crawl of about 20 units a second or less can't be told from holding still, so it drips too.
- Proved: a cloud that isn't held still doesn't drip, and doesn't save up drips for later.
- Only tested: telling when it's held still, the rate of its drips, and that each pass lays an even coat, even from an unsteady hand.

**Light dries a hollow to its tone, and no further.** A Sunbeam lights the hollows within its size of its path, give or take 5 units, and keeps the tone and size that it began with. Each part of the stroke hangs as glints for five to five and a half seconds. Holding still sends no more light, but coming back to ground that the beam had left does. Rain and light take effect in the order that they arrive, and in a tie the rain is first. Light never adds rain, and never changes a hollow that's unlit or shaded.
- Proved: every glint of a stroke has the stroke's tone, hangs for that long, and arrives once, unless you dry out or undo first. In each tick the rain lands first, and then a hollow in the open drops to exactly the palest tone that lights it, if it held more. Light changes no other hollow, and no hanging drop. When everything is brought down at once, a hollow only loses rain to a glint that lights it, and keeps at least that tone.
- Only tested: the three tones' amounts, that a stroke's glints light its path and nothing beyond, that light leaves bananas alone, and the wisps.

**Probes make for spots where they'd lie whole in the picture,** if the stroke has any. That's 120 units or more from every edge, or failing that 80, and it matters more to them than elbow room or being early. Each chooses as it sets off, from as much as has been drawn, and gets clear of the horizon before it turns sideways. A collision or a skid on a lake can still leave one over an edge, and bananas place them anywhere. This is only tested: under a Shower along the top, about four in five lie 80 units or more inside.

**Each silhouette, dark or dry, matches the pose that blocked the light or the drops.** The same outline is both painted and held up against the rain and the light. A probe only blocks what's new, and never blots wet ground dry. So when rain falls on wet ground it leaves a paler shape, and on a full lake no mark. One that's late falls short, so as not to be moving when the rain lands, and without the whistle, any banana that it was after waits for the next. To a probe a glint is just a drop, so all of this goes for light too.
- Proved: a hollow under a probe neither gains nor loses rain. Whenever a drop lands near a probe, that probe is already lying still. It stays so for as long as any drop hangs near it, even if another probe runs into it. "Near" is within 160 units of its hips, which takes in every splash that could touch it, so long as no pose reaches more than 120.
- The whistle makes two exceptions. A probe at attention blocks nothing, and stays on its feet. One that's been called home may get up under a stroke that has yet to begin landing, unless a banana tripped it.
- Checked at run time: that new rain gives a probe time to fall and splashes no wider than it expects, and that no probe starts a visit in mid-fall. Every cloud and sunbeam is proved to pass the check on rain.
- Only tested: that no pose reaches past those 120 units, which hollows a probe covers, telling when a stroke begins to land, that probes get under the rain at all, and that they get up and go home afterward.

**The whistle calls the probes home, where they leave no mark.** Each drops what it's doing, gets up and is at its post within eight seconds, and stays there whatever hangs or lands. Dismissed, they chase whatever is hanging. The whistle itself never changes a puddle, a drop or a glint. Each press is one step for Undo and ends any stroke, and holding W down is one press. It leaves the chosen tool as it is, and Dry out leaves the whistle as it is. Each tab has its own, and a new visit starts without it. Two things outrank it:
- Bananas. The nearest probe goes after one, trips and waits to be printed just as it would without the whistle, and then goes home. No other is sent. If rain or light would catch it on the way, it waits at its post, or turns back, until the way is dry. If it's caught anyway, it falls as usual, and goes on to the banana once it's up.
- Crisp silhouettes, since a probe that ran through landing rain or light would smear it. So one that's down stays down for a stroke that's already printing it, or that will land on it within about a second and a quarter. It may also stay down for a long stroke that has begun to land elsewhere, and is still seconds away. If rain would land across its way home, it goes round by the horizon or waits, and if it's caught anyway, it falls flat as usual. So rain that keeps landing on it, or in its way, can hold it up for more than eight seconds. Nor does a probe leave its post, for a banana or when dismissed, while rain is landing beside it.

How the whistle is checked:
- Proved: a press changes no puddle, hanging drop or glint, and neither time, a stroke, a banana nor Dry out calls or dismisses the probes. A probe at attention shelters no hollow. While the whistle is on and no banana is waiting, it neither moves nor falls as time passes. Each probe that's then sent from its post uses up a waiting banana, and no banana goes back to waiting, so one banana never takes more than one.
- Partly proved: that a probe only comes to attention when it's called, and only at its post. That's proved of its own moves, but not of what a banana, a collision or Dry out does to it.
- Only tested: that the probes get home at all, the eight seconds, that a probe at attention is wholly above the horizon, that they behave as before until the whistle is blown, that a banana tempts anyone out at all, and that it finds a dry way there.

**A tripped probe waits twelve seconds to be printed,** with or without the whistle, unless rain or light lands on the probe itself. That means on a hollow that it covers. Like any other, it then stays down until nothing hangs near it.
- Partly proved: that in each tick of those twelve seconds in which nothing lands on it, it stays down and goes on waiting. That's proved of its own moves.
- Only tested: that a trip starts the wait, that being printed ends it, and that it gets up afterward.

**Undo restores every puddle and probe exactly.** It goes back to the moment when the stroke began, so earlier rain or light that was hanging then comes down again.
- Proved: Undo brings back the whole world as it was when the latest stroke began, and drawing or waiting never alters such a moment. Redo puts back all that Undo took, even after a wait. Taking in another tab's change leaves every step and every puddle as it was, unless that change was to the puddles.

**Undo's film begins within half a second,** as does Redo's, and never stalls the page for longer. It's worked out again a short shot at a time, as it plays. A stroke that took up to eight seconds to draw is shown whole. A longer one is still one step, but its film may cut from after those eight seconds to before the stroke's end. So it still has the last of the rain going back up, and the probes getting back on their feet.
- Proved: a film begins at the moment when the stroke began, ends on the finished picture, and has its shots in order. Played backward, it has the same frames in reverse.
- Checked at run time: that the finished picture is no earlier than the stroke's start.
- Only tested: that a film shows what happened between those two ends, where it's cut, that an ordinary stroke of rain stores just one copy of the world, and that the page plays the film backward for Undo and forward for Redo. The half second is timed by scripts, in Chromium on a desktop's processor.

**The picture is kept between visits.** If two tabs dry a hollow before hearing from each other, it keeps the lesser amount. If one dries it while the other rains, that rain goes on top of what was left. A browser that crashes can lose its latest saves, and if two tabs save within a few milliseconds, one of those saves may be lost. If a save fails, a notice says so, but its Dismiss button is blank.
- Proved: the saved form of a picture gives back every puddle. Merging two tabs' changes to a hollow follows those two rules, and keeps the rain that each has added, up to the brim.
- Only tested: that the picture gets stored, even as the page is left, finding what another tab has changed, and keeping the counts of falls.

**Dry out leaves a blank picture.** In the tab where it's pressed, it's proved to leave no puddle, hanging drop or glint, banana or count of falls. A probe that's in mid-gallop may still fall afterward, and one that's been tripped isn't freed, so it can be printed on the new picture. Other tabs lose their puddles too, which isn't proved, but keep their bananas and whatever is hanging.

**The picture fits a phone that's held sideways.** All of the sky and the ground show without scrolling, beside the five tools, the tones, the Whistle, the size, Undo, Redo and Dry out. That's only tested, in windows from 640 by 300 up.

**The front page opens in full view,** with Spin it another way and Save the photograph. On a small screen, the boxes and Back to Titan come after those, and may need scrolling. That's only tested, in windows from 480 by 300 and 320 by 480 up.

**The picture outlasts a reset of the browser's graphics.** Each canvas is painted again as soon as the browser gives it back, and Undo is untouched. That's only tested, by a script that crashes Chromium's graphics process.

The decoy, the bananas, the collisions, the figures in the captions, their line breaks, the keeping of typed words and the saving of the front page are only tested.

## The code

- site/src/rules has the world, with no vars or views. Start at world.stet. A glint is a `Drop` whose load is light, so the sky, the probes and the films treat both alike. The whistle is part of the world, in crew.stet, which is why Undo restores it. Undo is in history.stet, which records each step with film.stet, for reel.stet to play.
- site/src/paint draws it on a canvas. A canvas that isn't painted in every frame has to listen for `contextrestored`, as `paint_for_good` does. Only about a thousand hanging drops and glints are painted at once, though all of them land.
- site/src/studio.stet has the page's state, and the files beside it have the views.

It uses Stet's look, icons, dialog, shortcuts and storage. It leaves out extra/undo, which keeps only copies, since a step here also keeps its deeds so that it can be filmed again. It leaves out toasts and tooltips too. The one notice belongs beside the Save button, and a tool's advice is always on show, so that it can be read on a touch screen. It breaks a caption's lines itself, since unicode/wrapping can't split a word.
