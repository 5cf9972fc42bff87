# Slow Rain on Titan

This is a drawing toy in a web page. Your brush is a cloud, and its methane hangs in the air for several seconds before it lands as halftone dots. That's long enough for five top-heavy probes to gallop over and fall flat, so they leave dry silhouettes in your shading. When you like the result, you save it as the front page of a newspaper.

## Make a first picture

You need Stet, and Node 22.15 or later. Run this in the project's folder, and open http://127.0.0.1:8080.

    stet run

1. On a first visit, a stroke draws itself to show what happens. Press **Undo** to take it back.
2. Press **Whistle**, so that the probes stay at their posts on the horizon.
3. Choose **Banana**, and click the middle of the ground. The Major runs out and lands on his head.
4. Within twelve seconds, choose **Downpour**, slide **Cloud size** all the way up, and click on him.
5. Wait ten seconds. The rain lands, the Major goes home, and his shape is left dry in a black disc.
6. Press **Make the front page**, and then **Save the photograph**. Your downloads now have titan-tribune.png, with his silhouette in it.

**Tricks of the trade**, on the page, lists the keys and has more to try: a decoy, a border of legs, a shadow print and an even wash.

## The rules

Distances are in units, and the ground is 1120 by 600. Time passes in ticks, sixty to the second.

### Rain

Drag across the ground with Drizzle, Shower or Downpour, using a finger or the mouse's left button. From the keyboard, Tab to the picture, steer with the arrows and hold Space. Shift makes the steps small. Each drop hangs for three to ten seconds, and drizzle hangs longest.

The ground is a grid of hollows, and the area of each one's dot is in proportion to its rain. A hollow holds 255 measures, and any more soaks away.

One pass of a moving cloud leaves one even coat, whatever its speed, and going back adds another. A cloud only drips while it's held still, which is once it has stayed for half a second within 10 units of any point that it came to. It then adds a coat every 1⅔ seconds until it moves on, which is how you make a lake. It can be held still again later in the stroke.

### Light

The Sunbeam dries a hollow down to its tone, and no further. Gray is 75 measures, Pale is 20 and Dry is 0. Choosing a tone takes up the Sunbeam, and with any other tool the chosen tone is only underlined.

The Sunbeam shares the clouds' size. It lights the hollows within that size of its path, give or take 5 units, and keeps the tone and size that it began with. Its light hangs as glints for five to five and a half seconds. Holding still sends no more, but coming back to ground that the beam had left does. Rain and light take effect in the order that they arrive, and in a tie the rain is first. Light never adds rain, and leaves bananas and unlit hollows alone.

### Probes and silhouettes

To a probe, light is just rain, so all that follows goes for both. Probes run to the oldest stroke in the sky, which is why a decoy works. Each chooses its spot as it sets off, from as much as has been drawn, and gets clear of the horizon before it turns sideways. It looks for a spot that's 120 units from every edge, or failing that 80, and that matters more to it than elbow room or being early.

A silhouette matches the pose that made it, since the same outline is both painted and held up against the rain. A probe is always lying still by the time that a drop lands near it, so one that's late falls short. It then stays still for as long as any drop hangs near it. "Near" is within 160 units of its hips.

A hollow under a probe neither gains nor loses rain. So under rain a probe leaves a dry shape on dry ground, a paler one on wet ground and no mark on a full lake. Under light it leaves a dark one.

### The whistle

Press Whistle, or W, when you want strokes to land whole. Each probe drops what it's doing and is at its post within eight seconds. There it stands at attention and blocks nothing, whatever hangs or lands. Press again to dismiss the probes, and they chase whatever is hanging.

The whistle changes no puddle, drop or glint, and leaves the chosen tool as it is. Each press ends any stroke, and holding W down is one press. A new visit starts without it.

Crisp silhouettes outrank the whistle. A probe that's down stays down for a stroke that's already printing it, or that will land on it within about a second and a quarter. If rain would land across its way home, it goes round by the horizon or waits, and if it's caught anyway, it falls flat. It doesn't leave its post, for any reason, while rain is landing beside it.

### Bananas

The nearest probe that's on its feet goes after a banana, and ends up on its head there, wherever that is. It waits twelve seconds to be printed, and only rain or light on a hollow that it covers cuts that short. Like any other probe, it then stays down until nothing hangs near it. If rain fells it on the way, the banana waits for the next probe.

A banana outranks the whistle, but then belongs to just one probe, so you can place a single silhouette. That probe waits at its post, or turns back, until its way is dry. If it's caught anyway, it goes on to the banana once it's up. After its wait to be printed, it goes home.

### Undo, Redo and Dry out

A step is a stroke, a banana, a press of the whistle or a Dry out. Undo restores every puddle and probe exactly as it was when the latest step began, so rain or light that was hanging then comes down again. Redo puts back all that Undo took.

Undo plays a film of the step backward, and Redo plays it forward. The film begins within half a second, and never stalls the page for longer. A stroke that took up to eight seconds is shown whole. A longer one's film may cut from there to just before the stroke's end, but still has the last rain going up and the probes getting back on their feet.

Dry out clears the puddles, whatever is hanging, the bananas and the counts of falls. It leaves the whistle as it is.

### The front page

The front page shows the ground as it will be once all rain and light have arrived. You can rewrite its headline and caption. The latest ones that you typed are kept between visits, and come round again if you spin past them.

### Visits and tabs

A first visit opens with a stroke that draws itself, unless the device asks for reduced motion. The browser keeps the puddles and the counts of falls, and a notice tells you if a save fails. When the tab is hidden, closed or reloaded, all that's in the air comes down at once, in its proper order, so that's kept too.

Tabs share the puddles and the counts of falls, but each has its own whistle, bananas and hanging rain. A change to the puddles in one tab ends Undo and Redo in the rest, and a fall ends nothing. If two tabs change a hollow before hearing from each other, it keeps the rain that each added. If both dried it, it keeps the lesser amount, and if one dried it, the other's rain goes on top of what was left.

### The screen

In a window from 640 by 300 up, such as a phone that's held sideways, the whole picture shows without scrolling, beside the tools, the tones, the Whistle, the size, Undo, Redo and Dry out. The front page opens in full view, with Spin it another way and Save the photograph, from 480 by 300 and 320 by 480 up. On a small screen its boxes and Back to Titan come after those, and may need scrolling. If the browser resets its graphics, everything is painted again, and Undo is untouched.

## What's proved, and what's only tested

The proofs cover every input, but only of the rules in site/src/rules, and they don't rule out a crash or a hang. These things are proved:

- **Dots and rain.** A dot's area goes with its rain, and an empty hollow has none. A cloud that isn't held still neither drips nor saves up drips. Each drop hangs for three to ten seconds and lands once, unless you dry out or undo first. In each tick, a hollow in the open gets its share of every drop, up to the brim. Neither time, rain, a probe nor a banana takes any away.
- **Light.** Each glint has its stroke's tone, hangs for its time and arrives once. In each tick the rain lands first, and then a hollow in the open drops to exactly the palest tone that lights it, if it held more. Light changes no other hollow, and no hanging drop. When everything comes down at once, a hollow only loses rain to a glint that lights it, and keeps at least that tone.
- **Silhouettes.** A hollow under a probe doesn't change. A probe is lying still whenever a drop lands near it, and stays so while any hangs there, even if another runs into it. "Near" takes in every splash that could touch it, so long as no pose reaches past 120 units. There are two exceptions. A probe at attention shelters nothing, and a called one that wasn't tripped may get up under a stroke that has yet to begin landing.
- **The whistle.** A press changes no puddle, drop or glint, and neither time nor any other step calls or dismisses the probes. While they're called and no banana is waiting, a probe at attention that has no banana neither moves nor falls. A probe's own moves only bring it to attention when it's called, and at its post, though that isn't proved of a collision, a banana or Dry out.
- **Bananas.** A probe only chases a banana of its own. Under the whistle, each probe that's called out uses up a waiting banana, and none goes back to waiting. A tripped probe's own moves keep it down and waiting in each tick of its twelve seconds in which nothing lands on it.
- **Undo and Dry out.** Undo brings back the whole world as it was when the step began, and drawing or waiting never alters that moment. Redo puts back all that Undo took, even after a wait. A film runs in order from that moment to the finished picture, and has the same frames in reverse. Dry out leaves nothing in the tab where it's pressed: no puddle, drop, glint, banana or count of falls.
- **Saving and tabs.** The saved form of a picture gives back every puddle. Two tabs' changes to a hollow are merged as the rules say. Another tab's change leaves every step and puddle as it was, unless it was to the puddles.

Three things are checked as the program runs. A new drop must give a probe time to fall and splash no wider than it expects, which every cloud and sunbeam is proved to do. No probe may start a visit in mid-fall, and no film may end before it starts.

Every other rule is only tested. That includes:

- all of the painting, every button, key and pointer, the layout, and the front page with its words and figures;
- that a cloud lets go of drops at all, how a splash thins, the even coat, telling when a cloud is held still, and how fast it drips;
- the tones' amounts, and that a stroke's glints light its path and nothing beyond;
- what each hollow gets when everything comes down at once, beyond what's said above;
- which hollows a probe covers, that no pose reaches past 120 units, and that a probe at attention is wholly above the horizon;
- that probes get under the rain, follow a decoy, collide, get up and go home, the eight seconds, and telling when a stroke begins to land;
- that a banana tempts anyone out, that the probe finds a dry way, and that a trip starts the wait and a print ends it;
- what a film shows between its two ends, where it's cut, and that an ordinary stroke stores just one copy of the world;
- that the picture and the counts of falls get stored, and finding what another tab has changed.

Scripts time Undo's half second in Chromium, on a desktop's processor, and crash its graphics process to see that the picture comes back.

## Known limits

- Stet's pages are experimental, and this one has only been tried in Chromium.
- A stroke that leaves the ground runs along its edge, so a shape can't run off the picture.
- A crawl of about 20 units a second or less can't be told from holding still, so it drips.
- Only about a thousand hanging drops and glints are painted at once, though all of them land.
- A collision or a skid on a lake can leave a probe over an edge. Under a Shower along the top, about four in five lie 80 units or more inside.
- The whistle can take more than eight seconds. Rain that keeps landing on a probe, or in its way, holds it up for as long as that lasts. A probe may also stay down for a long stroke that has begun to land elsewhere and is still seconds away, and so be printed by it.
- After Dry out, a probe in mid-gallop may still fall. A tripped one isn't freed, so it can be printed on the new picture.
- Undo doesn't outlast a reload, or another tab's change to the puddles, so a picture that you've dried out is then gone for good. Dry out clears the puddles in every tab, and only its own can undo it. Undo or Redo may forget another tab's fall.
- If two tabs save within a few milliseconds, one save may be lost, which can leave gaps in a stroke. A browser that crashes can lose its latest saves.
- The notice of a failed save has a Dismiss button that looks blank.
- Only one typed headline and one typed caption are kept, so one key in another story's caption replaces the one that you wrote. A caption that you've edited keeps its figures, even for a later picture.
- The front page prints typed line breaks as spaces. A headline that you typed over a later story has the first story's caption when you reopen it, and the Medal story is gone after a reload.

## The code

    stet run --watch    # serves the page, and rebuilds it as you edit
    stet test           # the page's tests need Chromium
    stet test --scripts # also runs the scripts in test/ on the built site
    stet prove
    stet release        # writes the site to site/dist

To time Undo after very long strokes, run `stet build && SITE=site/tmp/site slow/prompt_undo.mjs`.

- **site/src/rules** has the world, with no vars or views. Start at world.stet. A glint is a `Drop` whose load is light, so the sky, the probes and the films treat both alike.
  - crew.stet has the probes as a party, with the whistle, and bananas.stet says whose each banana is. They're part of the world, which is why Undo restores them.
  - probe.stet has one probe's state and its step. The parts in probe/ have its errand, its falls, its trips, the whistle and finding a dry way, and probe/specs.stet has what its claims mean.
  - history.stet has Undo. It records each step with film.stet, and reel.stet works the film out again a short shot at a time, as it plays.
- **site/src/paint** draws the world. Every canvas on the page is painted through `keep_painted`, in pen.stet, so that it outlasts a reset.
- **site/src** has the page, which starts in app.stet. studio.stet holds the picture and its steps, and brush.stet, clock.stet, saving.stet and first_visit.stet act on it. commands.stet has the shortcuts, and the other files have the views.
- **Tests** are filed by subject, beside the code. The rules' tests share the helpers in rules/scenes.tests, and the page's share those in artist.tests. A spec function or a test's own model is never merged with the code that it checks.

The page uses Stet's look, icons, dialog, shortcuts and storage. It leaves out extra/undo, which keeps only copies, since a step here also keeps its deeds so that it can be filmed again. It leaves out toasts and tooltips too. The one notice belongs beside the Save button, and a tool's advice is always on show, so that it can be read on a touch screen. It breaks a caption's lines itself, since unicode/wrapping can't split a word.
