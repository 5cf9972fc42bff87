// The dialog that teaches the tricks and lists the keys.
import widgets/dialog
import widgets/shortcuts
import ./commands { commands }

pub view Help(on.close) {
  <dialog.Dialog aria-labelledby="tricks" on.close={on.close()}>
    // With the focus on its one button, a dialog this long would open scrolled to the end.
    <h2 id="tricks" tabindex="-1" autofocus>"Tricks of the trade"</h2>
    <p>
      <b>"The decoy. "</b>
      "Probes run to the oldest rain or light in the sky. Dab some drizzle in a far corner, "
      "and they'll be lying there while your real stroke lands."
    </p>
    <p>
      <b>"The whistle. "</b>
      "Blow it, and the probes stand at attention until you press it again, so strokes land whole. "
      "A banana still tempts one out, for a single silhouette."
    </p>
    <p>
      <b>"The border of legs. "</b>
      "Drop five bananas along the bottom edge. Once everyone is upside down, "
      "sweep a large downpour across them."
    </p>
    <p>
      <b>"The ghost. "</b>
      "A probe only shelters the ground while it lies there. "
      "Drizzle over a silhouette later, and it fades into the distance."
    </p>
    <p>
      <b>"The shadow print. "</b>
      "Make a lake, and drop a banana in it. Dab a large Dry Sunbeam on whoever trips, "
      "and their shadow stays black."
    </p>
    <p>
      <b>"The even wash. "</b>
      "Cover the ground with overlapping showers. Once they've landed, "
      "a Gray or Pale Sunbeam takes out all the bands."
    </p>
    <h2>"Keys"</h2>
    <p>
      "Tab to the picture, steer with the arrow keys, and hold Space to rain or shine. "
      "Add Shift for small steps."
    </p>
    <shortcuts.Sheet commands={commands}/>
    <button on.click={on.close()}>"Back to Titan"</button>
  </dialog.Dialog>
}
