// The dialog that teaches the tricks and lists the keys.
import widgets/dialog
import widgets/shortcuts
import ./commands { commands }

pub view Help(on.close) {
  <dialog.Dialog aria-labelledby="tricks" on.close={on.close()}>
    <h2 id="tricks">"Tricks of the trade"</h2>
    <p>
      <b>"The decoy. "</b>
      "Probes run to the oldest rain in the sky. Dab some drizzle in a far corner, "
      "and they'll be lying there while your real stroke lands."
    </p>
    <p>
      <b>"The border of legs. "</b>
      "Drop five bananas along the bottom edge. Once everyone is upside down, "
      "sweep a large downpour across them."
    </p>
    <p>
      <b>"The ghost. "</b>
      "A probe only blocks new rain. Drizzle over a silhouette later, and it fades into the distance."
    </p>
    <h2>"Keys"</h2>
    <p>
      "Tab to the picture, steer with the arrow keys, and hold Space to rain. "
      "Add Shift for small steps."
    </p>
    <shortcuts.Sheet commands={commands}/>
    <button on.click={on.close()}>"Back to Titan"</button>
  </dialog.Dialog>
}
