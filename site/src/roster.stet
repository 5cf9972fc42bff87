// The list of probes, with a portrait and a count of falls for each.
import browser
import ./paint/pen { Pen, keep_painted }
import ./paint/probes { paint_probe }
import ./rules/cast { Character }
import ./rules/probe { Probe }
import ./rules/vector { xy }
import ./studio

pub view Roster() {
  <section aria-labelledby="party">
    <h2 id="party">"The landing party"</h2>
    <ul>
      for probe in studio.timeline.world.crew.probes key probe.character {
        <li>
          <canvas
            width="132"
            height="120"
            aria-hidden="true"
            on.mount={await keep_painted(element, pen => paint_portrait(pen, probe.character))}
          ></canvas>
          <div><b>{probe.character.title}</b><i>{probe.character.nature}</i></div>
          <span class="falls">{probe.falls.with_noun("fall", "falls")}</span>
        </li>
      }
    </ul>
  </section>
}

fn paint_portrait(pen: Pen, character: Character) {
  var sitter = Probe(character)
  sitter.stance.hips = xy(66, 116)
  paint_probe(pen, sitter, xy(400, 100))
}
