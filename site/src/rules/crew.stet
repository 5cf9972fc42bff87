// The landing party as a whole.
import random
import ./cast { Character }
import ./drop { Drop }
import ./figure { Figure }
import ./forecast { best_spot }
import ./probe { Probe }

// The crew carries its own luck, so the same rain always brings the same accident.
pub type Crew { pub readonly probes: List<Probe>, seed: Int }
pub Crew is Equal

pub fn Crew.new(seed: Int) -> Crew {
  Crew { probes: Character.all.map(character => Probe(character)), seed }
}

pub fn Crew.figures(self) -> List<Figure> { @probes.map(probe => probe.figure()) }

pub fn Crew.step(edit self, sky: [Drop], tick: Int) {
  @send_after_rain(sky, tick)
  var rng = random.stream(@seed, tick)
  for edit probe in @probes { probe.step(sky, tick, edit rng) }
}

// A probe chooses its spot as it sets off, by when more of the stroke has been drawn.
fn Crew.send_after_rain(edit self, sky: [Drop], tick: Int) {
  for index in 0..@probes.size {
    if @probes[index].is_free() and not sky.is_empty() { @probes[index].begin(:startled) }
    if not @probes[index].is_ready_to_run() { continue }
    taken = @probes.filter_map(other => other.claimed_spot())
    edit probe = @probes[index]
    probe.set_off(best_spot(sky, tick, probe.stance.hips, probe.character.speed, taken))
  }
}
