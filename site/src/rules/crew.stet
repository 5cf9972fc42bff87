// The landing party as a whole.
import random
import ./anatomy { figure_of }
import ./cast { Character }
import ./drop { Drop }
import ./figure { Figure }
import ./forecast { best_spot, in_view }
import ./ground { Ground }
import ./probe { Probe, has_held_post, has_kept_still, has_time_to_fall, is_crisp, must_keep_still }
import ./vector { Vector, xy }

part bananas

const body_width = 70.0
const bounce_speed = 3.5

// The crew carries its own luck, so the same rain always brings the same accident.
// It `is_called` from when the whistle is blown until it's dismissed.
pub type Crew {
  pub readonly probes: List<Probe>,
  pub readonly is_called: Bool = false,
  pub readonly waiting_bananas: List<Vector> = [],
  seed: Int,
}

pub Crew is Equal

pub fn Crew.new(seed: Int) -> Crew {
  Crew { probes: Character.all.map(character => Probe(character)), seed }
}

// The figures that are held up against the rain. One that's at attention is off the ground.
pub fn Crew.figures(self) -> List<Figure> {
  spec afield = @probes.filter(probe => not probe.is_at_attention())
  claim result.size == afield.size
  claim every index, probe in afield {
    identical(result[index], figure_of(probe.character, probe.stance))
  }

  @probes.filter(probe => not probe.is_at_attention()).map(probe => probe.figure())
}

pub fn Crew.whistle(edit self) { @is_called = not @is_called }

// Whether they're all at their posts, and standing as they've been told to.
pub fn Crew.is_settled(self) -> Bool {
  @probes.all(probe => if @is_called { probe.is_at_attention() } else { probe.is_at_ease() })
}

// A probe that has no count in the list gets a clean record.
pub fn Crew.set_falls(edit self, counts: [u32]) {
  for index in 0..@probes.size { @probes[index].falls = counts.get(index) else 0 }
}

// Changes the counts of falls by as much as they differ from `before` to `after`.
pub fn Crew.take_in(edit self, before: Crew, after: Crew) {
  for index in 0..@probes.size {
    change = after.probes[index].falls - before.probes[index].falls
    @probes[index].falls = max(@probes[index].falls + change, 0)
  }
}

pub fn Crew.step(edit self, sky: [Drop], ground: Ground, tick: Int) {
  // Not even a collision disturbs a fallen probe while its silhouette is being printed.
  claim have_kept_still(old @probes, @probes, sky, tick, old @is_called)

  // The rain never catches one on its feet, or in mid-air.
  claim if have_time_to_fall(old @probes, sky, tick - 1) {
    have_time_to_fall(@probes, sky, tick) and are_crisp(old @probes, @probes, sky, tick)
  }

  claim @is_called == old @is_called
  claim if @is_called { have_held_posts(old @probes, @probes) }

  if not @is_called { @send_after_rain(sky, tick) }
  var rng = random.stream(@seed, tick)
  spec sent = @probes
  for edit probe in @probes {
    probe.step(sky, ground, tick, edit rng, is_called: @is_called)
  }

  prove if have_time_to_fall(sent, sky, tick - 1) { are_crisp(sent, @probes, sky, tick) }
  @find_collisions(sky, tick, edit rng)
}

fn Crew.find_collisions(edit self, sky: [Drop], tick: Int, edit rng: random.Rng) {
  claim only_change_plans(old @probes, @probes)
  claim if have_time_to_fall(old @probes, sky, tick) { have_time_to_fall(@probes, sky, tick) }

  for second in 0..@probes.size {
    for first in 0..second {
      if are_colliding(@probes[first], @probes[second], tick) {
        @collide(first, second, sky, tick, edit rng)
      }
    }
  }
}

pub spec fn have_kept_still(
  before: [Probe],
  after: [Probe],
  sky: [Drop],
  tick: Int,
  is_called: Bool,
) -> Bool {
  after.size == before.size and every index, probe in before {
    if must_keep_still(probe, sky, tick, is_called) { has_kept_still(probe, after[index]) }
  }
}

pub spec fn have_held_posts(before: [Probe], after: [Probe]) -> Bool {
  after.size == before.size and every index, probe in before { has_held_post(probe, after[index]) }
}

// How many were on guard at their posts, and no longer are.
pub spec fn count_called_out(before: [Probe], after: [Probe]) -> Int {
  range_list(0, before.size).count(i => before[i].is_on_guard() and not after[i].is_on_guard())
}

pub spec fn have_time_to_fall(probes: [Probe], sky: [Drop], tick: Int) -> Bool {
  every probe in probes { has_time_to_fall(probe, sky, tick) }
}

pub spec fn are_crisp(before: [Probe], after: [Probe], sky: [Drop], tick: Int) -> Bool {
  after.size == before.size
    and every index, probe in before { is_crisp(probe, after[index], sky, tick) }
}

// Nobody has moved or lain down yet, and those that were down or at attention are just as they
// were.
spec fn only_change_plans(before: [Probe], after: [Probe]) -> Bool {
  after.size == before.size and every index, probe in before {
    if probe.is_down() or probe.is_at_attention() {
      identical(after[index], probe)
    } else {
      not after[index].is_down() and identical(after[index].stance, probe.stance)
    }
  }
}

// Two that run side by side don't collide, however close they are.
fn are_colliding(a: Probe, b: Probe, tick: Int) -> Bool {
  gap = b.stance.hips - a.stance.hips
  closing_speed = gap.length() - (gap + b.velocity - a.velocity).length()
  a.can_collide(tick) and b.can_collide(tick) and gap.length() < body_width and closing_speed > 1.0
}

// They share their momentum, and bounce apart.
fn Crew.collide(edit self, first: Int, second: Int, sky: [Drop], tick: Int, edit rng: random.Rng) {
  proved require 0 <= first < second < @probes.size
  proved require @probes[first].can_collide(tick) and @probes[second].can_collide(tick)
  claim only_change_plans(old @probes, @probes)
  claim if have_time_to_fall(old @probes, sky, tick) { have_time_to_fall(@probes, sky, tick) }

  shared = (@probes[first].velocity + @probes[second].velocity) / 2.0
  for (index, other_index) in [(first, second), (second, first)] {
    other = copy @probes[other_index]
    edit probe = @probes[index]
    bounce = shared + (probe.stance.hips - other.stance.hips).with_length(bounce_speed)
    probe.bump_into(other.character, bounce, sky, tick, edit rng)
  }
}

// A probe chooses its spot as it sets off, by when more of the stroke has been drawn.
fn Crew.send_after_rain(edit self, sky: [Drop], tick: Int) {
  claim only_change_plans(old @probes, @probes)
  claim if have_time_to_fall(old @probes, sky, tick - 1) {
    have_time_to_fall(@probes, sky, tick - 1)
  }

  for index in 0..@probes.size {
    if @probes[index].is_free() and not sky.is_empty() { @probes[index].begin(:startled) }
    if not @probes[index].is_ready_to_run() { continue }
    taken = @probes.filter_map(other => other.claimed_spot())
    edit probe = @probes[index]
    probe.set_off(best_spot(sky, tick, probe.stance.hips, probe.character.speed, taken))
  }
}
