// One probe, and the round that it makes. It spots rain, gallops over, skids, falls, lies there,
// gets up, measures the puddle and trots home. The whistle cuts all that short.
// This file has its state and its step. Each of the parts in probe/ has one thing that it does.
import random { Rng }
import ./anatomy { Stance, figure_of, hip_height }
import ./cast { Character, repertoire }
import ./drop { Drop, ticks_per_second }
import ./figure { Figure }
import ./forecast { in_view, is_near, next_landing, usual_reach }
import ./ground { Ground, center_of, hollow_count, hollows_around, reaches }
import ./pose { Fall, Pose }
import ./vector { Vector, xy }

part probe/errand, probe/falling, probe/tripping, probe/whistle
part probe/dry_way, probe/footwork, probe/specs

// No drop that lands further than this from a probe's hips can splash any part of it.
pub const splash_range = 160.0

// Where the hips are of a probe that stands on the horizon.
const post_y = -hip_height - 1.0

pub type Activity =
  // These are its errand.
  | watching
  | startled
  | galloping(goal: Vector)
  | skidding(goal: Vector)
  | gawking
  | measuring
  | going_home
  // These are a fall, in order.
  | tumbling(fall: Fall, from: Stance)
  | kicking(fall: Fall)
  | playing_dead(fall: Fall)
  | rising
  // This ends in a trip.
  | chasing_banana
  // These answer the whistle.
  | hurrying_home
  | at_attention

// `age` is the number of ticks that it has spent on its activity. In a tumble, `velocity` is the
// one that it began with. `banana` is where its own one lies, if it has one (see bananas.stet).
// It `awaits_print` from when it's tripped until rain or light lands on it, or its time is up.
pub type Probe {
  pub readonly character: Character,
  pub stance: Stance,
  pub readonly velocity: Vector = Vector {},
  pub readonly activity: Activity = :watching,
  pub readonly age: Int = 0,
  pub readonly banana: Vector? = none,
  awaits_print: Bool = false,
  has_puddle_to_measure: Bool = false,
  pub falls: Int = 0,
  pub readonly last_mishap: Mishap? = none,
}
  // It only ever chases a banana of its own.
  claim if @activity == :chasing_banana { @banana is not none }

pub Probe is Equal

pub fn Probe.new(character: Character) -> Probe {
  Probe {
    character,
    stance: Stance { hips: post_of(character), facing: :right, pose: pose.standing() },
    age: rise_ticks,
  }
}

// Between showers the probes line up on the horizon, where they hide none of the picture.
fn post_of(character: Character) -> Vector { xy(200.0 + 180.0 * F64(Int(character)), post_y) }

pub fn Probe.figure(self) -> Figure { figure_of(@character, @stance) }

// Where its feet are while it's upright.
pub fn Probe.feet(self) -> Vector { @stance.hips + xy(0, hip_height) }

pub fn Probe.is_down(self) -> Bool { @activity is :kicking(_) | :playing_dead(_) }

pub fn Probe.begin(edit self, activity: Activity) {
  proved require if activity == :chasing_banana { @banana is not none }

  @activity = activity
  @age = 0
}

// Acts for one tick. Rain would blur a probe that's moving, so it makes no move that would leave it
// too little time to fall. It falls over instead, or stays down, or stays at attention.
pub fn Probe.step(
  edit self,
  sky: [Drop],
  ground: Ground,
  tick: Int,
  edit rng: Rng,
  is_called: Bool = false,
) {
  claim if must_keep_still(old self, sky, tick, is_called) { has_kept_still(old self, self) }
  claim if has_time_to_fall(old self, sky, tick - 1) {
    has_time_to_fall(self, sky, tick) and is_crisp(old self, self, sky, tick)
  }

  claim if is_called { has_held_post(old self, self) }
  claim if must_wait_for_print(old self, sky, tick) {
    @is_down() and @awaits_print and identical(@last_mishap, old @last_mishap)
  }

  // It only comes to attention when it's called, and only at its post.
  claim if @is_at_attention() and not old @is_at_attention() {
    is_called and identical(@stance.hips, post_of(@character))
  }

  var next = self
  if is_called { next.obey_whistle(sky, tick) } else { next.stand_easy() }
  prove if next.is_down() or next.activity is :tumbling(_, _) { identical(next, self) }
  spec ordered = next
  next.carry_on(sky, ground, tick, edit rng)
  prove if next.is_down() {
    identical(ordered, self) and (@is_down() or @activity is :tumbling(_, _))
  }

  if @activity is :tumbling(_, _) or next.is_at_attention() or next.can_fall_in_time(sky, tick) {
    self = next
  } else if not @is_down() and not @is_at_attention() {
    @topple(:looking_up, tick, edit rng)
    @carry_on(sky, ground, tick, edit rng)
  }
}

// Goes on with its activity for one tick.
fn Probe.carry_on(edit self, sky: [Drop], ground: Ground, tick: Int, edit rng: Rng) {
  @age += 1
  if @is_down() and @awaits_print { @wait_for_print(sky, tick) }
  match copy @activity {
    :watching => @ease_into(pose.standing())
    :startled => @jump_with_fright()
    :galloping(goal) => @gallop(goal)
    :skidding(_) => @skid(ground, tick, edit rng)
    :gawking => @gawk(sky, tick)
    :measuring => @measure()
    :going_home => @go_home()
    :tumbling(fall, from) => @tumble(fall, from)
    :kicking(fall) => @kick(fall, sky, tick)
    :playing_dead(fall) => @play_dead(fall, sky)
    :rising => @rise()
    :chasing_banana => @chase_banana(tick)
    :hurrying_home => @hurry_home(sky, tick)
    :at_attention => {}
  }

  if @is_knocked_flat(sky, tick) { @topple(:looking_up, tick, edit rng) }
}
