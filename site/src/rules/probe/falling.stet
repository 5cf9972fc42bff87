// A fall, from what brings it on, through the tumble and lying there, to getting up again.
part of probe

pub const tumble_ticks = 32
const sprawl_ticks = 40
const caution_ticks = 40
const rise_ticks = 30
const wary_ticks = 300

// A fall begins this long before the first drop, so that it's over just in time.
const warning_ticks = tumble_ticks + 14

// A probe that's only passing by is knocked flat by rain that's this close.
const overhead_range = 55.0

// The share of its speed that a tumbling probe keeps from one tick to the next.
const tumble_drag = 0.91

// A tumble carries a probe as far as this many ticks at the speed that it began with.
const tumble_slide = 9.6

// It rises no further than this on the way.
const highest_hop = 34.0

// A probe that falls for the rain itself was `looking_up`.
pub type Cause = skid | lake | looking_up | banana | collision(other: Character)

pub data Mishap { fall: Fall, cause: Cause, tick: Int }

// Whether it falls over now, for rain that's about to land. One that has come to see the rain falls
// for any that's near, and a passer-by only for what's overhead. The rest keep going for as long as
// `Probe.step` lets them.
fn Probe.is_knocked_flat(self, sky: [Drop], tick: Int) -> Bool {
  range = match @activity {
    :skidding(_) | :gawking => splash_range
    :startled | :galloping(_) | :rising | :measuring | :going_home => overhead_range
    :watching | :chasing_banana | :tumbling(_, _) | :kicking(_) | :playing_dead(_) => return false
    :hurrying_home | :at_attention => return false
  }

  sky.any(drop => drop.lands - tick <= warning_ticks and is_near(drop, @stance.hips, range))
}

// One that has only just fallen is spared, or two could keep knocking each other down.
pub fn Probe.can_collide(self, tick: Int) -> Bool {
  if @last_mishap is some(mishap) and tick - mishap.tick < wary_ticks { return false }
  @activity is :galloping(_) | :skidding(_) | :gawking | :measuring
}

// Falls over from a collision. It isn't sent flying if that would take it under landing rain.
pub fn Probe.bump_into(
  edit self,
  other: Character,
  bounce: Vector,
  sky: [Drop],
  tick: Int,
  edit rng: Rng,
) {
  if (Probe { ..self, velocity: bounce }).can_fall_in_time(sky, tick) { @velocity = bounce }
  @topple(:collision(other), tick, edit rng)
}

// Takes any fall from its repertoire.
pub fn Probe.topple(edit self, cause: Cause, tick: Int, edit rng: Rng) {
  fall = rng.choice(repertoire(@character)) else panic("every probe knows some falls")
  @fall_over(Mishap { fall, cause, tick })
}

fn Probe.fall_over(edit self, mishap: Mishap) {
  @falls += 1
  @awaits_print = mishap.cause == :banana
  @has_puddle_to_measure = false
  @last_mishap = mishap
  @begin(:tumbling(mishap.fall, @stance))
}

// It starts slowly and lands hard.
fn Probe.tumble(edit self, fall: Fall, from: Stance) {
  progress = F64(@age) / F64(tumble_ticks)
  @stance.hips = tumbled_to(from.hips, @velocity, @age)
  @stance.pose = from.pose.toward(pose.sprawl(fall), progress * progress)
    .flailing(@age * 2, 40.0 * (1.0 - progress))
  if @age >= tumble_ticks {
    @velocity = Vector {}
    @begin(:kicking(fall))
  }
}

// Where the hips are, `age` ticks into a tumble. They slide to a stop, with a hop on the way.
fn tumbled_to(start: Vector, velocity: Vector, age: Int) -> Vector {
  claim never panics

  if age == 0 { return start }
  slide = tumble_drag * (1.0 - tumble_drag.powi(age)) / (1.0 - tumble_drag)
  hop = 4.5 * F64(age) * (F64(tumble_ticks - 1) - F64(age)) / F64(tumble_ticks)
  within_bounds(start + velocity * slide - xy(0, hop))
}

// Whether it would be lying down before any rain lands near it, if it fell over now or went on with
// the fall that it's in.
pub fn Probe.can_fall_in_time(self, sky: [Drop], tick: Int) -> Bool {
  match @activity {
    :kicking(_) | :playing_dead(_) => true
    :tumbling(_, from) => is_tumble_dry(from.hips, @velocity, tick - @age, sky)
    else => is_tumble_dry(@stance.hips, @velocity, tick, sky)
  }
}

fn is_tumble_dry(start: Vector, velocity: Vector, start_tick: Int, sky: [Drop]) -> Bool {
  sky.all(drop => {
    age = drop.lands - start_tick
    not (0 <= age <= tumble_ticks and is_near(drop, tumbled_to(start, velocity, age), splash_range))
  })
}

// It kicks until the rain is upon it, and then freezes in mid-kick.
fn Probe.kick(edit self, fall: Fall, sky: [Drop], tick: Int) {
  wait = @ticks_to_rain(sky, tick)
  if wait is some(ticks) and ticks <= 6 {
    @has_puddle_to_measure = true
    @begin(:playing_dead(fall))
  } else if wait is none and @age >= sprawl_ticks and not @awaits_print {
    @get_up()
  } else {
    @ease_into(pose.sprawl(fall).flailing(@age, 15))
  }
}

fn Probe.ticks_to_rain(self, sky: [Drop], tick: Int) -> Int? {
  (try next_landing(sky, @stance.hips, splash_range)) - tick
}

// It waits until it's quite sure that the rain has stopped.
fn Probe.play_dead(edit self, fall: Fall, sky: [Drop]) {
  if sky.any(drop => is_near(drop, @stance.hips, splash_range)) { @age = 0 }
  if @age >= caution_ticks { @begin(:kicking(fall)) }
}

// After a cartwheel, it gets up the short way round.
fn Probe.get_up(edit self) {
  @stance.pose.tilt = (@stance.pose.tilt + 180.0).floor_mod(360.0) - 180.0
  @begin(:rising)
}

fn Probe.rise(edit self) {
  @stance.pose = @stance.pose.toward(pose.standing().flailing(@age, 40), 0.11)
  if @age >= rise_ticks {
    @begin(if @has_puddle_to_measure { :measuring } else { :going_home })
  }
}
