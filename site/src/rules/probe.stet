// One probe, and the round that it makes. It spots rain, gallops over, skids, falls, lies there,
// gets up, measures the puddle and trots home. The whistle cuts all that short.
import random { Rng }
import ./anatomy { Stance, figure_of, hip_height }
import ./cast { Character, repertoire }
import ./drop { Drop, ticks_per_second }
import ./figure { Figure }
import ./forecast { in_view, is_near, next_landing, usual_reach }
import ./ground { Ground, center_of, hollow_count, hollows_around, reaches }
import ./pose { Fall, Pose }
import ./vector { Vector, xy }

// No drop that lands further than this from a probe's hips can splash any part of it.
pub const splash_range = 160.0

// A probe that's only passing by is knocked flat by rain that's this close.
const overhead_range = 55.0

pub const tumble_ticks = 32
const sprawl_ticks = 40
const caution_ticks = 40
const rise_ticks = 30
const measure_ticks = 75
const wary_ticks = 300

// One that was tripped on purpose waits long enough for the artist to fetch a cloud.
const tripped_ticks = 720

// The share of its speed that a tumbling probe keeps from one tick to the next.
const tumble_drag = 0.91

// A tumble carries a probe as far as this many ticks at the speed that it began with.
const tumble_slide = 9.6

// It rises no further than this on the way.
const highest_hop = 34.0

// A fall begins this long before the first drop, so that it's over just in time.
const warning_ticks = tumble_ticks + 14

// With rain due this soon, one that got up would only be knocked flat again.
const getaway_ticks = rise_ticks + warning_ticks

const trot_speed = 3.2

// At this speed it's home from anywhere before a stroke that's drawn after the whistle can land.
const hurry_speed = 8.0

// Where the hips are of a probe that stands on the horizon.
const post_y = -hip_height - 1.0

pub type Cause = skid | lake | looking_up | banana | collision(other: Character)

pub data Mishap { fall: Fall, cause: Cause, tick: Int }

pub type Activity =
  | watching
  | startled
  | galloping(goal: Vector)
  | chasing_banana(banana: Vector)
  | skidding(goal: Vector)
  | gawking
  | tumbling(fall: Fall, from: Stance)
  | kicking(fall: Fall)
  | playing_dead(fall: Fall)
  | rising
  | measuring
  | going_home
  | hurrying_home
  | at_attention

// `age` is the number of ticks that it has spent on its activity. In a tumble, `velocity` is the
// one that it began with. `banana` is the one that it has been sent after, even if it has to wait.
// It `awaits_print` from when it's tripped until rain or light lands on it.
pub data Probe {
  character: Character,
  stance: Stance,
  velocity: Vector = Vector {},
  activity: Activity = :watching,
  age: Int = 0,
  banana: Vector? = none,
  awaits_print: Bool = false,
  has_puddle_to_measure: Bool = false,
  falls: Int = 0,
  last_mishap: Mishap? = none,
}

pub fn Probe.new(character: Character) -> Probe {
  Probe {
    character,
    stance: Stance { hips: post_of(character), facing: :right, pose: pose.standing() },
    age: rise_ticks,
  }
}

// Between showers the probes line up on the horizon, where they hide none of the picture.
fn post_of(character: Character) -> Vector { xy(200.0 + 180.0 * F64(Int(character)), post_y) }

pub fn Probe.figure(self) -> Figure { figure_of(@character, @stance) }

// Where its feet are while it's upright.
pub fn Probe.feet(self) -> Vector { @stance.hips + xy(0, hip_height) }

pub fn Probe.is_down(self) -> Bool { @activity is :kicking(_) | :playing_dead(_) }

// It's then wholly above the horizon, so rain and light are nothing to it.
pub fn Probe.is_at_attention(self) -> Bool { @activity == :at_attention }

// Whether it's at attention, with no banana to go after.
pub fn Probe.is_on_guard(self) -> Bool { @is_at_attention() and @banana is none }

// Whether its latest fall was on a banana.
fn Probe.was_tripped(self) -> Bool { @last_mishap?.cause == :banana }

fn Probe.is_posing(self, tick: Int) -> Bool {
  mishap = @last_mishap else return false
  @awaits_print and tick - mishap.tick < tumble_ticks + tripped_ticks
}

// One that has only just fallen is spared, or two could keep knocking each other down.
pub fn Probe.can_collide(self, tick: Int) -> Bool {
  if @last_mishap is some(mishap) and tick - mishap.tick < wary_ticks { return false }
  @activity is :galloping(_) | :skidding(_) | :gawking | :measuring
}

pub fn Probe.is_free(self) -> Bool { @activity is :watching | :going_home }

pub fn Probe.can_be_tempted(self) -> Bool {
  if @banana is not none { return false }
  @is_free()
    or @activity is :startled | :galloping(_) | :gawking | :measuring
    or @activity is :hurrying_home | :at_attention
}

pub fn Probe.is_ready_to_run(self) -> Bool {
  @activity == :startled and @age >= @character.reaction
}

// Whether it's back at its post, and has had time to straighten up.
pub fn Probe.is_at_ease(self) -> Bool { @activity == :watching and @age >= rise_ticks }

// The spot that it has, or is making for.
pub fn Probe.claimed_spot(self) -> Vector? {
  match @activity {
    :galloping(goal) | :skidding(goal) | :chasing_banana(goal) => goal
    :watching | :startled | :going_home | :hurrying_home | :at_attention => none
    else => @stance.hips
  }
}

pub fn Probe.is_chasing_banana(self) -> Bool { @activity is :chasing_banana(_) }

pub fn Probe.begin(edit self, activity: Activity) {
  @activity = activity
  @age = 0
}

// There's no goal if what startled it has gone already.
pub fn Probe.set_off(edit self, goal: Vector?) {
  @begin(if goal is some(spot) { :galloping(spot) } else { :going_home })
}

fn Probe.fall_over(edit self, mishap: Mishap) {
  @falls += 1
  @awaits_print = mishap.cause == :banana
  @has_puddle_to_measure = false
  @last_mishap = mishap
  @begin(:tumbling(mishap.fall, @stance))
}

// Takes any fall from its repertoire.
pub fn Probe.topple(edit self, cause: Cause, tick: Int, edit rng: Rng) {
  fall = rng.choice(repertoire(@character)) else panic("every probe knows some falls")
  @fall_over(Mishap { fall, cause, tick })
}

// Falls over from a collision. It isn't sent flying if that would take it under landing rain.
pub fn Probe.bump_into(
  edit self,
  other: Character,
  bounce: Vector,
  sky: [Drop],
  tick: Int,
  edit rng: Rng,
) {
  if (Probe { ..self, velocity: bounce }).can_fall_in_time(sky, tick) { @velocity = bounce }
  @topple(:collision(other), tick, edit rng)
}

// Whether it would be lying down before any rain lands near it, if it fell over now or went on with
// the fall that it's in.
pub fn Probe.can_fall_in_time(self, sky: [Drop], tick: Int) -> Bool {
  match @activity {
    :kicking(_) | :playing_dead(_) => true
    :tumbling(_, from) => is_tumble_dry(from.hips, @velocity, tick - @age, sky)
    else => is_tumble_dry(@stance.hips, @velocity, tick, sky)
  }
}

fn is_tumble_dry(start: Vector, velocity: Vector, start_tick: Int, sky: [Drop]) -> Bool {
  sky.all(drop => {
    age = drop.lands - start_tick
    not (0 <= age <= tumble_ticks and is_near(drop, tumbled_to(start, velocity, age), splash_range))
  })
}

// Acts for one tick. Rain would blur a probe that's moving, so it makes no move that would leave it
// too little time to fall. It falls over instead, or stays down, or stays at attention.
pub fn Probe.step(
  edit self,
  sky: [Drop],
  ground: Ground,
  tick: Int,
  edit rng: Rng,
  is_called: Bool = false,
) {
  claim if must_keep_still(old self, sky, tick, is_called) { has_kept_still(old self, self) }
  claim if has_time_to_fall(old self, sky, tick - 1) {
    has_time_to_fall(self, sky, tick) and is_crisp(old self, self, sky, tick)
  }

  claim if is_called { has_held_post(old self, self) }
  claim if must_wait_for_print(old self, sky, tick) {
    @is_down() and @awaits_print and identical(@last_mishap, old @last_mishap)
  }

  // It only comes to attention when it's called, and only at its post.
  claim if @is_at_attention() and not old @is_at_attention() {
    is_called and identical(@stance.hips, post_of(@character))
  }

  var next = self
  if is_called { next.obey_whistle(sky, tick) } else { next.stand_easy() }
  prove if next.is_down() or next.activity is :tumbling(_, _) { identical(next, self) }
  spec ordered = next
  next.carry_on(sky, ground, tick, edit rng)
  prove if next.is_down() {
    identical(ordered, self) and (@is_down() or @activity is :tumbling(_, _))
  }

  if @activity is :tumbling(_, _) or next.is_at_attention() or next.can_fall_in_time(sky, tick) {
    self = next
  } else if not @is_down() and not @is_at_attention() {
    @topple(:looking_up, tick, edit rng)
    @carry_on(sky, ground, tick, edit rng)
  }
}

// A banana outranks the whistle, from the chase until the probe gets up by itself. But the chase
// waits until the way is dry, and meanwhile the probe goes home like the rest.
fn Probe.obey_whistle(edit self, sky: [Drop], tick: Int) {
  match @activity {
    :tumbling(_, _) => {}
    :kicking(_) | :playing_dead(_) => {
      if not @was_tripped() and not @is_rain_due(sky, tick) { @get_up() }
    }
    :rising => @has_puddle_to_measure = false
    :chasing_banana(banana) => if not @is_chase_dry(banana, sky, tick)
        and @can_keep_dry(sky, tick) {
      @begin(:hurrying_home)
    }
    else => if @banana is some(banana) and @is_chase_dry(banana, sky, tick) {
      @begin(:chasing_banana(banana))
    } else if @activity is not :hurrying_home | :at_attention {
      @begin(:hurrying_home)
    }
  }
}

// Whether it can wait where it is, or has a dry way home.
fn Probe.can_keep_dry(self, sky: [Drop], tick: Int) -> Bool {
  not @is_rain_due(sky, tick) or @dry_way_home(sky, tick) is not none
}

// Whether rain is about to land where it is. That goes for all of a stroke that's printing it,
// since only part of its silhouette would come out if it left in the middle.
fn Probe.is_rain_due(self, sky: [Drop], tick: Int) -> Bool {
  sky.any(drop => {
    is_printing = @activity is :playing_dead(_) and drop.stroke_lands() - tick <= getaway_ticks
    (is_printing or drop.lands - tick <= getaway_ticks)
      and is_near(drop, @stance.hips, splash_range)
  })
}

fn Probe.stand_easy(edit self) {
  match @activity {
    :hurrying_home => @begin(:going_home)
    :at_attention => @begin(:watching)
    else => {}
  }
}

fn Probe.carry_on(edit self, sky: [Drop], ground: Ground, tick: Int, edit rng: Rng) {
  @age += 1
  if @is_down() and @is_posing(tick) and @is_splashed(sky, tick) { @awaits_print = false }
  match copy @activity {
    :kicking(fall) => @kick(fall, sky, tick)
    :playing_dead(fall) => @play_dead(fall, sky)
    :tumbling(fall, from) => @tumble(fall, from)
    :watching => @ease_into(pose.standing())
    :startled => {
      @velocity = Vector {}
      @ease_into(pose.startled().flailing(@age, 10))
    }
    :galloping(goal) => @gallop(goal)
    :chasing_banana(banana) => @chase_banana(banana, tick)
    :skidding(_) => @skid(ground, tick, edit rng)
    :gawking => @gawk(sky, tick)
    :rising => @rise()
    :measuring => @measure()
    :going_home => @go_home()
    :hurrying_home => @hurry_home(sky, tick)
    :at_attention => {}
  }

  if @is_about_to_get_wet(sky, tick) { @topple(:looking_up, tick, edit rng) }
}

// Silhouettes are crisp because a fallen probe plays dead from the first drop that lands near it,
// for as long as another hangs there. The whistle only excuses it from a stroke that has yet to
// begin landing, and not even from that if it was tripped.
pub spec fn must_keep_still(probe: Probe, sky: [Drop], tick: Int, is_called: Bool) -> Bool {
  probe.is_down() and any drop in sky {
    is_excused =
      is_called and not probe.was_tripped() and drop.stroke_lands() - tick > getaway_ticks
    is_near(drop, probe.stance.hips, splash_range)
      and (drop.lands <= tick or (probe.activity is :playing_dead(_) and not is_excused))
  }
}

// A tripped probe stays down for twelve seconds after it has landed, unless a drop lands on it.
spec fn must_wait_for_print(probe: Probe, sky: [Drop], tick: Int) -> Bool {
  mishap = probe.last_mishap else return false
  is_hit = any drop in sky {
    drop.lands == tick and any hollow in 0..hollow_count {
      reaches(drop, hollow) and probe.figure().covers(center_of(hollow))
    }
  }

  probe.is_down()
    and mishap.cause == :banana
    and probe.awaits_print
    and tick < mishap.tick + tumble_ticks + 12 * ticks_per_second
    and not is_hit
}

// No drop would land near it before it's down, if it fell over now or went on falling. One that's
// at attention has no need to fall.
pub spec fn has_time_to_fall(probe: Probe, sky: [Drop], tick: Int) -> Bool {
  match probe.activity {
    :kicking(_) | :playing_dead(_) | :at_attention => true
    :tumbling(_, from) => 0 <= probe.age < tumble_ticks and every drop in sky {
      misses_tumble(drop, from.hips, probe.velocity, probe.age + drop.lands - tick)
    }
    else => every drop in sky {
      misses_tumble(drop, probe.stance.hips, probe.velocity, drop.lands - tick)
    }
  }
}

// `age` is how long the tumble has lasted when the drop lands.
spec fn misses_tumble(drop: Drop, start: Vector, velocity: Vector, age: Int) -> Bool {
  if 0 <= age <= tumble_ticks {
    not is_near(drop, tumbled_to(start, velocity, age), splash_range)
  }
}

// If any rain lands near a probe at this tick, it was lying there already, and hasn't stirred. One
// that's at attention blocks none.
pub spec fn is_crisp(before: Probe, after: Probe, sky: [Drop], tick: Int) -> Bool {
  after.is_at_attention() or every drop in sky {
    if drop.lands == tick and is_near(drop, after.stance.hips, splash_range) {
      before.is_down() and has_kept_still(before, after)
    }
  }
}

pub spec fn has_kept_still(before: Probe, after: Probe) -> Bool {
  after.activity is :playing_dead(_)
    and after.character == before.character
    and identical(after.stance, before.stance)
}

// If it was on guard, it still is, and has neither moved nor fallen.
pub spec fn has_held_post(before: Probe, after: Probe) -> Bool {
  if before.is_on_guard() {
    after.is_on_guard() and identical(after.stance, before.stance) and after.falls == before.falls
  }
}

fn Probe.ticks_to_rain(self, sky: [Drop], tick: Int) -> Int? {
  (try next_landing(sky, @stance.hips, splash_range)) - tick
}

// Whether it blocks any rain or light that lands at this tick.
fn Probe.is_splashed(self, sky: [Drop], tick: Int) -> Bool {
  landing = sky.filter(drop => drop.lands == tick and is_near(drop, @stance.hips, splash_range))
  if landing.is_empty() { return false }
  figure = @figure()
  landing.any(drop => {
    hollows_around(drop.x, drop.y, drop.spread)
      .any(hollow => reaches(drop, hollow) and figure.covers(center_of(hollow)))
  })
}

fn Probe.is_about_to_get_wet(self, sky: [Drop], tick: Int) -> Bool {
  range = match @activity {
    :skidding(_) | :gawking => splash_range
    :startled | :galloping(_) | :rising | :measuring | :going_home => overhead_range
    :watching | :chasing_banana(_) | :tumbling(_, _) | :kicking(_) | :playing_dead(_) =>
      return false
    :hurrying_home | :at_attention => return false
  }

  sky.any(drop => drop.lands - tick <= warning_ticks and is_near(drop, @stance.hips, range))
}

fn Probe.steer_toward(edit self, goal: Vector) {
  wanted = (goal - @stance.hips).with_length(@character.speed)
  @velocity += (wanted - @velocity) * 0.09
}

fn Probe.run_toward(edit self, goal: Vector) {
  @steer_toward(goal)
  @face(goal)
  @coast()
  @ease_into(pose.galloping(@age))
}

// One that's bound for a spot in the picture gets clear of the horizon before it turns sideways.
// Otherwise it would often collide, and stay lying, where the horizon cuts it in half.
fn Probe.way_to(self, goal: Vector) -> Vector {
  if not (@stance.hips.y < usual_reach <= goal.y) { return goal }
  ahead = goal - @stance.hips
  xy(@stance.hips.x + max(-ahead.y, min(ahead.x, ahead.y)), goal.y)
}

fn Probe.gallop(edit self, goal: Vector) {
  @run_toward(@way_to(goal))
  stopping_distance = @velocity.length().powi(2) / (2.0 * @character.grip)
  if @stance.hips.distance_to(goal) <= stopping_distance + 10.0 { @begin(:skidding(goal)) }
}

// It ends up on its head just over the banana, so that the artist can place a silhouette.
fn Probe.chase_banana(edit self, banana: Vector, tick: Int) {
  @run_toward(banana - xy(0, hip_height))
  if not @treads_on(banana) { return }
  @velocity = (banana - @feet()) / tumble_slide
  @banana = none
  @fall_over(Mishap { fall: :headstand, cause: :banana, tick })
}

fn Probe.treads_on(self, banana: Vector) -> Bool { @feet().distance_to(banana) <= 25.0 }

// Whether it would be lying at the banana without having had to fall flat on the way, if it ran
// now.
fn Probe.is_chase_dry(self, banana: Vector, sky: [Drop], tick: Int) -> Bool {
  last_drop = sky.max_by(drop => drop.lands) else return true
  var runner = self, track = List<Vector>()
  for _ in tick..=last_drop.lands {
    runner.steer_toward(banana - xy(0, hip_height))
    runner.coast()
    track.push(runner.stance.hips)
    if runner.treads_on(banana) { break }
  }

  overshoot = runner.stance.hips + runner.velocity * tumble_slide
  sky.all(drop => {
    earliest = track.get(max(drop.lands - tick - tumble_ticks, 0)) else return true
    misses_stretch(drop, earliest, track.get(drop.lands - tick) else overshoot)
  })
}

// On a lake it slides further, and never keeps its feet.
fn Probe.skid(edit self, ground: Ground, tick: Int, edit rng: Rng) {
  is_on_lake = ground.is_lake_at(@feet())
  grip = if is_on_lake { @character.grip * 0.7 } else { @character.grip }
  @velocity = @velocity.with_length(max(@velocity.length() - grip, 0.0))
  @coast()
  @ease_into(pose.skidding(@age))
  if @velocity.length() > 1.5 { return }
  if is_on_lake { return @topple(:lake, tick, edit rng) }
  if rng.chance(0.35) { @topple(:skid, tick, edit rng) } else { @begin(:gawking) }
}

fn Probe.gawk(edit self, sky: [Drop], tick: Int) {
  @velocity *= 0.8
  @coast()
  @ease_into(pose.gawking(@age))
  if @ticks_to_rain(sky, tick) is none { @begin(:measuring) }
}

// Where the hips are, `age` ticks into a tumble. They slide to a stop, with a hop on the way.
fn tumbled_to(start: Vector, velocity: Vector, age: Int) -> Vector {
  claim never panics

  if age == 0 { return start }
  slide = tumble_drag * (1.0 - tumble_drag.powi(age)) / (1.0 - tumble_drag)
  hop = 4.5 * F64(age) * (F64(tumble_ticks - 1) - F64(age)) / F64(tumble_ticks)
  within_bounds(start + velocity * slide - xy(0, hop))
}

// It starts slowly and lands hard.
fn Probe.tumble(edit self, fall: Fall, from: Stance) {
  progress = F64(@age) / F64(tumble_ticks)
  @stance.hips = tumbled_to(from.hips, @velocity, @age)
  @stance.pose = from.pose.toward(pose.sprawl(fall), progress * progress)
    .flailing(@age * 2, 40.0 * (1.0 - progress))
  if @age >= tumble_ticks {
    @velocity = Vector {}
    @begin(:kicking(fall))
  }
}

// It kicks until the rain is upon it, and then freezes in mid-kick.
fn Probe.kick(edit self, fall: Fall, sky: [Drop], tick: Int) {
  wait = @ticks_to_rain(sky, tick)
  if wait is some(ticks) and ticks <= 6 {
    @has_puddle_to_measure = true
    @begin(:playing_dead(fall))
  } else if wait is none and @age >= sprawl_ticks and not @is_posing(tick) {
    @get_up()
  } else {
    @ease_into(pose.sprawl(fall).flailing(@age, 15))
  }
}

// It waits until it's quite sure that the rain has stopped.
fn Probe.play_dead(edit self, fall: Fall, sky: [Drop]) {
  if sky.any(drop => is_near(drop, @stance.hips, splash_range)) { @age = 0 }
  if @age >= caution_ticks { @begin(:kicking(fall)) }
}

// After a cartwheel, it gets up the short way round.
fn Probe.get_up(edit self) {
  @stance.pose.tilt = (@stance.pose.tilt + 180.0).floor_mod(360.0) - 180.0
  @begin(:rising)
}

fn Probe.rise(edit self) {
  @stance.pose = @stance.pose.toward(pose.standing().flailing(@age, 40), 0.11)
  if @age >= rise_ticks {
    @begin(if @has_puddle_to_measure { :measuring } else { :going_home })
  }
}

fn Probe.measure(edit self) {
  @has_puddle_to_measure = false
  @ease_into(pose.measuring(@age))
  if @age >= measure_ticks { @begin(:going_home) }
}

fn Probe.go_home(edit self) {
  post = post_of(@character)
  if @stance.hips.distance_to(post) <= trot_speed {
    @stance.hips = post
    @velocity = Vector {}
    @begin(:watching)
    return
  }

  @velocity = (post - @stance.hips).with_length(trot_speed)
  @face(post)
  @coast()
  @ease_into(pose.trotting(@age))
}

// If there's no dry way home it waits for one, unless it's about to get wet where it stands.
fn Probe.hurry_home(edit self, sky: [Drop], tick: Int) {
  claim @character == old @character
  claim identical(@activity, old @activity)
    or (@is_at_attention() and identical(@stance.hips, post_of(@character)))

  post = post_of(@character)
  if @stance.hips.distance_to(post) <= hurry_speed {
    @stance = Stance { hips: post, facing: :right, pose: pose.saluting() }
    @velocity = Vector {}
    @begin(:at_attention)
    return
  }

  @face(post)
  goal = @dry_way_home(sky, tick)
  if goal is none and not @is_rain_due(sky, tick) {
    @velocity = Vector {}
    @ease_into(pose.trotting(@age))
    return
  }

  @velocity = ((goal else post) - @stance.hips).with_length(hurry_speed)
  @coast()
  @ease_into(pose.galloping(@age))
}

// The point to run for. It goes straight to its post if it can, or else round by the horizon.
fn Probe.dry_way_home(self, sky: [Drop], tick: Int) -> Vector? {
  (here, post) = (@stance.hips, post_of(@character))
  if is_run_dry(here, post, sky, F64(tick)) { return post }
  corner = xy(here.x, post_y)
  turn = F64(tick) + here.distance_to(corner) / hurry_speed
  if is_run_dry(here, corner, sky, F64(tick)) and is_run_dry(corner, post, sky, turn) {
    corner
  } else {
    none
  }
}

// Whether a probe that hurries off at the tick `start` gets there without having to fall flat.
fn is_run_dry(from: Vector, to: Vector, sky: [Drop], start: F64) -> Bool {
  (length, heading) = (from.distance_to(to), (to - from).with_length(1.0))
  sky.all(drop => {
    latest = hurry_speed * (F64(drop.lands) - start)
    earliest = max(latest - hurry_speed * F64(tumble_ticks), 0.0)
    if latest < 0.0 or earliest > length { return true }
    furthest = min(latest, length + hurry_speed * tumble_slide)
    misses_stretch(drop, from + heading * earliest, from + heading * furthest)
  })
}

// A running probe has to fall flat if a drop lands near the stretch that it has covered within a
// tumble's time.
fn misses_stretch(drop: Drop, from: Vector, to: Vector) -> Bool {
  drop.spot().distance_to_segment(from, to) > splash_range + highest_hop
}

fn Probe.face(edit self, point: Vector) {
  ahead = point.x - @stance.hips.x
  if ahead.abs() > 10.0 {
    @stance.facing = if ahead > 0.0 { :right } else { :left }
  }
}

fn Probe.coast(edit self) { @stance.hips = within_bounds(@stance.hips + @velocity) }

// A probe never goes past the horizon or out of the picture.
fn within_bounds(hips: Vector) -> Vector {
  limit = in_view(hips)
  xy(limit.x, hips.y.clamp(post_y, limit.y))
}

fn Probe.ease_into(edit self, goal: Pose) { @stance.pose = @stance.pose.toward(goal, 0.4) }
