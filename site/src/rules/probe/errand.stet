// A probe's errand when it's left to itself. It gallops to the rain, skids and gawks, and after its
// fall it measures the puddle and trots home.
part of probe

const measure_ticks = 75
const trot_speed = 3.2

pub fn Probe.is_free(self) -> Bool { @activity is :watching | :going_home }

pub fn Probe.is_ready_to_run(self) -> Bool {
  @activity == :startled and @age >= @character.reaction
}

// Whether it's back at its post, and has had time to straighten up.
pub fn Probe.is_at_ease(self) -> Bool { @activity == :watching and @age >= rise_ticks }

// The spot that it has, or is making for.
pub fn Probe.claimed_spot(self) -> Vector? {
  match @activity {
    :galloping(goal) | :skidding(goal) => goal
    :chasing_banana => @banana
    :watching | :startled | :going_home | :hurrying_home | :at_attention => none
    else => @stance.hips
  }
}

fn Probe.jump_with_fright(edit self) {
  @velocity = Vector {}
  @ease_into(pose.startled().flailing(@age, 10))
}

// There's no goal if what startled it has gone already.
pub fn Probe.set_off(edit self, goal: Vector?) {
  @begin(if goal is some(spot) { :galloping(spot) } else { :going_home })
}

fn Probe.gallop(edit self, goal: Vector) {
  @run_toward(@way_to(goal))
  stopping_distance = @velocity.length().powi(2) / (2.0 * @character.grip)
  if @stance.hips.distance_to(goal) <= stopping_distance + 10.0 { @begin(:skidding(goal)) }
}

// One that's bound for a spot in the picture gets clear of the horizon before it turns sideways.
// Otherwise it would often collide, and stay lying, where the horizon cuts it in half.
fn Probe.way_to(self, goal: Vector) -> Vector {
  if not (@stance.hips.y < usual_reach <= goal.y) { return goal }
  ahead = goal - @stance.hips
  xy(@stance.hips.x + max(-ahead.y, min(ahead.x, ahead.y)), goal.y)
}

// On a lake it slides further, and never keeps its feet.
fn Probe.skid(edit self, ground: Ground, tick: Int, edit rng: Rng) {
  is_on_lake = ground.is_lake_at(@feet())
  grip = if is_on_lake { @character.grip * 0.7 } else { @character.grip }
  @velocity = @velocity.with_length(max(@velocity.length() - grip, 0.0))
  @coast()
  @ease_into(pose.skidding(@age))
  if @velocity.length() > 1.5 { return }
  if is_on_lake { return @topple(:lake, tick, edit rng) }
  if rng.chance(0.35) { @topple(:skid, tick, edit rng) } else { @begin(:gawking) }
}

fn Probe.gawk(edit self, sky: [Drop], tick: Int) {
  @velocity *= 0.8
  @coast()
  @ease_into(pose.gawking(@age))
  if @ticks_to_rain(sky, tick) is none { @begin(:measuring) }
}

fn Probe.measure(edit self) {
  @has_puddle_to_measure = false
  @ease_into(pose.measuring(@age))
  if @age >= measure_ticks { @begin(:going_home) }
}

fn Probe.go_home(edit self) {
  post = post_of(@character)
  if @stance.hips.distance_to(post) <= trot_speed {
    @stance.hips = post
    @velocity = Vector {}
    @begin(:watching)
    return
  }

  @velocity = (post - @stance.hips).with_length(trot_speed)
  @face(post)
  @coast()
  @ease_into(pose.trotting(@age))
}
