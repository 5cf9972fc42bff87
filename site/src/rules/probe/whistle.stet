// What a probe does when it's called, and when it's dismissed.
part of probe

// At this speed it's home from anywhere before a stroke that's drawn after the whistle can land.
const hurry_speed = 8.0

// It's then wholly above the horizon, so rain and light are nothing to it.
pub fn Probe.is_at_attention(self) -> Bool { @activity == :at_attention }

// Whether it's at attention, with no banana to go after.
pub fn Probe.is_on_guard(self) -> Bool { @is_at_attention() and @banana is none }

// A banana outranks the whistle, from the chase until the probe gets up by itself. But the chase
// waits until the way is dry, and meanwhile the probe goes home like the rest.
fn Probe.obey_whistle(edit self, sky: [Drop], tick: Int) {
  match @activity {
    :tumbling(_, _) => {}
    :kicking(_) | :playing_dead(_) => {
      if not @last_fell_on_banana() and @is_safe_to_stand(sky, tick) { @get_up() }
    }
    :rising => @has_puddle_to_measure = false
    :chasing_banana => if not @is_chase_dry(sky, tick) and @can_keep_dry(sky, tick) {
      @begin(:hurrying_home)
    }
    else => if @is_chase_dry(sky, tick) {
      @begin(:chasing_banana)
    } else if @activity is not :hurrying_home | :at_attention {
      @begin(:hurrying_home)
    }
  }
}

// If there's no dry way home it waits for one, unless it's about to get wet where it stands.
fn Probe.hurry_home(edit self, sky: [Drop], tick: Int) {
  claim @character == old @character
  claim identical(@activity, old @activity)
    or (@is_at_attention() and identical(@stance.hips, post_of(@character)))

  post = post_of(@character)
  if @stance.hips.distance_to(post) <= hurry_speed {
    @stance = Stance { hips: post, facing: :right, pose: pose.saluting() }
    @velocity = Vector {}
    @begin(:at_attention)
    return
  }

  @face(post)
  goal = @dry_way_home(sky, tick)
  if goal is none and @is_safe_to_stand(sky, tick) {
    @velocity = Vector {}
    @ease_into(pose.trotting(@age))
    return
  }

  @velocity = ((goal else post) - @stance.hips).with_length(hurry_speed)
  @coast()
  @ease_into(pose.galloping(@age))
}

fn Probe.stand_easy(edit self) {
  match @activity {
    :hurrying_home => @begin(:going_home)
    :at_attention => @begin(:watching)
    else => {}
  }
}
