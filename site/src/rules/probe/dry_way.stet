// How a probe that's been called looks ahead, so as to keep out of the rain.
//
// A way is dry if no drop lands near the stretch that the probe is on at the time. There are two
// ways to find that stretch, since a probe has two ways to run. It hurries home in straight lines
// at one speed, so `is_straight_run_dry` can calculate where it will be. It chases a banana on a
// curve, gathering speed, so `is_chase_dry` has to rehearse the run a tick at a time.
part of probe

// With rain due this soon, one that got up would only be knocked flat again.
const getaway_ticks = rise_ticks + warning_ticks

// Whether it could get up, or stay standing, with time to leave before any rain lands near it. All
// of a stroke that's printing it counts, since only part of its silhouette would come out if it
// left in the middle.
fn Probe.is_safe_to_stand(self, sky: [Drop], tick: Int) -> Bool {
  not sky.any(drop => {
    is_printing = @activity is :playing_dead(_) and drop.stroke_lands() - tick <= getaway_ticks
    (is_printing or drop.lands - tick <= getaway_ticks)
      and is_near(drop, @stance.hips, splash_range)
  })
}

// Whether it can wait where it is, or has a dry way home.
fn Probe.can_keep_dry(self, sky: [Drop], tick: Int) -> Bool {
  @is_safe_to_stand(sky, tick) or @dry_way_home(sky, tick) is not none
}

// The point to run for. It goes straight to its post if it can, or else round by the horizon.
fn Probe.dry_way_home(self, sky: [Drop], tick: Int) -> Vector? {
  (here, post) = (@stance.hips, post_of(@character))
  if is_straight_run_dry(here, post, sky, F64(tick)) { return post }
  corner = xy(here.x, post_y)
  turn = F64(tick) + here.distance_to(corner) / hurry_speed
  if is_straight_run_dry(here, corner, sky, F64(tick))
      and is_straight_run_dry(corner, post, sky, turn) {
    corner
  } else {
    none
  }
}

// Whether a probe that hurries off at the tick `start` gets there without having to fall flat.
fn is_straight_run_dry(from: Vector, to: Vector, sky: [Drop], start: F64) -> Bool {
  (length, heading) = (from.distance_to(to), (to - from).with_length(1.0))
  sky.all(drop => {
    latest = hurry_speed * (F64(drop.lands) - start)
    earliest = max(latest - hurry_speed * F64(tumble_ticks), 0.0)
    if latest < 0.0 or earliest > length { return true }
    furthest = min(latest, length + hurry_speed * tumble_slide)
    misses_stretch(drop, from + heading * earliest, from + heading * furthest)
  })
}

// Whether it has a banana, and could run for it now without having to fall flat on the way.
fn Probe.is_chase_dry(self, sky: [Drop], tick: Int) -> Bool {
  banana = @banana else return false
  last_drop = sky.max_by(drop => drop.lands) else return true
  var runner = self, track = List<Vector>()
  for _ in tick..=last_drop.lands {
    runner.steer_toward(banana - xy(0, hip_height))
    runner.coast()
    track.push(runner.stance.hips)
    if runner.treads_on(banana) { break }
  }

  overshoot = runner.stance.hips + runner.velocity * tumble_slide
  sky.all(drop => {
    earliest = track.get(max(drop.lands - tick - tumble_ticks, 0)) else return true
    misses_stretch(drop, earliest, track.get(drop.lands - tick) else overshoot)
  })
}

// A running probe has to fall flat if a drop lands near the stretch that it has covered within a
// tumble's time.
fn misses_stretch(drop: Drop, from: Vector, to: Vector) -> Bool {
  drop.spot().distance_to_segment(from, to) > splash_range + highest_hop
}
