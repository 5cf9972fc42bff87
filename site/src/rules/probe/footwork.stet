// The small moves that the activities are made of.
part of probe

fn Probe.run_toward(edit self, goal: Vector) {
  @steer_toward(goal)
  @face(goal)
  @coast()
  @ease_into(pose.galloping(@age))
}

fn Probe.steer_toward(edit self, goal: Vector) {
  wanted = (goal - @stance.hips).with_length(@character.speed)
  @velocity += (wanted - @velocity) * 0.09
}

fn Probe.face(edit self, point: Vector) {
  ahead = point.x - @stance.hips.x
  if ahead.abs() > 10.0 {
    @stance.facing = if ahead > 0.0 { :right } else { :left }
  }
}

fn Probe.coast(edit self) { @stance.hips = within_bounds(@stance.hips + @velocity) }

// A probe never goes past the horizon or out of the picture.
fn within_bounds(hips: Vector) -> Vector {
  limit = in_view(hips)
  xy(limit.x, hips.y.clamp(post_y, limit.y))
}

fn Probe.ease_into(edit self, goal: Pose) { @stance.pose = @stance.pose.toward(goal, 0.4) }
