// The tool that the artist has chosen, where it's aimed, and what pressing it does.
import ./rules/cloud { Brush, Cloud, Radius, Rain, largest_radius, smallest_radius }
import ./rules/ground
import ./rules/sunbeam { Sunbeam, Tone }
import ./rules/vector { Vector, xy }
import ./studio { new_seed }

pub type Tool = cloud(Rain) | banana | sunbeam

pub var tool = Tool.cloud(:shower)
pub var radius: Radius = 100
pub var tone = Tone.dry

// The point of the ground that the brush is over, if it's showing.
pub var aim: Vector? = none

pub fn choose(chosen: Tool) { @tool = chosen }

// Only the sunbeam has a tone, so choosing one takes it up.
pub fn choose_tone(chosen: Tone) {
  @tone = chosen
  @tool = :sunbeam
}

pub fn resize(wanted: Int) { @radius = wanted.clamp(smallest_radius, largest_radius) }

pub fn aim_at(point: Vector) {
  spot = xy(point.x.clamp(0.0, F64(ground.width)), point.y.clamp(0.0, F64(ground.height)))
  @aim = spot
  studio.move_stroke(spot)
}

// A stroke from the keyboard needs its aim even if the mouse wanders off.
pub fn stop_aiming() {
  if not studio.is_drawing() { @aim = none }
}

// Starts to rain or shine, or drops a banana.
pub fn press(point: Vector) {
  tick = studio.timeline.world.tick
  match @tool {
    :cloud(rain) =>
      studio.begin_stroke(:cloud(Cloud(Brush { rain, radius: @radius }, tick, new_seed())))
    :sunbeam => studio.begin_stroke(:sunbeam(Sunbeam(@tone, @radius, tick, new_seed())))
    :banana => studio.act(:banana(point))
  }

  aim_at(point)
}
