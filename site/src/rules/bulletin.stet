// What Mission Control has to say about the latest events.
import ./pose { Fall }
import ./probe { Cause }
import ./world { World }

// The agency's own name for each fall.
pub table maneuver(fall: Fall) -> Str {
  :faceplant => "a close inspection of the surface"
  :backflop  => "a survey of the upper atmosphere"
  :starfish  => "a full deployment of all limbs"
  :splits    => "a study of two sites at once"
  :cartwheel => "a panoramic scan"
  :sit       => "a second landing"
  :headstand => "an inverted calibration"
}

fn excuse(cause: Cause) -> Text {
  match cause {
    :skid => "after a successful test of the brakes"
    :lake => "after detecting a lake by foot"
    :looking_up => "in good time for the rain"
    :banana => "after discovering organic matter"
    :collision(other) => "after docking with {other.title}"
  }
}

pub fn bulletin(world: World) -> Text {
  probes = world.crew.probes
  latest = probes.filter(probe => probe.is_down()).max_by(probe => probe.last_mishap?.tick else 0)
  if latest is some(probe) and probe.last_mishap is some(mishap) {
    return "{probe.character.title} has begun {maneuver(mishap.fall)}, {excuse(mishap.cause)}."
  }

  if not world.bananas().is_empty() {
    return "Organic matter sighted. A specialist is approaching with care."
  }

  if world.crew.is_called {
    return if world.crew.is_settled() {
      "Perfect discipline on the horizon, which is entirely thanks to our training."
    } else {
      "The landing party is falling in, and not over. We taught them that."
    }
  }

  if world.sky.any(drop => drop.is_glint()) {
    return "Liquid sunshine sighted! Our experts are confident that it's the wettest kind."
  }

  if not world.sky.is_empty() {
    return "Liquid sighted! The landing party is advancing in good order."
  }

  if probes.first_where(probe => probe.activity == :measuring) is some(probe) {
    return "{probe.character.title} is taking a reading. Early results suggest that rain is wet."
  }

  if not world.is_at_rest() {
    return "The landing party is returning to base with its dignity intact."
  }

  if world.ground.is_dry() {
    return "No liquid found so far. Drag across the ground to make it rain."
  }

  "Everything went according to plan. Drag across the ground for more rain, or undo the evidence."
}
