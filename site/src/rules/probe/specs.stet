// What the claims say of a probe. These are kept apart from the code that they check, however alike
// they look, so that one slip can't change both.
part of probe

// Silhouettes are crisp because a fallen probe plays dead from the first drop that lands near it,
// for as long as another hangs there. The whistle only excuses it from a stroke that has yet to
// begin landing, and not even from that if it was tripped.
pub spec fn must_keep_still(probe: Probe, sky: [Drop], tick: Int, is_called: Bool) -> Bool {
  probe.is_down() and any drop in sky {
    is_excused =
      is_called and not probe.last_fell_on_banana() and drop.stroke_lands() - tick > getaway_ticks
    is_near(drop, probe.stance.hips, splash_range)
      and (drop.lands <= tick or (probe.activity is :playing_dead(_) and not is_excused))
  }
}

pub spec fn has_kept_still(before: Probe, after: Probe) -> Bool {
  after.activity is :playing_dead(_)
    and after.character == before.character
    and identical(after.stance, before.stance)
}

// No drop would land near it before it's down, if it fell over now or went on falling. One that's
// at attention has no need to fall.
pub spec fn has_time_to_fall(probe: Probe, sky: [Drop], tick: Int) -> Bool {
  match probe.activity {
    :kicking(_) | :playing_dead(_) | :at_attention => true
    :tumbling(_, from) => 0 <= probe.age < tumble_ticks and every drop in sky {
      misses_tumble(drop, from.hips, probe.velocity, probe.age + drop.lands - tick)
    }
    else => every drop in sky {
      misses_tumble(drop, probe.stance.hips, probe.velocity, drop.lands - tick)
    }
  }
}

// `age` is how long the tumble has lasted when the drop lands.
spec fn misses_tumble(drop: Drop, start: Vector, velocity: Vector, age: Int) -> Bool {
  if 0 <= age <= tumble_ticks {
    not is_near(drop, tumbled_to(start, velocity, age), splash_range)
  }
}

// If any rain lands near a probe at this tick, it was lying there already, and hasn't stirred. One
// that's at attention blocks none.
pub spec fn is_crisp(before: Probe, after: Probe, sky: [Drop], tick: Int) -> Bool {
  after.is_at_attention() or every drop in sky {
    if drop.lands == tick and is_near(drop, after.stance.hips, splash_range) {
      before.is_down() and has_kept_still(before, after)
    }
  }
}

// A tripped probe stays down for twelve seconds after it has landed, unless a drop lands on it.
spec fn must_wait_for_print(probe: Probe, sky: [Drop], tick: Int) -> Bool {
  mishap = probe.last_mishap else return false
  is_hit = any drop in sky {
    drop.lands == tick and any hollow in 0..hollow_count {
      reaches(drop, hollow) and probe.figure().covers(center_of(hollow))
    }
  }

  probe.is_down()
    and mishap.cause == :banana
    and probe.awaits_print
    and tick < mishap.tick + tumble_ticks + 12 * ticks_per_second
    and not is_hit
}

// If it was on guard, it still is, and has neither moved nor fallen.
pub spec fn has_held_post(before: Probe, after: Probe) -> Bool {
  if before.is_on_guard() {
    after.is_on_guard() and identical(after.stance, before.stance) and after.falls == before.falls
  }
}
