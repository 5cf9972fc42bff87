import ./film { Take }
import ./scenes { dry_world, frames_of }

fn ticks_shown(direction: Direction) -> List<Int> {
  var world = dry_world(1)
  world.step()
  var step = Take(world)
  for _ in 0..9 {
    world.step()
    step.record_tick(world, 0)
  }

  frames_of(step.film(world), direction).map(still => still.tick)
}

expect ticks_shown(:backward) == [10, 8, 4, 1]
expect ticks_shown(:forward) == [1, 4, 8, 10]
