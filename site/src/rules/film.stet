// The record of one step, from which its film is made. Frames aren't stored, since the world has no
// luck but its own, and so the same deeds bring about the same accident again.
import ./drop { ticks_per_second }
import ./world { Deed, World }

// A long stroke's film keeps this much of its beginning, by when even drizzle has landed.
const lead_in_ticks = 8 * ticks_per_second

// A shot ends once it would take this much effort to work out again. Each keeps a whole world, so
// this is enough for an ordinary stroke to need just one.
const shot_effort = 80_000

// Roughly how many microseconds a tick takes in a browser, by its numbers of drops.
fn effort_of_tick(hanging: Int, landed: Int) -> Int { 20 + hanging / 20 + 40 * landed }

// An unbroken stretch of film, from `start` until the tick `end`. Each deed has the tick at which
// it was done.
pub type Shot {
  pub readonly start: World,
  pub readonly end: Int,
  deeds: List<(Int, Deed)> = [],
  effort: Int = 0,
}
  claim @start.tick <= @end

fn Shot.new(start: World) -> Shot { Shot { start, end: start.tick } }

pub fn Shot.ticks(self) -> Int { @end - @start.tick }

// Works out its frames, which are `stride` ticks apart.
pub fn Shot.stills(self, stride: Int) -> List<World> {
  claim result.size > 0 and identical(result[0], @start)
  claim every index in 1..result.size { result[index - 1].tick <= result[index].tick < @end }

  var world = @start, frames: List<World> = [@start], done = 0
  while world.tick < @end {
    while @deeds.get(done) is some((tick, deed)) and tick == world.tick {
      // allow(slow-guard): It looks once at each drop that the deed is about to copy anyway.
      world.apply(deed)
      done += 1
    }

    // The walk home under a clear sky is the dull part, so it goes by twice as fast.
    if world.tick % (if world.sky.is_empty() { stride * 2 } else { stride }) == 0 {
      frames.push(world)
    }

    world.step()
  }

  frames
}

spec fn are_in_order(shots: [Shot]) -> Bool {
  every later in 0..shots.size {
    every earlier in 0..later { shots[earlier].end <= shots[later].start.tick }
  }
}

// Whether a film is in order of time, and has these for its first and last frames.
pub spec fn runs_between(film: [Shot], first: World, last: World) -> Bool {
  film.size > 0
    and are_in_order(film)
    and identical(film[0].start, first)
    and identical(film[film.size - 1].start, last)
    and film[film.size - 1].end == last.tick
}

// The record of one step that can be undone, such as a stroke.
pub type Take { shots: List<Shot> }
  claim @shots.size > 0 and are_in_order(@shots)

pub fn Take.new(before: World) -> Take { Take { shots: [Shot(before)] } }

// The world as it was when the step began.
pub fn Take.before(self) -> read World { @shots[0].start }

// A stroke that goes on and on loses the shots in its middle. What's left has the first fall, and
// all that follows the last deed.
pub fn Take.record_deed(edit self, tick: Int, take deed: Deed) {
  claim identical(@before(), old @before())

  // Nothing is cut from a stroke that's drawn within three seconds.
  claim if old @shots[@shots.size - 1].end - @before().tick <= 3 * ticks_per_second {
    @shots.size == old @shots.size
  }

  lead_in_end = @before().tick + lead_in_ticks
  while @shots.size > 2 and @shots[@shots.size - 2].start.tick > lead_in_end {
    _ = @shots.remove(@shots.size - 2)
  }

  @shots[@shots.size - 1].deeds.push((tick, deed))
}

// Records the tick that led to `world`, in which `landed` drops came down.
pub fn Take.record_tick(edit self, world: World, landed: Int) {
  claim identical(@before(), old @before()) and @shots.size >= old @shots.size

  edit shot = @shots[@shots.size - 1]

  // Once a later step is undone, the world may go through ticks that are on film already.
  if world.tick <= shot.end { return }
  shot.end = world.tick
  shot.effort += effort_of_tick(world.sky.size, landed)
  if shot.effort >= shot_effort { @shots.push(Shot(world)) }
}

// The shots from the step's start until `now`.
pub fn Take.film(self, now: World) -> List<Shot> {
  require @before().tick <= now.tick
  claim runs_between(result, @before(), now)

  var film = @shots.filter(shot => shot.start.tick <= now.tick)
  for edit shot in film { shot.end = min(shot.end, now.tick) }
  film.push(Shot(now))
  film
}
