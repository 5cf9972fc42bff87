// The world, and the strokes that led to it.
import ./world { Deed, World }

// A film has at most about this many frames, so a longer accident plays faster.
const film_frames = 200

// One stroke, or any other step that can be undone. Each deed has the tick at which it was done.
type Take { before: World, deeds: List<(Int, Deed)> = [] }

type Undone { stroke: Take, after: World }

pub type History { pub readonly world: World, takes: List<Take> = [], undone: List<Undone> = [] }

pub fn History.new(take world: World) -> History { History { world } }

pub fn History.can_undo(self) -> Bool { not @takes.is_empty() }

pub fn History.can_redo(self) -> Bool { not @undone.is_empty() }

// Whether each of the first `count` strokes began from the same world in both.
spec fn have_same_starts(a: [Take], b: [Take], count: Int) -> Bool {
  count <= a.size
    and count <= b.size
    and every i in 0..count { identical(a[i].before, b[i].before) }
}

// Starts a step that Undo can take back.
pub fn History.begin(edit self) {
  claim @takes.size == old @takes.size + 1 and have_same_starts(@takes, old @takes, old @takes.size)
  claim identical(@takes[@takes.size - 1].before, old @world) and identical(@world, old @world)
  claim not @can_redo()

  @takes.push(Take { before: @world })
  @undone.clear()
}

// Does something as part of the latest step.
pub fn History.act(edit self, take deed: Deed) {
  require @can_undo()
  claim @takes.size == old @takes.size and have_same_starts(@takes, old @takes, @takes.size)
  claim if old deed is :rain(drops) { @world.sky == old @world.sky + drops }

  @world.apply(deed)
  @takes[@takes.size - 1].deeds.push((@world.tick, deed))
}

// The clock stops while the world is at rest, so a long pause adds nothing to a film.
pub fn History.step(edit self) {
  claim identical(@takes, old @takes) and identical(@undone, old @undone)

  // It never stops with rain in the air.
  claim if not old @world.sky.is_empty() { @world.tick == old @world.tick + 1 }

  if not @world.is_at_rest() { @world.step() }
}

// Skips ahead to when the last drop has landed.
pub fn History.finish_rain(edit self) {
  claim @world.sky.is_empty()
  claim every hollow, level in old @world.ground.levels { @world.ground.levels[hollow] >= level }
  claim identical(@takes, old @takes) and identical(@undone, old @undone)

  while not @world.sky.is_empty() { @world.step() }
}

// Puts every puddle, drop and probe back as it was when the latest step began.
pub fn History.undo(edit self) {
  require @can_undo()
  claim identical(@world, (old @takes)[old @takes.size - 1].before)
  claim identical(@takes[..], (old @takes)[..old @takes.size - 1])

  // It keeps all that it took for Redo, on top of what earlier Undos took.
  claim @undone.size == old @undone.size + 1
    and identical(@undone[..old @undone.size], (old @undone)[..])
  claim identical(@undone[old @undone.size].after, old @world)
  claim identical(@undone[old @undone.size].stroke, (old @takes)[@takes.size])

  stroke = @takes.remove(@takes.size - 1)
  after = replace(edit @world, stroke.before)
  @undone.push(Undone { stroke, after })
}

// Puts back what the latest Undo took, however much time has passed since.
pub fn History.redo(edit self) {
  require @can_redo()
  spec latest = (old @undone)[old @undone.size - 1]
  claim identical(@world, latest.after) and identical(@takes[..], old @takes + [latest.stroke])
  claim identical(@undone[..], (old @undone)[..old @undone.size - 1])

  Undone { stroke, after } = @undone.remove(@undone.size - 1)
  @takes.push(stroke)
  @world = after
}

// This is here for its claim, which is that Redo puts back all that Undo took.
fn undone_and_redone(take history: History) -> History {
  require history.can_undo()
  claim identical(result, old history)

  history.undo()
  history.redo()
  history
}

// Stills of the latest step, from its start until now. They aren't stored, since the world has no
// luck but its own, and so the same deeds bring about the same accident again.
pub fn History.film(self) -> List<World> {
  claim if @can_undo() {
    result.size > 0 and identical(result[0], @takes[@takes.size - 1].before)
  }

  claim every index in 1..result.size { result[index - 1].tick <= result[index].tick }

  stroke = @takes.last() else return []
  stride = max((@world.tick - stroke.before.tick).ceil_div(film_frames), 2)
  var world = stroke.before, frames: List<World> = [stroke.before], done = 0
  loop {
    while stroke.deeds.get(done) is some((tick, deed)) and tick == world.tick {
      // allow(slow-guard): It looks once at each drop that the deed is about to copy anyway.
      world.apply(deed)
      done += 1
    }

    if world.tick >= @world.tick { break }

    // The walk home under a clear sky is the dull part, so it goes by twice as fast.
    if world.tick % (if world.sky.is_empty() { stride * 2 } else { stride }) == 0 {
      frames.push(world)
    }

    world.step()
  }

  frames.push(world)
  frames
}
