// The world, and the steps that led to it. A step is a stroke, a banana, a whistle or a Dry out.
import ./film { Shot, Take, runs_between }
import ./ground { only_light_dries }
import ./world { Deed, World }

// A step that Undo has taken back, and the world that it had led to.
type Undone { step: Take, after: World }

pub type History { pub readonly world: World, takes: List<Take> = [], undone: List<Undone> = [] }

pub fn History.new(take world: World) -> History { History { world } }

pub fn History.can_undo(self) -> Bool { not @takes.is_empty() }

pub fn History.can_redo(self) -> Bool { not @undone.is_empty() }

// Whether each of the first `count` steps began from the same world in both.
spec fn have_same_starts(a: [Take], b: [Take], count: Int) -> Bool {
  count <= a.size
    and count <= b.size
    and every i in 0..count { identical(a[i].before(), b[i].before()) }
}

// Starts a step that Undo can take back.
pub fn History.begin(edit self) {
  claim @takes.size == old @takes.size + 1 and have_same_starts(@takes, old @takes, old @takes.size)
  claim identical(@takes[@takes.size - 1].before(), old @world) and identical(@world, old @world)
  claim not @can_redo()

  @takes.push(Take(@world))
  @undone.clear()
}

// Does something as part of the latest step.
pub fn History.act(edit self, take deed: Deed) {
  require @can_undo()
  claim @takes.size == old @takes.size and have_same_starts(@takes, old @takes, @takes.size)
  claim if old deed is :release(drops) { @world.sky == old @world.sky + drops }

  @world.apply(deed)
  @takes[@takes.size - 1].record_deed(@world.tick, deed)
}

// Waiting adds to the latest step's film, and changes nothing else that Undo and Redo rely on.
spec fn has_only_waited(before: History, after: History) -> Bool {
  after.takes.size == before.takes.size
    and have_same_starts(after.takes, before.takes, after.takes.size)
    and (every i in 0..after.takes.size - 1 { identical(after.takes[i], before.takes[i]) })
    and identical(after.undone, before.undone)
}

fn History.pass_tick(edit self) {
  hanging = @world.sky.size
  @world.step()
  if @can_undo() {
    @takes[@takes.size - 1].record_tick(@world, hanging - @world.sky.size)
  }
}

// The clock stops while the world is at rest, so a long pause adds nothing to a film.
pub fn History.step(edit self) {
  claim has_only_waited(old self, self)

  // It never stops with rain in the air.
  claim if not old @world.sky.is_empty() { @world.tick == old @world.tick + 1 }

  if not @world.is_at_rest() { @pass_tick() }
}

// Skips ahead to when the last drop of rain or light has landed.
pub fn History.finish_rain(edit self) {
  claim @world.sky.is_empty()
  claim only_light_dries(old @world.ground, @world.ground, old @world.sky)
  claim has_only_waited(old self, self)

  while not @world.sky.is_empty() {
    invariant every drop in @world.sky { (old @world.sky).has(drop) }
    invariant only_light_dries(old @world.ground, @world.ground, old @world.sky)

    @pass_tick()
  }
}

// Takes in the change that was made elsewhere, from `before` to `after`. A change to the puddles
// ends Undo and Redo, which would erase it. Returns whether it has ended them.
pub fn History.take_in(edit self, before: World, after: World) -> Bool {
  claim result == (before.ground != after.ground)

  // Nothing else costs the artist a step, or a puddle.
  claim if before.ground == after.ground {
    identical(@takes, old @takes)
      and identical(@undone, old @undone)
      and @world.ground == old @world.ground
  } else {
    not @can_undo() and not @can_redo()
  }

  @world.take_in(before, after)
  if before.ground == after.ground { return false }
  @takes.clear()
  @undone.clear()
  true
}

// Puts every puddle, drop and probe back as it was when the latest step began.
pub fn History.undo(edit self) {
  require @can_undo()
  claim identical(@world, (old @takes)[old @takes.size - 1].before())
  claim identical(@takes[..], (old @takes)[..old @takes.size - 1])

  // It keeps all that it took for Redo, on top of what earlier Undos took.
  claim @undone.size == old @undone.size + 1
    and identical(@undone[..old @undone.size], (old @undone)[..])
  claim identical(@undone[old @undone.size].after, old @world)
  claim identical(@undone[old @undone.size].step, (old @takes)[@takes.size])

  step = @takes.remove(@takes.size - 1)
  after = replace(edit @world, step.before())
  @undone.push(Undone { step, after })
}

// Puts back what the latest Undo took, however much time has passed since.
pub fn History.redo(edit self) {
  require @can_redo()
  spec latest = (old @undone)[old @undone.size - 1]
  claim identical(@world, latest.after) and identical(@takes[..], old @takes + [latest.step])
  claim identical(@undone[..], (old @undone)[..old @undone.size - 1])

  Undone { step, after } = @undone.remove(@undone.size - 1)
  @takes.push(step)
  @world = after
}

// This is here for its claim, which is that Redo puts back all that Undo took.
fn undone_and_redone(take history: History) -> History {
  require history.can_undo()
  claim identical(result, old history)

  history.undo()
  history.redo()
  history
}

// The film of the latest step, from its start until now.
pub fn History.film(self) -> List<Shot> {
  claim if @can_undo() {
    runs_between(result, @takes[@takes.size - 1].before(), @world)
  }

  step = @takes.last() else return []
  step.film(@world)
}
