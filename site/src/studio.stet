// The picture and its history, the stroke that's being drawn, and any film that's playing.
import ./rules/crew { Crew }
import ./rules/drop { Drop }
import ./rules/ground { Ground }
import ./rules/history { History }
import ./rules/reel { Reel }
import ./rules/stroke { Stroke }
import ./rules/vector { Vector }
import ./rules/world { Deed, World }

pub var timeline = History(World(Ground(), Crew(new_seed())))

// The stroke that's being drawn.
pub var stroke: Stroke? = none

// While this plays, the world waits.
pub var replay = Reel.empty()

pub live is_blank = @timeline.world.is_blank()

pub fn new_seed() -> Int { Random.below(1_000_000_000) }

pub fn start_from(take world: World) { @timeline = History(world) }

fn begin_step() {
  lift()
  @replay = Reel.empty()
  @timeline.begin()
}

// Does something that's a whole step by itself, such as blowing the whistle.
pub fn act(take deed: Deed) {
  begin_step()
  @timeline.act(deed)
}

pub fn begin_stroke(take stroke: Stroke) {
  begin_step()
  @stroke = stroke
}

// Whether the artist is in the middle of a stroke.
pub fn is_drawing() -> Bool { @stroke is some(stroke) and stroke.is_by_hand() }

pub fn move_stroke(spot: Vector) {
  if edit @stroke is some(stroke) { release(stroke.move_to(spot, @timeline.world.tick)) }
}

fn release(take drops: List<Drop>) {
  if not drops.is_empty() { @timeline.act(:release(drops)) }
}

pub fn lift() { @stroke = none }

pub fn undo() {
  if not @timeline.can_undo() { return }
  lift()
  @replay = Reel(@timeline.film(), :backward)
  @timeline.undo()
}

pub fn redo() {
  if not @timeline.can_redo() { return }
  @timeline.redo()
  @replay = Reel(@timeline.film(), :forward)
}

pub fn pass_tick() {
  if @replay.is_playing() { return @replay.advance() }
  if edit @stroke is some(stroke) {
    if stroke.pass_tick(@timeline.world.tick) is some(drops) { release(drops) } else { lift() }
  }

  @timeline.step()
}

// Ends any stroke or film, and brings down all the rain and light at once.
pub fn finish_everything() {
  lift()
  @replay = Reel.empty()
  @timeline.finish_rain()
}

// Takes in the change that another tab has made, from `before` to `after`.
pub fn take_in(before: World, after: World) {
  has_ended_history = @timeline.take_in(before, after)
  if not has_ended_history { return }

  // A stroke that's being drawn has lost its step. Only the artist's own goes on, in a new one.
  if is_drawing() { @timeline.begin() } else { lift() }
}
