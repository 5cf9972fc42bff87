// The page's state: the picture, the brush, and whatever the artist is in the middle of.
import browser
import storage
import ./rules/cloud { Brush, Cloud, Radius, Rain, largest_radius, smallest_radius }
import ./rules/crew { Crew }
import ./rules/drop { Drop, ticks_per_second }
import ./rules/ground { Ground }
import ./rules/history { History }
import ./rules/keepsake { Keepsake }
import ./rules/opening
import ./rules/reel { Reel }
import ./rules/stroke { Stroke }
import ./rules/sunbeam { Sunbeam, Tone }
import ./rules/vector { Vector, xy }
import ./rules/world { World }

pub type Tool = cloud(Rain) | banana | sunbeam

pub var timeline = History(World(Ground(), Crew(new_seed())))
pub var tool = Tool.cloud(:shower)
pub var radius: Radius = 100
pub var tone = Tone.dry

// The point of the ground that the brush is over, if it's showing.
pub var aim: Vector? = none

// The stroke that's being drawn.
pub var stroke: Stroke? = none

live saved = storage.slot("picture", Keepsake {}, on.outside_change: catch_up())

// The picture as this tab last read or saved it.
var kept = Keepsake {}

// While this plays, the world waits.
pub var replay = Reel.empty()

pub live is_blank = @timeline.world.is_blank()

fn new_seed() -> Int { Random.below(1_000_000_000) }

pub fn choose(chosen: Tool) { @tool = chosen }

// Only the sunbeam has a tone, so choosing one takes it up.
pub fn choose_tone(chosen: Tone) {
  @tone = chosen
  @tool = :sunbeam
}

pub fn resize_cloud(wanted: Int) { @radius = wanted.clamp(smallest_radius, largest_radius) }

pub fn aim_at(point: Vector) {
  spot = xy(point.x.clamp(0.0, F64(ground.width)), point.y.clamp(0.0, F64(ground.height)))
  @aim = spot
  if edit @stroke is some(stroke) { release(stroke.move_to(spot, @timeline.world.tick)) }
}

// A stroke from the keyboard needs its aim even if the mouse wanders off.
pub fn stop_aiming() {
  if not is_drawing() { @aim = none }
}

// Starts to rain or shine, or drops a banana.
pub fn press(point: Vector) {
  begin_step()
  match @tool {
    :cloud(rain) =>
      @stroke = :cloud(Cloud(Brush { rain, radius: @radius }, @timeline.world.tick, new_seed()))
    :sunbeam => @stroke = :sunbeam(Sunbeam(@tone, @radius, @timeline.world.tick, new_seed()))
    :banana => @timeline.act(:banana(point))
  }

  aim_at(point)
}

pub fn is_drawing() -> Bool { @stroke is some(stroke) and stroke.is_by_hand() }

pub fn lift() { @stroke = none }

// Calls the probes home, or dismisses them.
pub fn whistle() {
  begin_step()
  @timeline.act(:whistle)
}

pub fn dry_out() {
  begin_step()
  @timeline.act(:dry_out)
}

fn begin_step() {
  lift()
  @replay = Reel.empty()
  @timeline.begin()
}

pub fn undo() {
  if not @timeline.can_undo() { return }
  lift()
  @replay = Reel(@timeline.film(), :backward)
  @timeline.undo()
}

pub fn redo() {
  if not @timeline.can_redo() { return }
  @timeline.redo()
  @replay = Reel(@timeline.film(), :forward)
}

fn release(take drops: List<Drop>) {
  if not drops.is_empty() { @timeline.act(:release(drops)) }
}

fn tick() {
  if @replay.is_playing() { return @replay.advance() }
  if edit @stroke is some(stroke) {
    if stroke.pass_tick(@timeline.world.tick) is some(drops) { release(drops) } else { lift() }
  }

  @timeline.step()
}

task keep_picture {
  if @saved.value.world(new_seed()) is some(world) {
    @timeline = History(world)
  } else if not Window.matches_media("(prefers-reduced-motion: reduce)") {
    begin_step()
    @stroke = :opening(Cloud(opening.brush, 0, new_seed()))
  }

  @kept = Keepsake.of(@timeline.world)
  window.on_pagehide(_ => leave())
  document.on_visibilitychange(_ => if document.hidden { leave() })
  loop {
    await sleep(500ms)
    save()
  }
}

fn save() {
  if Keepsake.of(@timeline.world) == @kept { return }

  // This catches up with any save that was missed while the browser had the tab frozen.
  @saved.read_again()
  current = Keepsake.of(@timeline.world)
  @saved.set(current)
  if not @saved.has_failed { @kept = current }
}

// Takes in whatever another tab has saved.
fn catch_up() {
  before = @kept.world(0) else return
  after = @saved.value.world(0) else return
  if after == before { return }
  @kept = Keepsake.of(after)
  has_ended_history = @timeline.take_in(before, after)
  if not has_ended_history { return }

  // A stroke that's being drawn has lost its step. The artist's gets a new one.
  if is_drawing() { @timeline.begin() } else { lift() }
}

// Only puddles are kept, and a page that's out of sight may never get another frame.
fn leave() {
  lift()
  @replay = Reel.empty()
  @timeline.finish_rain()
  save()
}

task keep_time {
  var last_frame = await Window.next_frame(), ticks_owed = 0.5
  loop {
    now = await Window.next_frame()

    // A hidden tab gets no frames, so a long gap counts as a short one.
    ticks_owed += min(now - last_frame, 250.0) * F64(ticks_per_second) / 1000.0
    last_frame = now
    while ticks_owed >= 1.0 {
      tick()
      ticks_owed -= 1.0

      // A film that's behind stays behind, so that no frame has more than one shot to work out.
      if @replay.is_between_shots() { ticks_owed = ticks_owed.floor_mod(1.0) }
    }
  }
}
