import ./cloud { Brush }
import ./history { History }
import ./scenes { dry_world, frames_of, rain_by_tick }
import ./vector { xy }

const big_shower = Brush { rain: :shower, radius: 130 }

// Draws one stroke from side to side, at `speed` units a tick. Gives the deed of each tick.
fn scribble(edit history: History, brush: Brush, speed: Int, ticks: Int) -> List<Deed> {
  path = List.filled_by(ticks, done => xy(F64(1060 - (done * speed % 2000 - 1000).abs()), 300))
  deeds = rain_by_tick(brush, path, start: history.world.tick).map(drops => Deed.release(drops))
  history.begin()
  for deed in deeds {
    history.act(deed)
    history.step()
  }

  deeds
}

// Four crossings a second.
fn scribble_hard(edit history: History, seconds: Int) -> List<Deed> {
  scribble(edit history, big_shower, 67, seconds * 60)
}

fn settle(edit history: History) {
  while not history.world.is_at_rest() { history.step() }
}

// Lives through a stroke again with no history, and expects to meet each frame in turn.
fn expect_true_story(frames: [World], start: World, deeds: [Deed], end: World) {
  expect frames.first() == start and frames.last() == end
  var world = start, met = 0
  for done in 0..=end.tick - start.tick {
    while frames.get(met) == world { met += 1 }
    if deeds.get(done) is some(deed) { world.apply(deed) }
    while frames.get(met) == world { met += 1 }
    world.step()
  }

  expect met == frames.size
}

// The most ticks that pass from one frame to the next.
fn longest_jump(frames: [World]) -> Int {
  List.filled_by(frames.size - 1, index => frames[index + 1].tick - frames[index].tick).max() else 0
}

// Working out a shot takes time for each tick, and for each drop that it releases or lands.
fn expect_small_shots(film: [Shot]) {
  for shot in film {
    var world = shot.start
    for (_, deed) in shot.deeds { world.apply(deed) }
    expect shot.ticks() <= 4000 and world.sky.count(drop => drop.lands <= shot.end) <= 2500
  }
}

test "a stroke of up to three seconds is shown whole, however hard it rains" {
  set_time_limit(120s)
  var history = History(dry_world(1))

  // An earlier scribble may still be in the air.
  _ = scribble_hard(edit history, each(0, 5))
  start = copy history.world
  deeds = scribble_hard(edit history, each(1, 3))
  settle(edit history)
  frames = frames_of(history.film(), :backward).reversed()
  expect_true_story(frames, start, deeds, history.world)
  expect_small_shots(history.film())

  // 200 frames of these 1,000 ticks at most are 5 apart, or twice that under a clear sky.
  expect longest_jump(frames) <= 10
  expect longest_jump(frames.filter(still => not still.sky.is_empty())) <= 5
}

fn count_down(world: World) -> Int { world.crew.probes.count(probe => probe.is_down()) }

test "a long scribble is one step, whose film has a cut but keeps the accident" {
  set_time_limit(5m)
  var history = History(dry_world(1))
  _ = scribble(edit history, big_shower, 10, 60)
  settle(edit history)
  start = copy history.world
  deeds = scribble_hard(edit history, each(30, 120))
  settle(edit history)
  finished = copy history.world
  expect_small_shots(history.film())
  frames = frames_of(history.film(), :backward).reversed()
  expect_true_story(frames, start, deeds, finished)
  expect 100 < frames.size < 230

  // From the first fall back to the start there's no cut, nor while the last rain goes back up.
  fallen = frames.find_where(still => count_down(still) == 5) else panic("they never all fall")
  expect count_down(start) == 0 and fallen > 10 and longest_jump(frames[..=fallen]) <= 8
  lifted = start.tick + deeds.size
  rising = frames.filter(still => still.tick >= lifted and not still.sky.is_empty())
  expect rising.size > 40 and longest_jump(rising) <= 8

  history.undo()
  expect history.world == start
  history.redo()
  expect history.world == finished and frames_of(history.film(), :forward) == frames
}

test "a film is still true after a later stroke is undone, redone and undone again" {
  set_time_limit(120s)
  var history = History(dry_world(1))
  start = copy history.world
  deeds = scribble_hard(edit history, 2)
  _ = scribble_hard(edit history, 1)
  history.undo()
  history.finish_rain()
  history.redo()
  history.undo()
  for _ in 0..each(0, 250, 600) { history.step() }
  frames = frames_of(history.film(), :forward)
  expect_true_story(frames, start, deeds, history.world)
  expect_small_shots(history.film())
  expect longest_jump(frames) <= 10
}

test "rain that lands at once, as when the tab is hidden, is on film too" {
  var history = History(dry_world(1))
  deeds = scribble_hard(edit history, 2)
  history.finish_rain()
  frames = frames_of(history.film(), :forward)
  expect_true_story(frames, dry_world(1), deeds, history.world)
  expect_small_shots(history.film())
  expect longest_jump(frames) <= 3
}

type Speed = Int where 0 <= it <= 40
type Ticks = Int where 0 <= it <= 900

test "any stroke's film is true, and is in small shots" (
  brush: Brush,
  speed: Speed,
  ticks: Ticks,
  pause: Ticks,
) {
  set_time_limit(120s)
  var history = History(dry_world(1))
  deeds = scribble(edit history, brush, speed, ticks)
  for _ in 0..pause { history.step() }
  expect_true_story(frames_of(history.film(), :forward), dry_world(1), deeds, history.world)
  expect_small_shots(history.film())
}

// A film's last shot is only the present moment, which isn't stored.
test "an ordinary stroke stores just one world" {
  var history = History(dry_world(1))
  brush = Brush { rain: each(:drizzle, :shower, :downpour), radius: each(10, 50, 100, 130) }
  (speed, ticks) = each((16, 60), (4, 240), (0, 360))
  _ = scribble(edit history, brush, speed, ticks)
  settle(edit history)
  expect history.film().size == 2
}
