import ./scenes { dry_world, frames_of, light_along, stroke }
import ./sunbeam { Tone }
import ./vector { xy }

fn rain_on(edit history: History, x: u8, y: u8) {
  spot = xy(F64(x) * 4.4, F64(y) * 2.4)
  history.act(:release(stroke(:downpour, 60, spot, spot, history.world.tick)))
}

fn pass(edit history: History, ticks: Int) {
  for _ in 0..ticks { history.step() }
}

type Move =
  | draw(x: u8, y: u8, ticks: u8)
  | shine(Tone, x: u8, y: u8)
  | banana(x: u8, y: u8)
  | whistle
  | dry_out
  | pause(ticks: u8)
  | undo
  | redo

test "undo, redo and the film agree with plain lists of worlds" (moves: List<Move>) {
  var history = History(dry_world(3)), starts = List<World>(), redos = List<(World, World)>()
  for move in moves[..min(moves.size, 16)] {
    if move is :draw(_, _, _) | :shine(_, _, _) | :banana(_, _) | :whistle | :dry_out {
      starts.push(history.world)
      redos.clear()
      history.begin()
    }

    match move {
      :draw(x, y, ticks) => {
        rain_on(edit history, x, y)
        pass(edit history, ticks)
        rain_on(edit history, y, x)
      }
      :shine(tone, x, y) => {
        spot = xy(F64(x) * 4.4, F64(y) * 2.4)
        history.act(:release(light_along(tone, 60, [spot], start: history.world.tick)))
      }
      :banana(x, y) => history.act(:banana(xy(F64(x) * 4.4, F64(y) * 2.4)))
      :whistle => history.act(:whistle)
      :dry_out => history.act(:dry_out)
      :pause(ticks) => pass(edit history, Int(ticks) * 3)
      :undo => if starts.pop() is some(start) {
        film = frames_of(history.film(), :forward)
        expect film.first() == start and film.last() == history.world
        redos.push((start, history.world))
        history.undo()
        expect history.world == start
      }
      :redo => if redos.pop() is some((start, end)) {
        starts.push(start)
        history.redo()
        expect history.world == end
      }
    }

    expect history.can_undo() == (starts.size > 0) and history.can_redo() == (redos.size > 0)
  }
}

test "every still of the film is a moment that really happened, in order" {
  var history = History(dry_world(1)), seen = List<World>()
  history.begin()
  rain_on(edit history, 120, 120)
  for _ in 0..500 {
    seen.push(history.world)
    history.step()
  }

  seen.push(history.world)
  film = frames_of(history.film(), :forward)
  expect 100 < film.size <= 202
  for index in 1..film.size {
    expect film[index] == seen[film[index].tick] and film[index - 1].tick <= film[index].tick
  }
}

test "undoing a stroke leaves an earlier one to land as if it had been alone" {
  var alone = History(dry_world(1))
  alone.begin()
  rain_on(edit alone, 60, 120)
  pass(edit alone, 50)

  var interrupted = copy alone
  interrupted.begin()
  rain_on(edit interrupted, 70, 130)
  pass(edit interrupted, 400)
  interrupted.undo()

  pass(edit alone, 2000)
  pass(edit interrupted, 2000)
  expect interrupted.world == alone.world and not alone.world.ground.is_dry()
  expect alone.world.is_at_rest() and alone.world.tick < 1000
}
