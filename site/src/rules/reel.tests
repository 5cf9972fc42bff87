import ./scenes { dry_world, run_for }

fn ticks_shown(direction: Direction) -> List<Int> {
  film = List.filled_by(3, ticks => {
    var world = dry_world(1)
    run_for(edit world, ticks)
    world
  })

  var reel = Reel(film, direction)
  var shown = List<Int>()
  while reel.frame()?.tick is some(tick) {
    shown.push(tick)
    reel.advance()
  }

  shown
}

expect ticks_shown(:backward) == [2, 1, 0]
expect ticks_shown(:forward) == [0, 1, 2]
