import ./scenes { dry_world }

fn ticks_shown(direction: Direction) -> List<Int> {
  var reel = Reel(List.filled_by(3, tick => World { ..dry_world(1), tick }), direction)
  var shown = List<Int>()
  while reel.frame()?.tick is some(tick) {
    shown.push(tick)
    reel.advance()
  }

  shown
}

expect ticks_shown(:backward) == [2, 1, 0]
expect ticks_shown(:forward) == [0, 1, 2]
