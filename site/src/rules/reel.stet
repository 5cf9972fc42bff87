// A film that's being played. It's only for show, since Undo and Redo change the world at once.
import ./world { World }

pub type Direction = backward | forward

// The frame that's showing is the last of `remaining`.
pub type Reel { pub readonly direction: Direction = :forward, remaining: List<World> = [] }

// Whether this is the frame that shows after `count` advances.
spec fn shows(reel: Reel, count: Int, still: World) -> Bool {
  0 <= count < reel.remaining.size
    and identical(reel.remaining[reel.remaining.size - 1 - count], still)
}

pub fn Reel.empty() -> Reel { Reel {} }

pub fn Reel.new(take film: List<World>, direction: Direction) -> Reel {
  claim result.direction == direction and result.remaining.size == old film.size
  claim every count in 0..old film.size {
    shows(
      result,
      count,
      (old film)[if direction == :forward { count } else { old film.size - 1 - count }],
    )
  }

  if direction == :forward { film.reverse() }
  Reel { direction, remaining: film }
}

pub fn Reel.is_playing(self) -> Bool { not @remaining.is_empty() }

pub fn Reel.frame(self) -> read World? {
  claim if result is some(still) { shows(self, 0, still) } else { not @is_playing() }

  @remaining.last()
}

pub fn Reel.advance(edit self) {
  claim @direction == old @direction and @remaining.size == max(old @remaining.size - 1, 0)
  claim every index, still in @remaining { shows(old self, @remaining.size - index, still) }

  _ = @remaining.pop()
}
