// A film that's being played. It's only for show, since Undo and Redo change the world at once.
import ./world { World }

pub type Direction = backward | forward

// The frame that's showing is the last of `remaining`.
pub type Reel { pub readonly direction: Direction = :forward, remaining: List<World> = [] }

pub fn Reel.empty() -> Reel { Reel {} }

pub fn Reel.new(take film: List<World>, direction: Direction) -> Reel {
  if direction == :forward { film.reverse() }
  Reel { direction, remaining: film }
}

pub fn Reel.is_playing(self) -> Bool { not @remaining.is_empty() }

pub fn Reel.frame(self) -> read World? { @remaining.last() }

pub fn Reel.advance(edit self) { _ = @remaining.pop() }
