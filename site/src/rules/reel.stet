// A film that's being played. It's only for show, since Undo and Redo change the world at once.
import ./film { Shot }
import ./world { World }

// A film has at most about this many frames, so a longer accident plays faster.
const film_frames = 200

pub type Direction = backward | forward

// Working out a whole film at once could stall the page, so each shot waits in `shots` until it's
// due. `stills` has what's left of the current one. Both are in order of time.
pub type Reel {
  pub readonly direction: Direction = :forward,
  stride: Int = 1,
  stills: List<World> = [],
  shots: List<Shot> = [],
}
  claim if @stills.is_empty() { @shots.is_empty() }

// The frame that's showing and all that are still to come, in order of time.
spec fn remaining(reel: Reel) -> [World] {
  waiting = reel.shots.flat_map(shot => shot.stills(reel.stride))
  if reel.direction == :forward { reel.stills + waiting } else { waiting + reel.stills }
}

pub fn Reel.empty() -> Reel { Reel {} }

pub fn Reel.new(take film: List<Shot>, direction: Direction) -> Reel {
  claim result.direction == direction
  claim identical(remaining(result), (old film).flat_map(shot => shot.stills(result.stride)))

  stride = max(film.sum(shot => shot.ticks()).ceil_div(film_frames), 2)
  first = take_next(edit film, direction) else return Reel { direction }
  Reel { direction, stride, stills: first.stills(stride), shots: film }
}

fn take_next<T: Owned>(edit items: List<T>, direction: Direction) -> T? {
  if items.is_empty() { return none }
  items.remove(if direction == :forward { 0 } else { items.size - 1 })
}

pub fn Reel.is_playing(self) -> Bool { not @stills.is_empty() }

// Whether the next advance has a shot to work out.
pub fn Reel.is_between_shots(self) -> Bool { @stills.size == 1 and not @shots.is_empty() }

pub fn Reel.frame(self) -> read World? {
  spec frames = remaining(self)
  claim if result is some(still) {
    identical(still, frames[if @direction == :forward { 0 } else { frames.size - 1 }])
  } else {
    frames.is_empty() and not @is_playing()
  }

  if @direction == :forward { @stills.first() } else { @stills.last() }
}

pub fn Reel.advance(edit self) {
  spec frames = remaining(old self)
  claim @direction == old @direction
  claim if frames.is_empty() {
    remaining(self).is_empty()
  } else {
    identical(
      remaining(self),
      if @direction == :forward { frames[1..] } else { frames[..frames.size - 1] },
    )
  }

  _ = take_next(edit @stills, @direction)
  if @stills.is_empty() and take_next(edit @shots, @direction) is some(shot) {
    @stills = shot.stills(@stride)
  }
}
