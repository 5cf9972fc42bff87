// The ground is a grid of hollows, numbered row by row. Every other row is shifted by half a step,
// which makes the 45° screen of a newspaper photograph.
import ./drop { Drop }
import ./figure { Figure }
import ./vector { Vector, xy }

pub const width = 1120
pub const height = 600
pub const middle: Vector = xy(F64(width / 2), F64(height / 2))

const column_step = 8
const row_step = 4
const columns = width / column_step
const rows = height / row_step
pub const hollow_count = columns * rows

// The most rain that a hollow holds. Any more soaks away.
pub const capacity = 255

// From this much rain on, a dot runs into neighbors of its own size.
pub const lake_level = 116

pub type Hollow = Int where 0 <= it < hollow_count

fn x_of(hollow: Hollow) -> i16 {
  i16(hollow % columns * column_step + hollow / columns % 2 * (column_step / 2) + 2)
}

fn y_of(hollow: Hollow) -> i16 { i16(hollow / columns * row_step + 2) }

pub fn center_of(hollow: Hollow) -> Vector { xy(F64(x_of(hollow)), F64(y_of(hollow))) }

spec fn is_within(hollow: Hollow, x: Int, y: Int, reach: Int) -> Bool {
  x - reach < x_of(hollow) < x + reach and y - reach < y_of(hollow) < y + reach
}

// Lists, in order, every hollow that's within `reach` of (x, y) both across and down. It may
// include a few that are just beyond.
pub fn hollows_around(x: i16, y: i16, reach: u8) -> List<Hollow> {
  claim every later in 0..result.size {
    every earlier in 0..later { result[earlier] < result[later] }
  }

  claim every hollow in 0..hollow_count {
    if is_within(hollow, x, y, reach) { result.has(hollow) }
  }

  (top, bottom) = (max(Int(y) - reach, 0) / row_step, min((Int(y) + reach) / row_step + 1, rows))
  left = max(Int(x) - reach, 0) / column_step
  right = min((Int(x) + reach) / column_step + 1, columns)
  var found = List<Hollow>()
  for row in top..bottom {
    for column in left..right {
      invariant every hollow in 0..hollow_count {
        if hollow < row * columns + column and is_within(hollow, x, y, reach) { found.has(hollow) }
      }

      found.push(row * columns + column)
    }
  }

  found
}

pub fn share_of(drop: Drop, hollow: Hollow) -> Int { drop.share_at(x_of(hollow), y_of(hollow)) }

pub fn ceiling_of(drop: Drop, hollow: Hollow) -> u8 { drop.ceiling_at(x_of(hollow), y_of(hollow)) }

pub fn is_lit(drop: Drop, hollow: Hollow) -> Bool { ceiling_of(drop, hollow) < capacity }

// Whether a drop would wet or dry a hollow, with nothing in its way.
pub fn reaches(drop: Drop, hollow: Hollow) -> Bool {
  share_of(drop, hollow) > 0 or is_lit(drop, hollow)
}

pub proof fn a_splash_is_round(drop: Drop, hollow: Hollow) {
  require reaches(drop, hollow)
  claim drop.spot().distance_to(center_of(hollow)) <= F64(drop.spread)

  (across, down) = (Int(x_of(hollow)) - drop.x, Int(y_of(hollow)) - drop.y)
  prove across.abs() < drop.spread and down.abs() < drop.spread
  prove across * across + down * down < Int(drop.spread) * drop.spread
}

pub fn is_sheltered(hollow: Hollow, figures: [Figure]) -> Bool {
  center = center_of(hollow)
  figures.any(figure => figure.covers(center))
}

// `levels` has the rain that each hollow holds.
pub type Ground { pub readonly levels: List<u8> }
  claim @levels.size == hollow_count

pub Ground is Equal

pub fn Ground.new() -> Ground {
  claim every level in result.levels { level == 0 }

  Ground { levels: List.filled(hollow_count, u8(0)) }
}

pub fn Ground.from_levels(take levels: List<u8>) -> Ground? {
  if levels.size == hollow_count { Ground { levels } } else { none }
}

pub spec fn level_after(level: u8, hollow: Hollow, drop: Drop, figures: [Figure]) -> Int {
  if is_sheltered(hollow, figures) { level } else { min(share_of(drop, hollow) + level, capacity) }
}

// Lands a drop, wherever the figures aren't in its way.
pub fn Ground.catch_drop(edit self, drop: Drop, figures: [Figure]) {
  claim every hollow in 0..hollow_count {
    @levels[hollow] == level_after(old @levels[hollow], hollow, drop, figures)
  }

  if drop.is_glint() { return }
  nearby = hollows_around(drop.x, drop.y, drop.spread)
  for done, hollow in nearby {
    invariant every other in 0..hollow_count {
      if nearby[..done].has(other) {
        @levels[other] == level_after(old @levels[other], other, drop, figures)
      } else {
        @levels[other] == old @levels[other]
      }
    }

    share = share_of(drop, hollow)
    if share > 0 and @levels[hollow] < capacity and not is_sheltered(hollow, figures) {
      @levels[hollow] = u8(min(share + @levels[hollow], capacity))
    }
  }
}

pub fn Ground.catch_drops(edit self, drops: [Drop], figures: [Figure]) {
  claim every hollow in 0..hollow_count {
    @levels[hollow] == level_after_all(old @levels[hollow], hollow, drops, figures)
  }

  for drop in drops { @catch_drop(drop, figures) }
}

// A hollow under a figure gets nothing, and any other gets its share of every drop, up to its brim.
pub spec fn level_after_all(level: u8, hollow: Hollow, drops: [Drop], figures: [Figure]) -> Int {
  if is_sheltered(hollow, figures) { return level }
  min(drops.sum(drop => share_of(drop, hollow)) + level, capacity)
}

pub fn Ground.would_dry(self, hollow: Hollow, glint: Drop, figures: [Figure]) -> Bool {
  @levels[hollow] > ceiling_of(glint, hollow) and not is_sheltered(hollow, figures)
}

// Dries what a glint lights, wherever the figures don't shade it.
fn Ground.catch_glint(edit self, glint: Drop, figures: [Figure]) {
  claim every hollow in 0..hollow_count {
    @levels[hollow] == level_under(old @levels[hollow], hollow, glint, figures)
  }

  if not glint.is_glint() { return }
  nearby = hollows_around(glint.x, glint.y, glint.spread)
  for done, hollow in nearby {
    invariant every other in 0..hollow_count {
      if nearby[..done].has(other) {
        @levels[other] == level_under(old @levels[other], other, glint, figures)
      } else {
        @levels[other] == old @levels[other]
      }
    }

    if @would_dry(hollow, glint, figures) { @levels[hollow] = ceiling_of(glint, hollow) }
  }
}

spec fn level_under(level: u8, hollow: Hollow, glint: Drop, figures: [Figure]) -> Int {
  if is_sheltered(hollow, figures) { level } else { min(level, ceiling_of(glint, hollow)) }
}

// Lets the glints among these drops arrive.
pub fn Ground.catch_light(edit self, drops: [Drop], figures: [Figure]) {
  claim every hollow in 0..hollow_count {
    is_dried(old @levels[hollow], @levels[hollow], hollow, drops, figures)
  }

  for drop in drops { @catch_glint(drop, figures) }
}

// A hollow in a figure's shade keeps all its rain. Any other drops to exactly the palest tone that
// lights it, if it held more.
pub spec fn is_dried(
  before: Int,
  after: Int,
  hollow: Hollow,
  drops: [Drop],
  figures: [Figure],
) -> Bool {
  if is_sheltered(hollow, figures) { return after == before }
  after <= before
    and (every drop in drops { after <= ceiling_of(drop, hollow) })
    and (after == before or any drop in drops { after == ceiling_of(drop, hollow) })
}

// No hollow has lost rain, unless one of these drops lights it, and then it still has that tone.
pub spec fn only_light_dries(before: Ground, after: Ground, drops: [Drop]) -> Bool {
  every hollow in 0..hollow_count {
    after.levels[hollow] >= before.levels[hollow] or any drop in drops {
      is_lit(drop, hollow) and after.levels[hollow] >= ceiling_of(drop, hollow)
    }
  }
}

// Adds and takes away the rain that turned `before` into `after`.
pub fn Ground.take_in(edit self, before: Ground, after: Ground) {
  claim every hollow in 0..hollow_count {
    (ours, was, theirs) = (old @levels[hollow], before.levels[hollow], after.levels[hollow])
    keeps_both(was, ours, theirs, @levels[hollow])
  }

  for hollow in 0..hollow_count {
    @levels[hollow] = merge(before.levels[hollow], @levels[hollow], after.levels[hollow])
  }
}

fn merge(was: u8, ours: u8, theirs: u8) -> u8 {
  // No hollow ends up drier than both sides left it.
  claim result >= min(ours, theirs)

  if ours < was and theirs < was { return min(ours, theirs) }
  u8(min(Int(ours) + theirs - was, capacity))
}

// If just one side changed a hollow, it's as that side left it. If both rained, it has all the
// rain, and if both dried it, it has the lesser amount. One's rain goes on top of what the other
// dried.
spec fn keeps_both(was: Int, ours: Int, theirs: Int, merged: Int) -> Bool {
  if ours == was { return merged == theirs }
  if theirs == was { return merged == ours }
  if ours > was { return merged == min(theirs + (ours - was), capacity) }
  if theirs > was { return merged == min(ours + (theirs - was), capacity) }
  merged == min(ours, theirs)
}

pub fn Ground.is_dry(self) -> Bool { @levels.all(level => level == 0) }

pub fn Ground.is_lake_at(self, point: Vector) -> Bool {
  x = point.x.floor().to_int(low: 0, high: width - 1) else return false
  y = point.y.floor().to_int(low: 0, high: height - 1) else return false
  @levels[y / row_step * columns + x / column_step] >= lake_level
}
