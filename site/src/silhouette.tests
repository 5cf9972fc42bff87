// A probe is painted right up to the edge of what blocks the rain, and no further.
import test_tabs { BrowserTab, TestColor, css, wait }
import ./artist { canvas, color_at, dab, drop_banana, is_inked, open_studio, take_up }
import ./rules/figure { Figure, Part }
import ./rules/scenes { dry_world, run_for }
import ./rules/vector { Vector, xy }

with test_tabs

// This is a little over a pixel, in the large window that these tests use.
const margin = 0.5

// Two points that are `margin` to either side of a figure's edge.
data Crossing { inside: Vector, outside: Vector }

// Crosses each part's edge at its corners and in the middle of its sides, unless another hides it.
fn crossings(figure: Figure) -> List<Crossing> {
  var found = List<Crossing>()
  for part in figure.parts {
    for index, corner in part.corners {
      side = part.corners[(index + 1) % part.corners.size] - corner
      for turn in [90.0, -90.0] {
        found.push(crossing(part, corner + side / 2.0, side.rotated(turn)))
      }

      for turn in [0.0, 90.0, 180.0, 270.0] {
        found.push(crossing(part, corner, xy(1, 0).rotated(turn)))
      }
    }
  }

  padded = figure.parts.map(part => Part { ..part, radius: part.radius + 0.95 * margin })
  found.filter(candidate => not padded.any(part => part.covers(candidate.outside)))
}

fn crossing(part: Part, from: Vector, direction: Vector) -> Crossing {
  Crossing {
    inside: from + direction.with_length(part.radius - margin),
    outside: from + direction.with_length(part.radius + margin),
  }
}

// The sky, the hills and the sand are all some shade of orange.
fn is_scenery(tab: BrowserTab, point: Vector) -> Bool {
  color = color_at(tab, point.x, point.y)
  color.r > 150 and color.r > color.g + 20 and color.g > color.b
}

fn is_sand(tab: BrowserTab, point: Vector) -> Bool {
  color_at(tab, point.x, point.y) == TestColor { r: 243, g: 217, b: 164, a: 255 }
}

fn expect_painted_exactly(tab: BrowserTab, figures: [Figure]) {
  for figure in figures {
    edge = crossings(figure)
    expect edge.size > 30
    for Crossing { inside, outside } in edge {
      expect is_inked(tab, inside.x, inside.y)
      expect is_scenery(tab, outside)
    }
  }
}

test "each probe is painted to the edge of its figure, as it stands on the horizon" {
  set_time_limit(5m)
  tab = open_studio()
  tab.resize(3800, 2600)
  wait(500ms)
  expect_painted_exactly(tab, dry_world(1).crew.figures())
}

// Luck plays no part in a slip on a banana, so the test's own world keeps step with the page's.
test "each probe is painted to the edge of its figure, upside down and in mid-kick" {
  set_time_limit(5m)
  tab = open_studio()
  tab.click("Banana")
  wait(1s)
  var world = dry_world(1)
  scale = tab.bounding_box(canvas()).width / 1120.0
  for x in [120.0, 340.0, 560.0, 780.0, 1000.0] {
    // `dab` would be a fraction of a unit out, since it rounds the horizon as the painter does.
    tab.point_at(canvas(), x * scale, (184.0 + 300.0) * scale)
    tab.pointer_down()
    tab.pointer_up()
    world.apply(:banana(xy(x, 300)))
  }

  tab.hover(css("h1"))
  wait(2500ms)
  tab.resize(3800, 2600)
  wait(500ms)
  run_for(edit world, 180)
  expect world.crew.probes.all(probe => probe.activity is :kicking(_))
  expect_painted_exactly(tab, world.crew.figures())
}

// A drizzle's dots are so small that sand shows round them, which tells them from a probe's
// outline.
test "a probe that's frozen in the rain hides just the hollows that it keeps dry" {
  set_time_limit(5m)
  tab = open_studio()
  drop_banana(tab, 562, 360)
  take_up(tab, "Drizzle", 130)
  dab(tab, 562, 298)
  tab.hover(css("h1"))

  // The last drop has landed, and nobody has stirred yet.
  wait(7250ms)
  tab.resize(3800, 2600)
  wait(500ms)
  hollows = List.filled_by(121, index => xy(482, 218) + xy(F64(index % 11), F64(index / 11)) * 16.0)
  sand_seen = hollows.map(hollow => {
    [xy(2, 0), xy(-2, 0), xy(0, 2), xy(0, -2)].count(offset => is_sand(tab, hollow + offset))
  })

  tab.resize(1280, 800)
  wait(8s)
  tab.resize(3800, 2600)
  wait(500ms)
  for index, hollow in hollows {
    expect if is_inked(tab, hollow.x, hollow.y) {
      sand_seen[index] > 0
    } else {
      sand_seen[index] < 4
    }
  }

  expect sand_seen.count(seen => seen == 0) >= 20 and sand_seen.count(seen => seen == 4) >= 20
}
