import random
import ./ground { center_of }
import ./scenes { glide, rain_along, unhindered }

const shower = Brush { rain: :shower, radius: 100 }

// What the drops leave in each hollow that's within `reach` of a line.
fn levels_near(drops: [Drop], from: Vector, to: Vector, reach: F64) -> List<Int> {
  var levels = List<Int>()
  for hollow, level in unhindered(drops).levels {
    if center_of(hollow).distance_to_segment(from, to) <= reach { levels.push(level) }
  }

  levels
}

// Draws from (100, 300) to (700, 300), and gives the levels along the middle of that stroke.
fn shading(brush: Brush, moves: Int) -> List<Int> {
  path = List.filled_by(moves + 1, move => xy(100.0 + 600.0 * F64(move) / F64(moves), 300))
  levels_near(rain_along(brush, path), xy(100, 300), xy(700, 300), 3)
}

test "a stroke shades evenly, whatever the cloud's size" {
  levels = shading(Brush { rain: :shower, radius: each(20, 70, 130) }, 40)
  expect levels.size > 50 and levels.all(level => 75 <= level <= 100)
}

test "the smallest cloud draws an unbroken line" {
  expect shading(Brush { rain: :drizzle, radius: 10 }, 3).all(level => level > 0)
}

test "one quick flick leaves the same coat as many small moves" {
  brush = Brush { rain: :shower, radius: 50 }
  expect shading(brush, 1) == shading(brush, 200)
}

test "a cloud that's held still for half a second then adds a coat in a hundred ticks, under itself" {
  var cloud = Cloud(shower, 0, 1)
  first_coat = cloud.move_to(xy(300, 300), 0)
  var drips = List<Drop>()
  for tick in 0..30 { expect cloud.linger(tick).is_empty() }
  for tick in 30..130 { drips.append(cloud.linger(tick)) }
  expect (drips.size - first_coat.size).abs() <= 4
  expect drips.all(drop => drop.spot().distance_to(xy(300, 300)) <= 101.0)
}

test "every drop hangs for several seconds" {
  (rain, ticks) = each((Rain.drizzle, 420), (Rain.shower, 300), (Rain.downpour, 240))
  var cloud = Cloud(Brush { rain, radius: 60 }, 1000, 1)
  drops = cloud.move_to(xy(300, 300), 1000)
  expect drops.size > 0 and drops.all(drop => ticks <= drop.lands - 1000 < ticks + 30)
}

// A mouse that's moved slowly goes a pixel across, and then a pixel down.
test "a slow diagonal stroke has no blots along its edges" {
  path = List.filled_by(701, step => xy(F64(200 + (step + 1) / 2), F64(100 + step / 2)))
  expect 75 <= (unhindered(rain_along(shower, path)).levels.max() else 0) <= 100
}

// Draws 300 units from (500, 300). Each point is up to 3 out, both across and down, which is about
// a pixel on a phone.
fn unsteady_line(seed: Int) -> List<Vector> {
  var rng = random.new(seed)
  heading = rng.float() * 360.0
  List.filled_by(150, step => {
    wobble = xy(rng.float() - 0.5, rng.float() - 0.5) * 6.0
    xy(500, 300) + xy(2.0 * F64(step), 0).rotated(heading) + wobble
  })
}

test "an unsteady hand lays one coat on each pass" (brush: Brush, seed: u16) {
  var cloud = Cloud(brush, 0, seed), there = List<Drop>(), back = List<Drop>()
  line = unsteady_line(seed)
  for point in line { there.append(cloud.move_to(point, 0)) }
  for point in reverse line { back.append(cloud.move_to(point, 0)) }
  for coat in [there, back] {
    expect Set.of(coat.map(drop => (drop.x, drop.y))).size == coat.size
  }

  // The way back adds a second coat to all that the cloud had left well behind.
  turn = line[line.size - 1]
  left_behind = there.filter(drop => drop.spot().distance_to(turn) > F64(brush.radius) + 12.0)
  expect left_behind.size > 20
  expect left_behind.all(drop => back.any(again => again.spot() == drop.spot()))
}

fn expect_one_coat(drops: [Drop], from: Vector, to: Vector) {
  levels = levels_near(drops, from, to, 3)
  expect (levels.min() else 0) >= 75 and (levels.max() else 0) <= 100
}

test "a stroke gets one coat, whether it's slow or quick" {
  (from, to) = (xy(200, 300), xy(800, 300))
  path = glide(from, to, each(30.0, 200.0, 600.0))
  expect_one_coat(rain_along(shower, path, seed: each(0..10)), from, to)
}

// Anything quicker than a crawl, in units a second.
type Speed = Int where 21 <= it <= 3000

test "a pass at any speed lets go of the same drops as an instant one" (
  brush: Brush,
  speed: Speed,
  heading: u16,
) {
  from = xy(560, 300)
  to = from + xy(250, 0).rotated(F64(heading))
  instant = rain_along(brush, [from, to], seed: heading)
  timed = rain_along(brush, glide(from, to, F64(speed)), seed: heading)
  expect timed.size == instant.size
  expect timed.all(drop => instant.any(same => same.spot() == drop.spot()))
}

test "a short press lets go of no more than a tap does" {
  spot = xy(500, 300)
  var tap = Cloud(shower, 0, 1)
  expect rain_along(shower, List.filled(each(15, 30), spot)) == tap.move_to(spot, 0)
}

// Where a hand is at each tick, if it's up to `reach` out, both across and down.
fn trembling(spot: Vector, reach: F64, ticks: Int, seed: Int) -> List<Vector> {
  var rng = random.new(seed)
  List.filled_by(ticks, _ => spot + xy(rng.float() - 0.5, rng.float() - 0.5) * (2.0 * reach))
}

fn expect_lake(drops: [Drop], spot: Vector) {
  expect (levels_near(drops, spot, spot, 30).min() else 0) >= 240
}

test "a trembling hand makes a lake in six seconds" (seed: u16) {
  spot = xy(500, 300)
  expect_lake(rain_along(shower, trembling(spot, 3, 360, seed), seed: seed), spot)
}

test "a stroke that stops has a lake there, and one coat on either side" (seed: u16) {
  (from, stop, to) = (xy(200, 300), xy(500, 300), xy(800, 300))
  path = glide(from, stop, 200) + List.filled(360, stop) + glide(stop, to, 200)
  drops = rain_along(shower, path, seed: seed)
  expect_lake(drops, stop)
  expect_one_coat(drops, from, xy(350, 300))
  expect_one_coat(drops, xy(650, 300), to)
}

// Whether a cloud is held still in each tick of a path.
fn stillness_along(path: [Vector]) -> List<Bool> {
  var cloud = Cloud(shower, 0, 1), stillness = List<Bool>()
  for tick, point in path {
    _ = cloud.move_to(point, tick)
    stillness.push(cloud.is_held_still())
    _ = cloud.linger(tick)
  }

  stillness
}

test "a cloud that goes more than 10 from its stop has to wait another half second" {
  (distance, wait) = each((10.0, 0), (10.5, 30), (300.0, 30))
  path = List.filled(60, xy(500, 300)) + List.filled(60, xy(500.0 + distance, 300))
  expect stillness_along(path) == List.filled_by(120, tick => 30 <= tick < 60 or tick >= 60 + wait)
}

// Seven both across and down is just within 10.
test "however it arrives, a cloud is held still for as long as it trembles near its stop" (
  speed: Speed,
  seed: u16,
) {
  stop = xy(500, 300)
  arrival = glide(xy(400, 300), stop, F64(speed))
  departure = glide(xy(518, 300), xy(600, 300), F64(speed))
  stillness = stillness_along(arrival + trembling(stop, 7, 120, seed) + departure)
  expect not stillness[..arrival.size].has(true)
  expect not stillness[arrival.size + 29..arrival.size + 120].has(false)
  expect not stillness[arrival.size + 120..].has(true)
}
