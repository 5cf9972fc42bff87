// Turns the browser's frames into the world's ticks.
import ./rules/drop { ticks_per_second }
import ./studio

pub fn keep_time() {
  var last_frame = await Window.next_frame()

  // On most screens a frame is worth one tick, give or take a little. Starting from half a tick
  // keeps that little from giving one frame no ticks and the next one two.
  var ticks_owed = 0.5
  loop {
    now = await Window.next_frame()

    // A hidden tab gets no frames, so a long gap counts as a short one.
    ticks_owed += min(now - last_frame, 250.0) * F64(ticks_per_second) / 1000.0
    last_frame = now
    while ticks_owed >= 1.0 {
      studio.pass_tick()
      ticks_owed -= 1.0

      // A film that's behind stays behind, so that no frame has more than one shot to work out.
      if studio.replay.is_between_shots() { ticks_owed = ticks_owed.floor_mod(1.0) }
    }
  }
}
