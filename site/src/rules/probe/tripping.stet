// A probe chases its banana, trips on it, and waits to be printed.
part of probe

// One that was tripped on purpose waits long enough for the artist to fetch a cloud.
const tripped_ticks = 720

pub fn Probe.can_be_tempted(self) -> Bool {
  if @banana is not none { return false }
  @is_free()
    or @activity is :startled | :galloping(_) | :gawking | :measuring
    or @activity is :hurrying_home | :at_attention
}

pub fn Probe.is_chasing_banana(self) -> Bool { @activity == :chasing_banana }

pub fn Probe.accept_banana(edit self, spot: Vector) { @banana = spot }

// One that was chasing it goes home.
pub fn Probe.give_up_banana(edit self) -> Vector? {
  if @is_chasing_banana() { @begin(:going_home) }
  @banana.take()
}

// It ends up on its head just over the banana, so that the artist can place a silhouette.
fn Probe.chase_banana(edit self, tick: Int) {
  banana = @banana else panic("it only chases a banana of its own")
  @run_toward(banana - xy(0, hip_height))
  if not @treads_on(banana) { return }
  @velocity = (banana - @feet()) / tumble_slide
  @fall_over(Mishap { fall: :headstand, cause: :banana, tick })
  @banana = none
}

fn Probe.treads_on(self, banana: Vector) -> Bool { @feet().distance_to(banana) <= 25.0 }

// Unlike `awaits_print`, this is still so once the wait is over, until its next fall.
fn Probe.last_fell_on_banana(self) -> Bool { @last_mishap?.cause == :banana }

// A tripped probe lies there until rain or light lands on it, or its time is up.
fn Probe.wait_for_print(edit self, sky: [Drop], tick: Int) {
  trip = @last_mishap else return
  is_time_up = tick - trip.tick >= tumble_ticks + tripped_ticks
  if is_time_up or @is_splashed(sky, tick) { @awaits_print = false }
}

// Whether it blocks any rain or light that lands at this tick.
fn Probe.is_splashed(self, sky: [Drop], tick: Int) -> Bool {
  landing = sky.filter(drop => drop.lands == tick and is_near(drop, @stance.hips, splash_range))
  if landing.is_empty() { return false }
  figure = @figure()
  landing.any(drop => {
    hollows_around(drop.x, drop.y, drop.spread)
      .any(hollow => reaches(drop, hollow) and figure.covers(center_of(hollow)))
  })
}
