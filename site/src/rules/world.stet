// Everything that Undo restores is in one value, which only time and the artist's deeds change.
import ./crew {
  Crew, are_crisp, count_called_out, have_held_posts, have_time_to_fall, have_kept_still,
}
import ./drop { Drop, widest_spread }
import ./probe { tumble_ticks }
import ./vector { Vector }
import ./wisp { Wisp, wisp_ticks, wisps_from }
import ./ground { Ground, hollow_count, is_dried, is_sheltered, level_after_all, only_light_dries }

// Something that the artist does. A stroke releases drops, which may be of rain or of light. The
// whistle calls the probes home, or dismisses them if they've been called.
pub type Deed = release(List<Drop>) | banana(Vector) | whistle | dry_out

pub type World {
  pub readonly tick: Int = 0,
  pub readonly ground: Ground,
  pub readonly sky: List<Drop> = [],
  pub readonly wisps: List<Wisp> = [],
  pub readonly crew: Crew,
}
  claim every drop in @sky { drop.lands > @tick and drop.spread <= widest_spread }
  // It's never too late for a probe to be lying down when the rain reaches it.
  claim have_time_to_fall(@crew.probes, @sky, @tick)

pub World is Equal

pub fn World.new(take picture: Ground, take crew: Crew) -> World {
  require crew.probes.all(probe => probe.activity is not :tumbling(_, _))

  World { ground: picture, crew }
}

pub fn World.bananas(self) -> List<Vector> { @crew.bananas() }

pub fn World.apply(edit self, deed: Deed) {
  // A new drop has to hang for longer than a fall takes, and mustn't splash further than a probe
  // looks.
  require if deed is :release(drops) {
    drops.all(drop => drop.lands > @tick + tumble_ticks and drop.spread <= widest_spread)
  }

  // A stroke's drops all go into the sky, and only drying out takes anything away.
  claim match deed {
    :release(drops) => @sky == old @sky + drops and @ground == old @ground
    :banana(_) | :whistle => @sky == old @sky and @ground == old @ground
    :dry_out => @is_blank()
  }

  // Only the whistle calls or dismisses the probes.
  claim (@crew.is_called != old @crew.is_called) == (deed is :whistle)

  match deed {
    :release(drops) => @sky.extend(drops)
    :banana(spot) => @crew.drop_banana(spot)
    :whistle => @crew.whistle()
    :dry_out => {
      @ground = Ground()
      @sky.clear()
      @wisps.clear()
      @crew.clear_bananas()
      @crew.set_falls([])
    }
  }
}

// Lets one tick pass. The probes move first, so the pose that blocks a drop is the one that's
// shown.
pub fn World.step(edit self) {
  spec due = (old @sky).filter(drop => drop.lands <= old @tick + 1)
  claim @tick == old @tick + 1

  // A drop hangs until its time, and then it's gone.
  claim @sky == (old @sky).filter(drop => drop.lands > @tick)

  // A hollow in the open gets all the rain that's due, up to its brim, and then all the light.
  claim every hollow in 0..hollow_count {
    wetted = level_after_all(old @ground.levels[hollow], hollow, due, @crew.figures())
    is_dried(wetted, @ground.levels[hollow], hollow, due, @crew.figures())
  }

  // Neither time, rain nor a probe ever takes away what has been drawn.
  claim only_light_dries(old @ground, @ground, old @sky)

  // Nothing changes under a probe, and light never adds rain.
  claim every hollow in 0..hollow_count {
    (before, after) = (old @ground.levels[hollow], @ground.levels[hollow])
    if is_sheltered(hollow, @crew.figures()) {
      after == before
    } else if due.all(drop => drop.is_glint()) {
      after <= before
    }
  }

  // Nothing makes a fallen probe stir, from the first drop of a shower to the last.
  claim have_kept_still(old @crew.probes, @crew.probes, old @sky, @tick, old @crew.is_called)

  // Every probe that rain lands near has fallen in time.
  claim are_crisp(old @crew.probes, @crew.probes, old @sky, @tick)

  // The whistle stays as it is, and under it only a banana takes a probe from its post.
  claim @crew.is_called == old @crew.is_called
  claim if @crew.is_called and old @crew.waiting_bananas.is_empty() {
    have_held_posts(old @crew.probes, @crew.probes)
  }

  // Each probe that a banana calls out uses one up, so no banana ever calls out a second.
  claim if @crew.is_called {
    count_called_out(old @crew.probes, @crew.probes) + @crew.waiting_bananas.size
      <= old @crew.waiting_bananas.size
  }

  @crew.hand_out_banana(@sky, @tick)
  @tick += 1
  @wisps.retain(wisp => @tick - wisp.born < wisp_ticks)
  spec sent = @crew.probes
  @crew.step(@sky, @ground, @tick)
  prove if @crew.is_called {
    count_called_out(old @crew.probes, @crew.probes) <= count_called_out(old @crew.probes, sent)
  }

  prove are_crisp(sent, @crew.probes, @sky, @tick)
  prove are_crisp(old @crew.probes, @crew.probes, @sky, @tick)
  @crew.take_back_bananas()
  landing = @sky.filter(drop => drop.lands <= @tick)
  if landing.is_empty() { return }
  @sky.retain(drop => drop.lands > @tick)
  figures = @crew.figures()
  @ground.catch_drops(landing, figures)
  @wisps.append(wisps_from(landing, @ground, figures, @tick))
  @ground.catch_light(landing, figures)
}

// The world as it will be once the last drop of rain or light has landed.
pub fn World.after_the_rain(self) -> World {
  claim result.sky.is_empty()
  claim only_light_dries(@ground, result.ground, @sky)

  var later = self
  while not later.sky.is_empty() {
    invariant every drop in later.sky { @sky.has(drop) }
    invariant only_light_dries(@ground, later.ground, @sky)

    later.step()
  }

  later
}

// Takes in the change that was made elsewhere to the puddles and the counts of falls.
pub fn World.take_in(edit self, before: World, after: World) {
  @ground.take_in(before.ground, after.ground)
  @crew.take_in(before.crew, after.crew)
}

// Whether drying out has nothing to take away. `bananas` is the list that's painted.
pub fn World.is_blank(self) -> Bool {
  spec has_no_rain = @sky.is_empty() and every level in @ground.levels { level == 0 }
  spec has_no_falls = every probe in @crew.probes { probe.falls == 0 }
  claim result == (has_no_rain and has_no_falls and @bananas().is_empty())

  @sky.is_empty()
    and @bananas().is_empty()
    and @ground.is_dry()
    and @crew.probes.all(probe => probe.falls == 0)
}

// Whether nothing more will happen until the artist does something.
pub fn World.is_at_rest(self) -> Bool {
  @sky.is_empty() and @wisps.is_empty() and @bananas().is_empty() and @crew.is_settled()
}
