// How a probe holds itself. Angles are in degrees, for a probe that faces right.

// `swing` is 0 for a limb that hangs straight down, and 90 for one that points ahead. `bend` adds
// to that at the knee or the elbow.
pub data Limb { swing: F64, bend: F64 }

pub fn limb(swing: F64, bend: F64) -> Limb { Limb { swing, bend } }

pub fn Limb.toward(self, goal: Limb, share: F64) -> Limb {
  limb(@swing + (goal.swing - @swing) * share, @bend + (goal.bend - @bend) * share)
}

// `tilt` is 90 for a probe that's flat on its face, and -90 for one on its back.
pub data Pose { tilt: F64, back_leg: Limb, front_leg: Limb, back_arm: Limb, front_arm: Limb }

fn pose(tilt: F64, legs: (Limb, Limb), arms: (Limb, Limb)) -> Pose {
  Pose { tilt, back_leg: legs.0, front_leg: legs.1, back_arm: arms.0, front_arm: arms.1 }
}

pub fn Pose.toward(self, goal: Pose, share: F64) -> Pose {
  pose(
    @tilt + (goal.tilt - @tilt) * share,
    (@back_leg.toward(goal.back_leg, share), @front_leg.toward(goal.front_leg, share)),
    (@back_arm.toward(goal.back_arm, share), @front_arm.toward(goal.front_arm, share)),
  )
}

// Swings between -1 and 1, once in each `period` of ticks.
fn wave(tick: Int, period: Int) -> F64 {
  (360.0 * F64(tick % period) / F64(period)).to_radians().sin()
}

// Each limb has its own rhythm, so that no two moments of a flail look alike.
pub fn Pose.flailing(self, tick: Int, degrees: F64) -> Pose {
  pose(
    @tilt,
    (@back_leg.shaken(tick, 19, degrees), @front_leg.shaken(tick, 23, degrees)),
    (@back_arm.shaken(tick, 17, degrees), @front_arm.shaken(tick, 26, degrees)),
  )
}

fn Limb.shaken(self, tick: Int, period: Int, degrees: F64) -> Limb {
  limb(@swing + degrees * wave(tick, period), @bend + 1.5 * degrees * wave(tick + 5, period))
}

pub fn standing() -> Pose {
  pose(0, (limb(-16, 12), limb(18, -14)), (limb(-38, 24), limb(38, -16)))
}

// Its heels are together, and its dipstick is at its brow.
pub fn saluting() -> Pose {
  pose(0, (limb(12, -12), limb(-12, 12)), (limb(-24, 24), limb(104, 112)))
}

pub fn startled() -> Pose {
  pose(-12, (limb(-50, 60), limb(55, -60)), (limb(-125, -25), limb(125, 25)))
}

pub fn galloping(tick: Int) -> Pose {
  pose(
    24.0 + 7.0 * wave(tick, 10),
    (stride(tick, 20, 75), stride(tick + 10, 20, 75)),
    (limb(-85.0 + 30.0 * wave(tick, 20), -25), limb(115.0 + 15.0 * wave(tick, 10), 10)),
  )
}

pub fn trotting(tick: Int) -> Pose {
  pose(
    4.0 + 7.0 * wave(tick, 28),
    (stride(tick, 28, 38), stride(tick + 14, 28, 38)),
    (limb(-45.0 + 15.0 * wave(tick, 28), 25), limb(45.0 - 15.0 * wave(tick, 28), 25)),
  )
}

// The knee folds as the leg comes forward.
fn stride(tick: Int, period: Int, degrees: F64) -> Limb {
  limb(
    degrees * (0.3 + wave(tick, period)),
    -0.6 * degrees * (1.0 + wave(tick + period / 4, period)),
  )
}

pub fn skidding(tick: Int) -> Pose {
  pose(-30, (limb(-20, 35), limb(35, 0)), (limb(-120, -20), limb(130, 20))).flailing(tick, 14)
}

// It leans back to stare at the rain, on one leg, and only just keeps its balance.
pub fn gawking(tick: Int) -> Pose {
  sway = wave(tick, 64)
  pose(
    -12.0 + 15.0 * sway,
    (limb(-14.0 + 15.0 * sway, 4), limb(40.0 - 30.0 * sway, -35)),
    (limb(-100.0 - 35.0 * sway, -20), limb(140.0 - 15.0 * sway, 25)),
  )
}

pub fn measuring(tick: Int) -> Pose {
  dip = wave(tick, 30)
  pose(
    52.0 + 8.0 * dip,
    (limb(-15, -20), limb(85, -45)),
    (limb(-70, -30), limb(80.0 + 10.0 * dip, -18)),
  )
}

pub type Fall = faceplant | backflop | starfish | splits | cartwheel | sit | headstand

// The pose that a fall ends in. The limbs keep clear of the body, so that they show in a
// silhouette.
pub table sprawl(fall: Fall) -> Pose {
  :faceplant => pose(88, (limb(-28, -25), limb(24, -5)), (limb(-72, -25), limb(72, 25)))
  :backflop  => pose(-92, (limb(-15, 5), limb(42, 10)), (limb(-65, -25), limb(85, 15)))
  :starfish  => pose(-35, (limb(-38, 0), limb(38, 0)), (limb(-92, 0), limb(92, 0)))
  :splits    => pose(10, (limb(-62, -16), limb(62, 16)), (limb(-95, -30), limb(95, 30)))
  :cartwheel => pose(485, (limb(-35, -25), limb(45, -20)), (limb(-75, -30), limb(95, -20)))
  :sit       => pose(-55, (limb(-5, 10), limb(55, -20)), (limb(-70, 25), limb(90, 20)))
  :headstand => pose(180, (limb(-32, 4), limb(32, -4)), (limb(-80, -25), limb(80, 25)))
}
