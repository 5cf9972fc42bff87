import ./anatomy { Facing, Stance, figure_of }
import ./cast { Character }
import ./cloud { Rain, largest_radius, smallest_radius }
import ./pose { Fall, Pose, limb, sprawl }
import ./scenes { stroke }
import ./vector { xy }

fn reach_of(character: Character, pose: Pose, facing: Facing = :right) -> F64 {
  figure_of(character, Stance { hips: xy(500, 300), facing, pose }).reach
}

test "no cloud's splash from outside the splash range can touch a probe in mid-kick" {
  var widest = 0.0
  for rain in Rain.all {
    for radius in smallest_radius..=largest_radius {
      for drop in stroke(rain, radius, xy(500, 300), xy(500, 300), 0) {
        widest = max(widest, F64(drop.spread))
      }
    }
  }

  for character in Character.all {
    for fall in Fall.all {
      expect reach_of(character, sprawl(fall)) + widest < splash_range
      for age in 0..100 {
        expect reach_of(character, sprawl(fall).flailing(age, 40)) + widest < splash_range
      }
    }
  }
}

// The proof takes this for granted, since the prover can't follow sines.
test "no way of holding its limbs takes a probe past the longest reach" {
  for character in Character.all {
    for swing in 0..360 by 5 {
      for bend in 0..360 by 15 {
        held = limb(F64(swing), F64(bend))
        pose = Pose {
          tilt: F64(swing + bend),
          back_leg: held,
          front_leg: held,
          back_arm: held,
          front_arm: held,
        }

        expect Facing.all.all(facing => reach_of(character, pose, facing: facing) <= longest_reach)
      }
    }
  }
}
