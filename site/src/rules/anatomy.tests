import ./pose { Fall, sprawl, standing }

fn posed(character: Character, pose: Pose, facing: Facing = :right) -> Figure {
  figure_of(character, Stance { hips: xy(500, 300), facing, pose })
}

test "a probe stands on its feet, with a gap between its legs" {
  for character in Character.all {
    figure = posed(character, standing())
    expect figure.covers(xy(500, 280)) and figure.covers(xy(525, 298.0 + hip_height))
    expect not figure.covers(xy(500, 328)) and not figure.covers(xy(525, 303.0 + hip_height))
  }
}

test "a faceplant goes the way that the probe was facing" {
  (ahead, behind) = (xy(580, 300), xy(420, 300))
  rightward = posed(:huggins, sprawl(:faceplant))
  leftward = posed(:huggins, sprawl(:faceplant), facing: :left)
  expect rightward.covers(ahead) and not rightward.covers(behind)
  expect leftward.covers(behind) and not leftward.covers(ahead)
}

test "every part is thick enough to keep a hollow dry" {
  for character in Character.all {
    expect posed(character, standing()).parts.all(part => part.radius > 4.0)
  }
}

test "the eyes stay inside the outline" {
  for character in Character.all {
    figure = posed(character, standing())
    for (center, radius) in eyes_of(character) {
      for degrees in 0..360 by 15 {
        expect figure.covers(xy(500, 300) + center + xy(radius, 0).rotated(F64(degrees)))
      }
    }
  }
}
