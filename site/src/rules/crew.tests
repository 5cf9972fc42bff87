import ./vector { xy }

// Sends Huggins from x = 200 and Doris from x = 380, and lets a second and a half pass.
fn race(huggins_goal: Vector, doris_goal: Vector) -> Crew {
  var crew = Crew(1)
  crew.probes[0].set_off(huggins_goal)
  crew.probes[1].set_off(doris_goal)
  for tick in 0..90 { crew.step([], Ground(), tick) }
  crew
}

test "probes whose paths cross knock each other over" {
  crew = race(xy(600, 500), xy(45, 500))
  expect crew.probes[0].last_mishap?.cause == :collision(:doris)
  expect crew.probes[1].last_mishap?.cause == :collision(:huggins)
  expect crew.probes.map(probe => probe.falls) == [1, 1, 0, 0, 0]
}

test "probes whose paths don't cross keep running" {
  expect race(xy(800, 550), xy(980, 550)).probes.all(probe => probe.falls == 0)
}
