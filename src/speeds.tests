import ./floor { Floor }

// Returns a line whose shoulder operator took these times over bundles of 20 shirts.
fn timed(times: [Duration]) -> Floor {
  var line = floor.staffed()
  for at, time in times {
    line.run(["CUT {at + 1} 20"])
    line.sew_for(time, "shoulder", at + 1)
  }

  line
}

fn shoulder_rate(line: Floor) -> Int { line.state.balance(line.now).rate(:shoulder) }

test "an operator's speed is the median of their last five bundles" {
  expect shoulder_rate(timed([10m])) == 120
  expect shoulder_rate(timed([10m, 5m])) == 120
  expect shoulder_rate(timed([10m, 50m, 12m])) == 100
  expect shoulder_rate(timed([10m, 10m, 10m, 10m, 10m, 5m, 5m])) == 120
  expect shoulder_rate(timed([10m, 10m, 10m, 10m, 10m, 5m, 5m, 5m])) == 240
}

test "a timing that can't be from sewing is left out" {
  expect shoulder_rate(timed([each(0s, -5m, 19s, 201m, 24h * 365 * 1_000)])) == 180
  expect shoulder_rate(timed([20s])) == 3_600
  expect shoulder_rate(timed([200m])) == 6
}

test "a timing counts for two hours, whichever way the clock goes" {
  var line = timed([10m])
  direction = each(1, -1)
  line.now += 2h * direction
  expect shoulder_rate(line) == 120
  line.now += 1s * direction
  expect shoulder_rate(line) == 180
}

test "an operator who hasn't been timed is taken to match those who have" {
  var line = timed([10m])
  line.hire("ann", "shoulder")
  expect shoulder_rate(line) == 240

  line.run(["OUT shoulder", "REMOVE OPERATOR shoulder"])
  expect shoulder_rate(line) == 180
}

test "rework isn't timed" {
  var line = timed([10m])
  line.run(["TAKE neck 1", "REWORK neck 1 shoulder 1"])
  line.sew_for(5m, "shoulder", 1)
  expect shoulder_rate(line) == 120
}
