import /test/playing { by_door }
import ./helpers { steps }

test "a crossing has to start on the sofa, skip nothing, obey every rule and arrive" {
  route = steps(by_door)
  expect is_crossing(:monday, route, []) and is_crossing(:monday, route, [:limit(:ride, 0)])
  expect not is_crossing(:monday, route, [:limit(:ride, 0), :limit(:swing, 1)])
  expect not is_crossing(:monday, [], []) and not is_crossing(:monday, route[..route.size - 1], [])
  expect not is_crossing(:monday, route[1..], [])
    and not is_crossing(:monday, route[..3] + route[4..], [])
}

test "a made-up step isn't possible" {
  var step = steps("^")[0]
  step.after.boy.column = 10
  expect not is_possible(:monday, [step])
}
