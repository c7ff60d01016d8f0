import ./helpers { steps }
import ./rules

test "each of the three things that move offers a way across" {
  expect find_crossing([:limit(:swing, 0)]) is not none
  expect find_crossing([:limit(:ride, 0)]) is not none
  expect find_crossing([:limit(:scoot, 0)]) is not none
}

test "there's no way across on cushions alone" {
  expect find_crossing([:limit(:swing, 0), :limit(:ride, 0), :limit(:scoot, 0)]) is none
}

test "it makes the detour that a ticket needs" {
  found = find_crossing([:limit(:swing, 0), :limit(:toss, 2), :ticket(:ride, :chair)])
    else panic("no way")
  expect found.any(step => step.after.underfoot() == :furniture(:chair))
}

test "it carries on from a route that's begun" {
  start = steps(">^^^>>>")
  found = find_crossing([], start) else panic("no way")
  expect found[..start.size] == start
}

test "it gives up at its bound" { expect find_crossing([], bound: 10) is none }

// The search checks its own answer, and panics if that's wrong.
test "whatever it finds obeys all of the rules together" (picks: [u8; 5]) {
  all_rules = rules.catalog()
  chosen = picks.map(pick => all_rules[pick % all_rules.size])
  if find_crossing(chosen, bound: 2_000) is some(found) { expect is_crossing(found, chosen) }
}
