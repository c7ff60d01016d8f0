// The hints are tested in whole games, in game.tests and screen/hints.tests.

// The same hints, with their count back at 0.
pub fn uncounted(hints: Hints) -> Hints { Hints { ..hints, count: 0 } }
