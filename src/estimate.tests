const timing = Timing { initial: 300ms, floor: 200ms, ceiling: 5s }

fn after_all(observations: [Observation]) -> Estimate {
  var estimate = Estimate.initial(timing)
  for observation in observations { estimate = estimate.after(observation, timing) }
  estimate
}

fn Estimate.numbers(self) -> (Duration, Duration, Duration) { (@smoothed, @variance, @wait) }

test "an unmeasured server waits three times the initial estimate" {
  expect after_all([]).numbers() == (300ms, 150ms, 900ms)
}

test "the first sample replaces the initial estimate, and later ones are smoothed" {
  expect after_all([:sample(100ms)]).numbers() == (100ms, 50ms, 300ms)
  expect after_all([:sample(100ms), :sample(180ms)]).numbers() == (110ms, 57500us, 340ms)
  expect after_all([:sample(100ms), :sample(20ms)]).numbers() == (90ms, 57500us, 320ms)
}

test "a computed wait stops at the floor and at the ceiling" {
  expect after_all([:sample(0s)]).wait == 200ms
  expect after_all([:sample(4s)]).wait == 5s
}

test "a steady server keeps a margin" {
  expect after_all(List.filled(200, Observation.sample(500ms))).wait == 750ms
}

test "timeouts double the wait up to the ceiling" {
  waits = [1, 2, 3, 100].map(count => after_all(List.filled(count, Observation.timeout)).wait)
  expect waits == [1800ms, 3600ms, 5s, 5s]
}

test "a floor that equals the ceiling fixes the wait" {
  fixed = Timing { initial: 1h, floor: 1s, ceiling: 1s }
  observation = each(Observation.timeout, Observation.sample(1ms), Observation.sample(1h))
  expect Estimate.initial(fixed).after(observation, fixed).wait == 1s
}
