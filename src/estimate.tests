const timing = Timing { initial: 300ms, floor: 200ms, ceiling: 5s }

fn after_all(events: [Event]) -> Estimate {
  var estimate = Estimate.initial(timing)
  for event in events { estimate = estimate.after(event, timing) }
  estimate
}

fn Estimate.numbers(self) -> (Duration, Duration, Duration) { (@smoothed, @variance, @wait) }

test "an unmeasured server waits three times the initial estimate" {
  expect after_all([]).numbers() == (300ms, 150ms, 900ms)
}

test "the first sample replaces the initial estimate, and later ones are smoothed" {
  expect after_all([:reply(100ms, false)]).numbers() == (100ms, 50ms, 300ms)
  expect after_all([:reply(100ms, false), :reply(180ms, false)]).numbers()
    == (110ms, 57500us, 340ms)
  expect after_all([:reply(100ms, false), :reply(20ms, false)]).numbers() == (90ms, 57500us, 320ms)
}

test "a computed wait stops at the floor and at the ceiling" {
  expect after_all([:reply(0s, false)]).wait == 200ms
  expect after_all([:reply(4s, false)]).wait == 5s
}

test "a steady server keeps a margin" {
  expect after_all(List.filled(200, Event.reply(500ms, false))).wait == 750ms
}

test "timeouts double the wait up to the ceiling" {
  waits = [1, 2, 3, 100].map(count => after_all(List.filled(count, Event.timeout)).wait)
  expect waits == [1800ms, 3600ms, 5s, 5s]
}

test "a doubled wait outlasts errors and replies to resent requests" {
  var events: List<Event> = [:reply(100ms, false), :timeout, :error, :reply(1ms, true)]
  expect after_all(events).numbers() == (100ms, 50ms, 600ms)

  events.push(:reply(100ms, false))
  expect after_all(events).numbers() == (100ms, 37500us, 250ms)
}

test "a floor that equals the ceiling fixes the wait" {
  fixed = Timing { initial: 1h, floor: 1s, ceiling: 1s }
  event = each(Event.timeout, Event.error, Event.reply(1ms, false), Event.reply(1h, false))
  expect Estimate.initial(fixed).after(event, fixed).wait == 1s
}
