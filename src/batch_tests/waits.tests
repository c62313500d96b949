// How a server's estimate and wait are learned, and when a name is sent again.
import fake_net
import ../batch { Lookup }
import ../estimate { Timing }
import ../scheduler { Policy }
import ./fake_servers { Fake, Reaction }
import ./runs { defaults, policy, run_batch, timing, url_of }

with fake_net

test "the fastest server gets the batch, once each has been measured" {
  run = run_batch([Fake { script: [:reply(250)] }, Fake { script: [:reply(20)] }], 5)
  expect run.route() == [0, 1, 1, 1, 1] and run.found_all()
  expect run.numbers(0) == (250ms, 125ms, 750ms, 0)
}

test "a silent server's wait doubles up to the ceiling, and then the name is given up" {
  run = run_batch([Fake { script: [:ignore] }], 1, rules: Policy { ..policy, attempts: 6 })
  expect run.times() == [0, 900, 2700, 6300, 11_300, 16_300]
  expect run.results.lookups
    == [Lookup { name: "n0", server: url_of(0), verdict: :unanswered(:timeout) }]
  expect run.numbers(0) == (300ms, 150ms, timing.ceiling, 6)
}

test "a reply to a resent request leaves the estimate and the doubled wait alone" {
  lossy = Fake { script: [:reply(100), :ignore, :reply(7), :reply(100)] }
  resent = run_batch([lossy], 2)
  expect resent.times() == [0, 100, 400] and resent.found_all()
  expect resent.numbers(0) == (100ms, 50ms, 600ms, 1)
  expect run_batch([lossy], 3).numbers(0) == (100ms, 37500us, 250ms, 1)
}

test "a server that's slower than its first wait is still measured" {
  run = run_batch([Fake { script: [:reply(1500)] }], 2)
  expect run.times() == [0, 900, 1500] and run.found_all()
  expect run.numbers(0) == (1500ms, 750ms, 4500ms, 1)
}

test "a steady server that slows down a little has no timeouts" {
  script = List.filled(40, Reaction.reply(400)) + List.filled(8, Reaction.reply(480))
  run = run_batch([Fake { script }], 48, parallel: 8)
  expect run.found_all() and run.results.servers[0].failures == 0
}

test "a query moves on when the wait runs out, and at once after an error" {
  fakes = [
    Fake { script: [:ignore] },
    Fake { script: [:unavailable] },
    Fake { script: [:reply(9)] },
  ]
  run = run_batch(fakes, 1)
  expect run.route() == [0, 1, 2] and run.times() == [0, 900, 905]
  expect run.results.lookups[0].server == url_of(2)
  expect run.numbers(1) == (300ms, 150ms, 900ms, 1) and run.numbers(2) == (300ms, 150ms, 900ms, 0)
}

test "a dropped server starts again from the initial estimate and wait" {
  fakes = [Fake { script: [:reply(10), :ignore, :ignore] }, Fake { script: [:ignore, :reply(10)] }]
  run = run_batch(fakes, 2, rules: Policy { ..policy, cache_size: 1, attempts: 2 })
  expect run.route() == [0, 0, 1, 0, 1] and run.times() == [0, 10, 210, 1110, 2010]
  expect not run.results.servers[0].is_cached and run.numbers(0) == (300ms, 150ms, 900ms, 2)
}

test "a name whose requests all end in errors is given up at the last error" {
  run = run_batch([Fake { script: [:unavailable] }], 1, rules: defaults)
  expect run.times() == [0, 900, 1800, 2700] and run.took == 2705ms
}

test "a long wait runs for all of its length" {
  rules = Policy { ..policy, timing: Timing { ..timing, floor: 10m, ceiling: 1h }, attempts: 2 }
  run = run_batch(List.filled(2, Fake { script: [:ignore] }), 1, rules: rules)
  expect run.times() == [0, 600_000, 1_200_000, 2_400_000] and run.took == 100m
}
