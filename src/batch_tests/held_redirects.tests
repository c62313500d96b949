// A redirect to a listed server waits for that server's limit, and nobody is blamed for that.
import fake_net
import ../estimate { Timing }
import ../pace { Rate }
import ../scheduler { Policy }
import ./fake_servers { Fake, Leg, Reaction, dead, healthy, moved, refusing, to }
import ./generated { BatchSize, Crowd, Few, Relay, SmallRate }
import ./runs { confirming, defaults, play, policy, run_batch, timing }

with fake_net

test "a server that redirects to itself gets no more than its limit, and isn't blamed for that" {
  rate: Rate = each(1, 5)
  run = run_batch([moved([to(0)], :reply(10), rate)], 20, parallel: 8)
  expect run.found_all() and run.peak_rate(0) == rate and run.took < 40s * 102 / 100 / rate
  expect run.numbers(0).0 == 20ms and run.failures() == [0] and run.requests() == [20]
}

test "a server that's redirected to stays within its limit, and counts only its own attempts" {
  fakes = [moved([to(1)], :reply(10)), Fake { script: [:reply(100)], rate: 2 }]
  run = run_batch(fakes, 20, parallel: 8)
  expect run.found_all() and run.peak_rate(1) == 2 and run.failures() == [0, 0]
  expect run.numbers(0).0 == 20ms and run.numbers(1).0 == 100ms
  expect run.requests() == [0, 1].map(server => run.route().count(asked => asked == server))[..]
}

test "two servers that redirect to each other don't hold each other's places" {
  run = run_batch([moved([to(1)], :reply(10), 1), moved([to(0)], :reply(10), 1)], 6, parallel: 6)
  expect run.found_all() and run.failures() == [0, 0] and run.peak_rate(each(0, 1)) == 1
}

test "a trip that's held for longer than the ceiling still gives its record" {
  fakes = [moved(List.filled(10, to(0)), :reply(10), 1)]
  run = run_batch(fakes, 1, rules: Policy { ..policy, redirects: 10, attempts: 1 })
  expect run.found_all() and run.took == 10s + 110ms and run.numbers(0) == (110ms, 55ms, 330ms, 0)
}

test "a wait goes on from where it stood when its redirect was held" {
  fakes = [
    moved([Leg { after_ms: 400, to: 0 }], :ignore, 1),
    Fake { script: [:ignore, :reply(10)] },
  ]
  run = run_batch(fakes, 1)
  expect run.route() == [0, 1, 1] and run.times() == [0, 400, 1900] and run.failures() == [1, 1]
}

test "a held redirect still gives its record, which is a sample unless its name has since failed" {
  (other, estimate): (Reaction, Duration) = each((:not_found(10), 20ms), (:unavailable, 300ms))
  run = run_batch(
    [moved([to(0)], :reply(10), 1), Fake { script: [other] }],
    1,
    rules: confirming(2),
  )
  expect run.found_all() and run.times() == [0, 10] and run.took == 1020ms
  expect run.numbers(0).0 == estimate and run.failures()[0] == 0
}

test "a name that has moved on from a held redirect is a sample where it's found" {
  run = run_batch([moved([to(0)], :reply(10), 1), healthy], 1)
  expect run.took == 410ms and run.hops.is_empty() and run.numbers(1).0 == 400ms
  expect run.requests() == [1, 1] and run.failures() == [0, 0]
}

test "servers that all redirect to one don't spend its limit on copies of a name" {
  fakes = [Fake { script: [:reply(20)], rate: 10 }] + List.filled(12, moved([to(0)], :reply(20)))
  run = run_batch(fakes, 100, parallel: each(1, 8, 64), rules: defaults)
  expect run.found_all() and run.failures().sum() == 0 and run.peak_rate(0) == 10
  expect run.hops.size + run.requests()[0] == 100 and run.took < 10s
}

test "names go to another server while one's redirects are waiting" {
  fakes = [moved([to(1)], :reply(10)), Fake { script: [:reply(500)], rate: 1 }, healthy]
  run = run_batch(fakes, 100, parallel: 8)
  expect run.found_all() and run.took < 15s
}

test "names don't wait behind a redirect while another server is idle" {
  target = each(Fake { script: [:reply(20)] }, refusing, dead)
  fakes = [
    moved([to(1)], target.script[0]),
    Fake { ..target, rate: 1 },
    Fake { script: [:reply(50)], rate: 100 },
  ]

  run = run_batch(fakes, 200, parallel: 128, rules: defaults)
  expect run.found_all() and run.took < 10s and run.peak_rate(1) <= 1
}

test "names wait behind a redirect if no other server is listed, and that's nobody's failure" {
  fakes = [moved([to(1)], :reply(20)), Fake { script: [:reply(20)], rate: 1 }]
  run = run_batch(fakes, 16, parallel: 16, rules: defaults)
  expect run.found_all() and run.failures() == [0, 0] and run.peak_rate(1) == 1 and run.took < 17s
}

test "a redirect that's waiting is given up when its name is answered, and holds nobody up" {
  fakes = [moved([Leg { after_ms: 950, to: 0 }], :reply(10), 1), Fake { script: [:reply(100)] }]
  expect run_batch(fakes, 1).took == 1s

  fakes_after = [Fake { script: [:reply(1000), :reply(10)] }, moved([to(1)], :reply(10), 1)]
  run = run_batch(fakes_after, 1)
  expect run.took == 1s and run.hops.is_empty() and run.failures() == [1, 0]
}

test "a redirect that connects after its wait doesn't bunch up with later requests" {
  slow = Fake { ..moved([], :reply(10), 1), dials: [:delay(2500), :delay(0)] }
  run = run_batch([moved([to(1)], :reply(10)), slow], 1)
  expect run.found_all() and run.peak_rate(1) == 1 and run.took == 2520ms
}

test "however long redirects wait for a limit, a server is judged only by its trips" (
  relays: [Relay; 3],
  count: BatchSize,
  parallel: SmallRate,
  sockets: Few?,
) {
  rules = Policy { ..policy, timing: Timing { ..timing, ceiling: 200ms }, attempts: 1 }
  run = run_batch(relays[..].map(relay => relay.fake()), count, parallel, rules, sockets else 1000)
  expect run.found_all() and run.failures() == [0, 0, 0]

  // A name is sent to a second server only from a redirect that a limit could have held.
  expect run.requests().sum() >= count
  for at, arrival in run.arrivals {
    if run.arrivals[at + 1..].any(later => later.name == arrival.name) {
      expect arrival.legs.any(leg => leg.to >= 0)
    }
  }

  for server, relay in relays {
    estimate = run.results.servers[server].estimate
    expect run.peak_rate(server) <= relay.rate
    expect not estimate.is_measured or estimate.smoothed == 1ms * relay.each_ms * relay.requests
  }
}

test "wherever redirects lead, no name waits for a limit while a server has room" (
  relays: [Relay; 3],
  rounds: Few,
  parallel: Crowd,
) {
  fakes = relays[..].map(relay => relay.fake()) + [Fake { script: [:reply(199)] }]
  run = run_batch(fakes, rounds * parallel, parallel)
  expect run.found_all() and run.failures() == [0, 0, 0, 0]
  for server, fake in fakes { expect run.peak_rate(server) <= fake.rate }

  // At worst, a name spends less than the floor on a trip from each server.
  expect run.took <= timing.floor * fakes.size * rounds
}

fn tangle() -> List<Fake> {
  [moved([to(1), to(0)], :reply(10), 2), moved([to(0)], :reply(950), 1)]
}

test "in any order of tasks, servers that redirect to each other give every record" {
  run = simulate(only: [], () => play(tangle(), 4, 4, policy, sockets: 3))
  expect run.found_all() and run.peak_sent(0) <= 2 and run.peak_sent(1) <= 1
}

test "whatever the network loses, redirects flood no server" {
  run = simulate(() => play(tangle(), 3, 3, policy))
  expect run.peak_sent(0) <= 2 and run.peak_sent(1) <= 1
}
