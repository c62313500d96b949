// Servers that are dead or have a bad moment are passed over, and get further chances.
import fake_net
import ../estimate { Timing }
import ../scheduler { Policy }
import ./fake_servers { Fake, Outage, Reaction, dead, healthy, refusing }
import ./generated { CacheSize, Crowd, DeadCount, Pause, Position, SmallRate }
import ./runs { defaults, policy, run_batch, timing, url_of }

with fake_net

test "a name takes turns between failing servers that have the same wait" {
  fakes = [Fake { script: [:ignore] }, Fake { script: [:ignore, :reply(10)] }]
  rules = Policy { ..policy, timing: Timing { ..timing, floor: timing.ceiling } }
  run = run_batch(fakes, 1, rules: rules)
  expect run.route() == [0, 1, 0, 1] and run.found_all()
}

// Until its first timeout it has the initial estimate, which is the better one, so it gets a query
// from each of the four tasks.
test "a server that's down takes little of a long batch" {
  run = run_batch([Fake { script: [:ignore] }, Fake { script: [:reply(400)] }], 100, parallel: 4)
  expect run.found_all() and run.results.servers[0].requests == 4
}

test "silent servers are passed over when there are more than the cache holds" {
  silent = List.filled(17, dead)
  run = run_batch(each(silent + [healthy], [healthy] + silent), 100, parallel: 8, rules: defaults)
  expect run.found_all() and run.took <= 15s
}

test "servers that give errors are passed over when there are more than the cache holds" {
  fakes = List.filled(17, Fake { script: [:unavailable], rate: 100 }) + [healthy]
  run = run_batch(fakes, 100, parallel: 8, rules: defaults)
  expect run.found_all() and run.results.servers.sum(summary => summary.requests) <= 200
}

test "a server that failed and was dropped is passed over, and reported as starting afresh" {
  run = run_batch([dead, healthy], 5, rules: Policy { ..defaults, cache_size: 1 })
  expect run.found_all() and run.results.lookups.all(lookup => lookup.server == url_of(1))
  expect run.numbers(0) == (300ms, 150ms, 900ms, 1)
  expect run.results.servers[0].requests == 1 and not run.results.servers[0].is_cached
}

test "a server that failed and was dropped gets another chance" {
  recovering = Fake { script: [Reaction.ignore] + List.filled(60, Reaction.reply(20)), rate: 100 }
  run = run_batch([recovering, healthy], 60, rules: Policy { ..defaults, cache_size: 1 })
  expect run.found_all() and run.arrivals.filter(each => each.server == 0)[1].at_ms >= 900 + 3000
  expect run.results.lookups[50..].all(lookup => lookup.server == url_of(0))
}

test "dead servers that fit in the cache don't take turns holding up a batch" {
  run = run_batch(List.filled(8, dead) + [healthy], 30, rules: defaults)
  expect run.found_all() and run.took <= 30s
}

// Its timeout leaves it a longer wait than a dropped server has.
test "a healthy server that loses a request isn't put behind dead ones that were dropped" {
  lossy = Fake { script: List.filled(15, Reaction.reply(400)) + [:ignore], rate: 100 }
  run = run_batch(List.filled(17, dead) + [lossy], 40, rules: defaults)
  expect run.found_all() and run.results.servers[17].failures == 2
  expect run.route().count(server => server != 17) == 17
}

// It's failing too, from its first timeout, and would be dropped before its doubled wait was used.
test "a server that only answers late isn't put behind dead ones that were dropped" {
  slow = Fake { script: [:reply(1200)], rate: 100 }
  run = run_batch(List.filled(17, dead) + [slow], 20, rules: defaults)
  expect run.found_all() and run.took == 900ms * 17 + 1200ms * 20
}

test "a server that gave the latest answer and then died has all of a name's attempts first" {
  fakes = [
    Fake { script: [:unavailable, :reply(10)] },
    Fake { script: [:reply(400), :ignore, :ignore, :ignore, :ignore] },
  ]
  run = run_batch(fakes, 2, rules: Policy { ..policy, timing: Timing { ..timing, ceiling: 1s } })
  expect run.route() == [0, 1, 1, 1, 1, 1, 0] and run.found_all()
}

test "a name waits for a live server that gives errors, rather than try the silent ones" {
  script = List.filled(4, Reaction.reply(20)) + List.filled(3, Reaction.unavailable) + [:reply(20)]
  run = run_batch(List.filled(4, dead) + [Fake { script, rate: 100 }], 5, rules: defaults)
  expect run.found_all() and run.took <= 6s
  expect run.results.servers.map(summary => summary.requests) == [1, 1, 1, 1, 8]
}

// After an error from each, n2 is waiting to ask the second again at 1605 ms. Then n0's reply
// comes.
test "a name that's waiting for one failing server turns to another as soon as that answers" {
  fakes = [
    Fake { script: [:reply(1400), :unavailable, :reply(10)] },
    Fake { script: [:reply(400), :unavailable, :unavailable] },
  ]
  run = run_batch(fakes, 3, parallel: 2)
  expect run.route() == [0, 1, 0, 1, 1, 0] and run.times() == [0, 0, 400, 405, 900, 1400]
  expect run.found_all()
}

test "names don't go round the silent servers when the live one loses a tenth of its requests" {
  losses = each(1, 2, 3)
  script = List.filled(9 * losses, Reaction.reply(20)) + List.filled(losses, Reaction.ignore)
  run = run_batch(List.filled(17, dead) + [Fake { script, rate: 100 }], 300, 8, defaults)
  expect run.found_all() and run.took <= 7s and run.route().count(server => server != 17) <= 2 * 17
}

test "a brief stall doesn't put the best server out of use for long" {
  best = Fake { script: [:reply(20)], outage: Outage { from_ms: 1000, to_ms: 1400 } }
  fakes = [best, Fake { script: [:reply(100)], rate: 2 }] + List.filled(each(5, 0), refusing)
  run = run_batch(fakes, 1000, parallel: 8, rules: defaults)
  expect run.found_all() and run.took < 10s
}

test "servers that die in mid-batch get one early chance between them" {
  count = each(1, 12)
  outage = Outage { from_ms: 1000, to_ms: 1_000_000, reaction: Reaction.ignore }
  fakes =
    List.filled(count, Fake { script: [:reply(20)], outage }) + [Fake { script: [:reply(100)] }]
  run = run_batch(fakes, 2000, parallel: 8, rules: defaults)
  expect run.found_all() and run.took < 26s
  expect run.failures().sum() <= 8 * count + 1
}

// The live server is slower than the initial estimate. If it's `late`, it's also slower than its
// first wait, though not its second. If it's `lossy`, it loses a request after that many replies.
type LateBy = Int where 1 <= it < 900
type Trouble = late(LateBy) | lossy(SmallRate)

test "dead servers are asked seldom, even if the live one often times out" (
  dead_count: DeadCount,
  are_silent: Bool,
  position: DeadCount,
  cache_size: CacheSize,
  trouble: Trouble,
) {
  script: List<Reaction> = match trouble {
    :late(by_ms) => [:reply(900 + by_ms)]
    :lossy(replies) => List.filled(replies, Reaction.reply(400)) + [:ignore]
  }

  live = position % (dead_count + 1)
  var fakes =
    List.filled(dead_count, Fake { script: [if are_silent { :ignore } else { :unavailable }] })
  fakes.insert(live, Fake { script })
  run = run_batch(fakes, 20, rules: Policy { ..defaults, cache_size })
  expect run.found_all()

  // Each may be asked twice before the live one is known. After that they get, between them, what
  // a single one would: a request for each four first waits.
  expect run.route().count(server => server != live) <= 2 * dead_count + run.took.ms() / 3600
}

type Slower = Int where 150 <= it <= 1000
type Lapse = stalls | loses | gives_errors

test "a server's bad second costs a batch only seconds, whatever else is listed" (
  lapse: Lapse,
  length_ms: Pause,
  backup_ms: Slower,
  backup_rate: SmallRate?,
  dead_count: Position,
  parallel: Crowd,
) {
  reaction: Reaction? = match lapse {
    :stalls => none
    :loses => Reaction.ignore
    :gives_errors => Reaction.unavailable
  }

  outage = Outage { from_ms: 2000, to_ms: 2000 + length_ms, reaction }
  backup = Fake { script: [:reply(backup_ms)], rate: backup_rate else 1000 }
  fakes = [Fake { script: [:reply(100)], outage }, backup] + List.filled(dead_count, refusing)

  // With no outage, this takes 4 s.
  run = run_batch(fakes, 40 * parallel, parallel, defaults)

  // A resend that's lost has a doubled wait, which keeps its name for up to the ceiling.
  lost = run.arrivals.filter(arrival => arrival.reaction is :ignore).map(arrival => arrival.name)
  for_lost = if Set.of(lost).size < lost.size { 10s } else { 0s }

  // A name whose every attempt was an error needs a turn at the backup, which can take 2 s.
  errors = run.arrivals.filter(arrival => arrival.reaction is :unavailable)
  used_up = run.results.lookups.count(lookup => {
    errors.count(arrival => arrival.name == lookup.name) == defaults.attempts
  })

  expect run.found_all() and run.took <= 9s + for_lost + 2s * used_up
}
