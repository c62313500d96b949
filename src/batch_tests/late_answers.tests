// A request stays open after its wait, and an answer counts until the ceiling.
import fake_net
import ../batch { Lookup }
import ../estimate { Timing }
import ../quorum { Quorum }
import ../scheduler { Policy }
import ./fake_servers { Fake, Milliseconds, Reaction, after }
import ./generated { BatchSize, Drawn, DrawnQuorum, Few, Position, Short, SmallRate }
import ./runs { defaults, policy, run_batch, timing, url_of }

with fake_net

test "a record that's slow on a fast server is found" {
  fake = Fake { script: [:reply(20)], special: (["n100"], :reply(500)) }
  expect run_batch([fake], 1000, parallel: 8, rules: defaults).found_all()
}

test "a slow record is found, one name at a time, within its attempts" {
  fake = Fake { script: [:reply(20)], special: (["n5"], :reply(2000)), rate: 100 }
  run = run_batch([fake], 10, rules: defaults)
  expect run.found_all() and run.arrivals.count(arrival => arrival.name == "n5") <= 4
}

test "a name is found when there are more slow servers than the cache holds" {
  (count, cache_size) = each((17, 16), (2, 1))
  fakes = List.filled(count, Fake { script: [:reply(1200)], rate: 100 })
  run = run_batch(fakes, 1, rules: Policy { ..defaults, cache_size })
  expect run.found_all() and run.took == 1200ms
  expect run.route() == [0, 1] and run.results.lookups[0].server == url_of(0)
}

test "a 404 that comes after the last wait has run out is the answer" {
  fake = Fake { script: [:not_found(1200)], rate: 100 }
  run = run_batch([fake], 1, rules: Policy { ..defaults, attempts: 1 })
  expect run.results.lookups[0].verdict == :answer(:no_such_record) and run.route() == [0]
}

test "a reply that takes longer than the ceiling isn't waited for" {
  rules = Policy { ..defaults, timing: Timing { ..timing, ceiling: 1s }, attempts: 2 }
  run = run_batch([Fake { script: [:reply(1500)], rate: 100 }], 1, rules: rules)
  expect run.results.lookups[0].verdict == :unanswered(:timeout) and run.took == 1900ms
  expect run.numbers(0) == (300ms, 150ms, 1s, 2) and run.results.servers[0].requests == 2
}

test "the run doesn't wait for a silent server once another has answered" {
  fakes = [Fake { script: [:ignore], rate: 100 }, Fake { script: [:reply(20)], rate: 100 }]
  run = run_batch(fakes, 1, rules: Policy { ..defaults, attempts: 1 })
  expect run.found_all() and run.results.lookups[0].server == url_of(1)
  expect run.times() == [0, 900] and run.took == 920ms
  expect run.numbers(0) == (300ms, 150ms, 1800ms, 1) and run.numbers(1) == (300ms, 150ms, 900ms, 0)
}

test "a late reply gives the record, and leaves the timeout's mark on its server" {
  (attempts, requests) = each((1, 1), (4, 2))
  delay = each(901, 1500, 2699)
  run = run_batch([Fake { script: [:reply(delay), :ignore] }], 1, rules: Policy {
    ..policy,
    attempts,
  })

  expect run.found_all() and run.took == 1ms * delay and run.results.servers[0].requests == requests
  expect run.numbers(0) == (300ms, 150ms, 1800ms, 1)
}

test "a late reply is taken while its name is kept waiting, or after the resends have failed" {
  fake =
    each(Fake { script: [:reply(1200)], rate: 1 }, Fake { script: [:reply(1200), :unavailable] })
  run = run_batch([fake], 1, rules: Policy { ..policy, attempts: 2 })
  expect run.found_all() and run.took == 1200ms
}

test "a request that breaks after its wait is one failure, and isn't waited for any longer" {
  fake = Fake { script: [:hang_up], dials: [:delay(2000)] }
  run = run_batch([fake], 1, rules: Policy { ..policy, attempts: 1 })
  expect run.results.lookups[0].verdict == :unanswered(:timeout) and run.took == 2005ms
  expect run.numbers(0) == (300ms, 150ms, 1800ms, 1)
}

test "a request stays open while the name's others time out, fail or are closed unsent" {
  other = each(
    Fake { script: [:ignore] },
    Fake { script: [:unavailable] },
    Fake { script: [:hang_up] },
    Fake { script: [:ignore], dials: [:silent] },
  )

  run = run_batch([Fake { script: [:reply(4900), :ignore, :ignore, :ignore] }, other], 1)
  expect run.found_all() and run.took == 4900ms and run.results.lookups[0].server == url_of(0)
}

test "the first answer is reported, and the request that it overtakes isn't a failure" {
  run = run_batch([Fake { script: [:not_found(1000)] }, Fake { script: [:reply(101)] }], 1)
  expect run.times() == [0, 900] and run.took == 1s
  expect run.results.lookups == [
    Lookup { name: "n0", server: url_of(0), verdict: :answer(:no_such_record), missing_at: [0] },
  ]
  expect run.numbers(1) == (300ms, 150ms, 900ms, 0)
}

test "a resend that's overtaken before it leaves counts as a request, and not as a failure" {
  fakes = [Fake { script: [:reply(1000)] }, Fake { script: [:ignore], dials: [:delay(500)] }]
  run = run_batch(fakes, 1)
  expect run.route() == [0] and run.took == 1s
  expect run.results.servers.map(summary => (summary.requests, summary.failures))
    == [(1, 1), (1, 0)]
}

test "a high ceiling covers a slow connection and a slow reply" {
  rules = Policy { ..policy, timing: Timing { ..timing, ceiling: 1m }, attempts: 1 }
  run = run_batch([Fake { script: [:reply(6000)], dials: [:delay(9000)] }], 1, rules: rules)
  expect run.found_all() and run.took == 15s
}

// The runtime gives up on one try at connecting after 10 s.
test "a high ceiling covers a server that takes no connection for a while" {
  rules = Policy { ..policy, timing: Timing { ..timing, ceiling: 1m }, attempts: 1 }
  run = run_batch([Fake { script: [:reply(10)], dials: [:silent, :delay(5000)] }], 1, rules: rules)
  expect run.found_all() and run.times() == [15_000]
}

// The time that a request takes to connect, and then to be answered.
data InTime { connect_ms: Milliseconds, reply_ms: Milliseconds }
  where connect_ms + reply_ms < timing.ceiling.ms()

test "a name is answered if any server answers it within the ceiling, whatever else happens" (
  drawn: [Drawn; 3],
  server_count: Few,
  count: BatchSize,
  parallel: SmallRate,
  cache_size: Few,
  attempts: Few,
  floor_ms: Short,
  initial_ms: Short,
  server: Position,
  name: Position,
  in_time: InTime,
  requests: Few,
  has_record: Bool,
  sockets: Few?,
  drawn_quorum: DrawnQuorum,
) {
  quorum = each(Quorum {}, Quorum { size: server_count }, drawn_quorum.among(server_count))
  legs = List.filled(requests - 1, after(in_time.reply_ms / requests))
  last_ms = in_time.reply_ms - legs.sum(leg => leg.after_ms)
  reaction: Reaction = if has_record { :reply(last_ms) } else { :not_found(last_ms) }

  var fakes = drawn[..server_count].map(other => other.fake())
  edit dependable = fakes[server % server_count]
  dependable.special = (["n{name}"], reaction)
  dependable.trips = [legs]
  dependable.dials = [:delay(in_time.connect_ms)]

  times = Timing { ..timing, floor: 1ms * floor_ms, initial: 1ms * initial_ms }
  rules = Policy { ..policy, timing: times, cache_size, attempts, quorum }
  run = run_batch(fakes, max(count, name + 1), parallel, rules, sockets else 1000)
  lookup = run.results.lookups[name]
  if has_record or quorum.size == 1 {
    expect lookup.verdict is :answer(_)
  } else {
    expect lookup.verdict is :answer(_) or lookup.missing_at.has(server % server_count)
  }

  // The record is found, unless an origin or enough servers were seen to answer 404.
  denials = run.arrivals.filter(each => each.name == lookup.name and each.is_denial())
  deniers = Set.of(denials.map(each => each.server))
  if has_record and deniers.size < quorum.size and not deniers.has_any(quorum.origins) {
    expect lookup.is_found()
  }
}
