// A name is missing only once an origin, enough sources or every server has given a 404.
import fake_net
import ../estimate { Timing }
import ../outcome { Answer }
import ../quorum { Quorum }
import ../scheduler { Policy }
import ./answer_model { answers_heard, expect_missing_just_if_settled, has_tie, is_settled }
import ./fake_servers {
  Fake, Reaction, dead, elsewhere, further_off, healthy, lacking, moved, refusing, to,
}
import ./generated { BatchSize, Drawn, DrawnQuorum, Few, Relay, SmallRate }
import ./runs { confirming, play, policy, run_batch, timing, url_of }

with fake_net

test "a name is missing at the 404 that's enough, and each 404 is a sample" {
  run = run_batch(List.filled(3, lacking(20)), 1, rules: confirming(2))
  expect run.verdict() == (:answer(:no_such_record), url_of(1), [0, 1])
  expect run.times() == [0, 20] and run.requests() == [1, 1, 0]
  expect run.numbers(each(0, 1)) == (20ms, 10ms, 200ms, 0)
}

test "a server with a wrong path hides no record, and is seen to have lacked them" {
  run = run_batch([lacking(10), healthy], 50, parallel: 8, rules: confirming(2))
  expect run.found_all() and run.results.lacked(1) == 0
  expect run.results.lacked(0) == run.requests()[0] and run.requests()[0] >= 40
}

test "an origin's 404 is enough by itself" {
  run = run_batch(List.filled(3, lacking(20)), 1, rules: confirming(3, origins: [0]))
  expect run.verdict() == (:answer(:no_such_record), url_of(0), [0]) and run.route() == [0]
}

test "an origin comes first after a 404, and not before" {
  run = run_batch(List.filled(4, lacking(20)), 1, rules: confirming(4, origins: [3]))
  expect run.verdict() == (:answer(:no_such_record), url_of(3), [0, 3])
  expect run.requests() == [1, 0, 0, 1]

  fakes = [Fake { script: [:unavailable] }, healthy, healthy]
  expect run_batch(fakes, 1, rules: confirming(3, origins: [2])).route() == [0, 1]
}

test "an origin comes first even when the 404 came during another server's wait" {
  run = run_batch([lacking(1200), dead, healthy, healthy], 1, rules: confirming(4, origins: [3]))
  expect run.found_all() and run.route() == [0, 1, 3] and run.times() == [0, 900, 1800]
}

test "an origin that's passed over, or at its limit, doesn't hold a name up" {
  origin = each(Fake { script: [:unavailable] }, Fake { script: [:reply(30)], rate: 1 })
  run = run_batch([origin, lacking(20), healthy], 2, rules: confirming(3, origins: [0]))
  expect run.found_all() and run.requests()[0] == 1 and run.took < 1s
  expect run.results.lookups[1].missing_at == [1] and run.results.lookups[1].server == url_of(2)
}

test "a name with too few 404s is unconfirmed, once the others have had all of their attempts" {
  rules = Policy { ..confirming(2), timing: Timing { ..timing, ceiling: 1s }, attempts: 2 }
  run = run_batch([lacking(20), dead], 1, rules: rules)
  expect run.verdict() == (:unconfirmed, url_of(0), [0]) and run.requests() == [1, 2]
  expect run.numbers(0).3 == 0 and run.numbers(1) == (300ms, 150ms, 1s, 2)
}

test "an unconfirmed name is reported with the server that gave the latest 404" {
  fakes = [lacking(1200), lacking(20), Fake { script: [:unavailable] }]
  run = run_batch(fakes, 1, rules: Policy { ..confirming(3), attempts: 1 })
  expect run.verdict() == (:unconfirmed, url_of(0), [1, 0]) and run.took == 1200ms
}

test "a late 404 that isn't enough leaves another server's wait running" {
  run = run_batch([lacking(1200), Fake { script: [:reply(600)] }], 1, rules: confirming(2))
  expect run.found_all() and run.took == 1500ms and run.requests() == [1, 1]
  expect run.verdict().1 == url_of(1) and run.verdict().2 == [0]
  expect run.numbers(0) == (300ms, 150ms, 1800ms, 1) and run.numbers(1) == (300ms, 150ms, 900ms, 0)
}

test "a late 404 closes its own server's other request, and counts once" {
  fakes = [lacking(1200), Fake { script: [:unavailable] }]
  run = run_batch(fakes, 1, rules: Policy { ..confirming(2), attempts: 2 })
  expect run.verdict() == (:unconfirmed, url_of(0), [0])
  expect run.took == 1805ms and run.route() == [0, 1, 0, 1] and run.requests() == [2, 2]
  expect run.numbers(0) == (300ms, 150ms, 1800ms, 1) and run.numbers(1) == (300ms, 150ms, 900ms, 2)
}

test "a late 404 that ends the running wait moves the name on at once" {
  fakes = [lacking(2000), Fake { script: [:unavailable, :reply(10)] }]
  run = run_batch(fakes, 1, rules: confirming(2))
  expect run.found_all() and run.route() == [0, 1, 0, 1] and run.times() == [0, 900, 905, 2000]
}

test "a late reply ends a name that has nobody left to ask" {
  (late, outcome): (Reaction, Answer) = each(
    (:reply(3000), :record(copy "n0 from 0".bytes, false, none)),
    (:not_found(3000), :no_such_record),
  )
  fakes = [Fake { script: [late] }, lacking(20)]
  run = run_batch(fakes, 1, rules: Policy { ..confirming(2), attempts: 1 })
  expect run.verdict().0 == :answer(outcome) and run.verdict().1 == url_of(0) and run.took == 3s
}

test "a 404 doesn't confirm itself through a server that redirects to its source" {
  pair = each(
    [moved([to(1)], :not_found(10)), lacking(10)],
    [moved([to(elsewhere)], :not_found(10)), moved([to(elsewhere)], :not_found(10))],
  )

  fakes = pair[..] + [Fake { script: [:reply(80)], rate: 100 }]
  expect run_batch(fakes, 100, parallel: 8, rules: confirming(2)).found_all()
}

test "one source is enough only once every listed server has ended in a 404" {
  pair: List<Fake> = [moved([to(1)], :not_found(10)), lacking(10)]
  expect run_batch(pair, 1, rules: confirming(2)).verdict()
    == (:answer(:no_such_record), url_of(1), [0, 1])

  run = run_batch(pair + [refusing], 1, rules: confirming(2))
  expect run.verdict() == (:unconfirmed, url_of(1), [0, 1])
  expect run.requests() == [1, 1, 4] and run.failures() == [0, 0, 4]
}

test "two ports that aren't listed are two sources" {
  fakes = [
    moved([to(elsewhere)], :not_found(10)),
    moved([to(further_off)], :not_found(10)),
    healthy,
  ]
  run = run_batch(fakes, 1, rules: confirming(2))
  expect run.verdict() == (:answer(:no_such_record), url_of(1), [0, 1])
  expect run.requests() == [1, 1, 0]
}

test "an origin settles a name wherever it redirects, and not by being redirected to" {
  fakes = [moved([to(1)], :not_found(10)), healthy, healthy]
  expect run_batch(fakes, 1, rules: confirming(3, origins: [0])).verdict()
    == (:answer(:no_such_record), url_of(0), [0])
  expect run_batch(fakes, 1, rules: confirming(3, origins: [1])).found_all()
}

test "whatever the servers do, each name ends as their answers say, and none is flooded" (
  drawn: [Drawn; 3],
  server_count: Few,
  count: BatchSize,
  parallel: SmallRate,
  cache_size: Few,
  attempts: Few,
  sockets: Few?,
  drawn_quorum: DrawnQuorum,
  are_quick_to_connect: Bool,
) {
  quorum = each(Quorum { size: server_count }, drawn_quorum.among(server_count))
  var fakes = drawn[..server_count].map(server => server.fake())
  if are_quick_to_connect {
    for edit fake in fakes { fake.dials = [] }
  }

  run = run_batch(
    fakes,
    count,
    parallel,
    Policy { ..policy, cache_size, attempts, quorum },
    sockets else 1000,
  )
  for server, fake in fakes { expect run.peak_rate(server) <= fake.rate }

  for lookup in run.results.lookups {
    requests = run.arrivals.filter(arrival => arrival.name == lookup.name)
    expect Set.of(lookup.missing_at).size == lookup.missing_at.size
    for server in lookup.missing_at {
      expect requests.any(request => request.server == server and request.is_denial())
    }

    expect_missing_just_if_settled(run, lookup, quorum)

    // Time spent connecting would hide when a request began, and so whether its answer was in time.
    if not are_quick_to_connect or has_tie(requests) { continue }
    heard = answers_heard(requests, quorum, server_count)
    expect lookup.missing_at
      == heard.filter(each => each.reaction is :not_found(_)).map(each => each.server)
    expect lookup.is_found() == heard.any(answer => answer.has_record())
    expect (lookup.verdict is :unconfirmed)
      == (not heard.is_empty() and not is_settled(heard, quorum, server_count))
    if heard.last() is some(last) { expect lookup.server == url_of(last.server) }

    for server in 0..server_count {
      sent = requests.filter(request => request.server == server)
      if heard.first_where(answer => answer.server == server)?.answered_at_ms() is some(time) {
        expect sent.size <= attempts and sent.all(request => request.at_ms <= time)
      } else if not is_settled(heard, quorum, server_count) {
        expect sent.size == attempts
      }
    }
  }
}

test "wherever redirects lead, a record is hidden only by an origin or by enough sources" (
  relays: [Relay; 3],
  has_record: [Bool; 3],
  drawn_quorum: DrawnQuorum,
  count: BatchSize,
  parallel: SmallRate,
) {
  quorum = each(Quorum { size: 2 }, Quorum { size: 3 }, drawn_quorum.among(3))
  var fakes = relays[..].map(relay => relay.fake())
  for server, edit fake in fakes {
    if not has_record[server] { fake.script = [:not_found(relays[server].each_ms)] }
  }

  run = run_batch(fakes, count, parallel, Policy { ..policy, quorum })
  for lookup in run.results.lookups {
    expect lookup.verdict is :answer(_)
    expect_missing_just_if_settled(run, lookup, quorum)
  }
}

test "in any order of tasks, servers that lag behind hide no record" {
  fakes = [lacking(10), lacking(950), Fake { script: [:reply(50), :reply(1000)], rate: 3 }]
  run = simulate(only: [], () => play(fakes, 6, 4, confirming(3), sockets: 5))
  expect run.found_all() and run.peak_sent(2) <= 3
  expect run.results.lookups.all(lookup => lookup.missing_at.sorted() is [] | [0] | [1] | [0, 1])
}

test "whatever the network loses, a name is never missing while too few servers lack it" {
  fakes = [lacking(10), lacking(950), Fake { script: [:ignore, :reply(50)] }]
  run = simulate(() => play(fakes, 3, 3, confirming(3)))
  expect run.results.lookups.all(lookup => lookup.verdict is not :answer(:no_such_record))
}
