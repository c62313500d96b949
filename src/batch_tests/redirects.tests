// An attempt and its redirects are one request, which belongs to the server that was asked.
import fake_net
import ../outcome { Verdict }
import ../scheduler { Policy }
import ./fake_servers { Fake, address_of, after, dead, moved, record_at }
import ./generated { BatchSize, Drawn, Few, SmallRate, Target }
import ./runs { defaults, policy, run_batch, timing, url_of }

with fake_net

fn record_via(address: Str) -> Verdict { :answer(:record(copy "n0 from 0".bytes, false, address)) }

test "a record that came by redirects has its address, and the whole trip is one sample" {
  run = run_batch([moved([after(50), after(50)], :reply(50))], 1, rules: defaults)
  expect run.verdict() == (record_via("http://mirror:7999/moved/0/2"), url_of(0), [])
  expect run.numbers(0) == (150ms, 75ms, 450ms, 0) and run.requests() == [1]
}

test "a 404 at the end of a trip is the mirror's" {
  run = run_batch([moved([after(5)], :not_found(5))], 1, rules: defaults)
  expect run.verdict() == (:answer(:no_such_record), url_of(0), [0])
  expect run.numbers(0).3 == 0 and run.requests() == [1]
}

test "one redirect too many is a failure that leaves the wait alone" {
  rules = Policy { ..defaults, redirects: 2, attempts: 1 }
  run = run_batch([moved(List.filled(20, after(5)), :reply(5))], 1, rules: rules)
  expect run.verdict() == (:unanswered(:error("it gave one redirect too many")), url_of(0), [])
  expect run.hops.size == 2 and run.numbers(0) == (300ms, 150ms, 900ms, 1) and run.requests() == [1]
}

test "a trip that outlasts its wait is a timeout, and still gives the record" {
  run = run_batch([moved([after(0)], :reply(1200)), dead], 1, rules: defaults)
  expect run.verdict() == (record_via("http://mirror:7999/moved/0/1"), url_of(0), [])
  expect run.took == 1200ms and run.requests() == [1, 1]
  expect run.numbers(0) == (300ms, 150ms, 1800ms, 1) and run.numbers(1) == (300ms, 150ms, 900ms, 0)
}

test "a trip that's redirected, or connects to its next host, after its wait gives the record" {
  (redirect_ms, connect_ms) = each((0, 1200), (1200, 0))
  fakes = [moved([after(redirect_ms)], :reply(0)), dead]
  run = run_batch(fakes, 1, rules: defaults, dials_elsewhere: [:delay(connect_ms)])
  expect run.found_all() and run.took == 1200ms
}

test "the ceiling covers the whole trip" {
  (last_ms, is_found) = each((999, true), (1001, false))
  fakes = [moved([after(2000), after(2000)], :reply(last_ms))]
  run = run_batch(fakes, 1, rules: Policy { ..policy, attempts: 1 })
  expect run.found_all() == is_found and run.took == min(4s + 1ms * last_ms, timing.ceiling)
}

test "every attempt starts at the listed address" {
  fake = Fake { script: [:unavailable, :reply(10), :reply(10)], trips: [[after(5)]] }
  run = run_batch([fake], 2)
  expect run.found_all() and run.route() == [0, 0, 0]
  expect run.hops.map(hop => hop.attempt) == [0, 1, 2]
}

// Like `Drawn.fake`, but its redirects lead to each of `targets` in turn.
fn Drawn.fake_toward(self, targets: [Target; 3]) -> Fake {
  var fake = @fake()
  for edit legs in fake.trips {
    for at, edit leg in legs { leg.to = targets[at] }
  }

  fake
}

test "wherever redirects lead, no server is flooded, and each record has its true address" (
  drawn: [Drawn; 3],
  targets: [[Target; 3]; 3],
  count: BatchSize,
  parallel: SmallRate,
  attempts: Few,
  sockets: Few?,
) {
  fakes = List.filled_by(3, server => drawn[server].fake_toward(targets[server]))
  run = run_batch(fakes, count, parallel, Policy { ..policy, attempts }, sockets else 1000)
  for server, fake in fakes { expect run.peak_rate(server) <= fake.rate }
  for attempt in 0..run.arrivals.size { expect run.hops.count(hop => hop.attempt == attempt) <= 2 }

  for lookup in run.results.lookups {
    :answer(:record(body, _, fetched_from)) = lookup.verdict else continue
    var addresses = List<Text?>()
    for number, attempt in run.arrivals {
      if attempt.name != lookup.name or url_of(attempt.server) != lookup.server { continue }
      if not attempt.has_record() { continue }
      if run.hops.count(hop => hop.attempt == number) < attempt.legs.size { continue }
      expect body == record_at(attempt.server, lookup.name).bytes
      addresses.push(attempt.legs.last().map(leg => address_of(leg, number, attempt.legs.size)))
    }

    expect addresses.has(fetched_from)
  }
}
