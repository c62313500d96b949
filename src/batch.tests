// Whole batches, against scripted servers on a simulated network.
import fake_net
import sim
import ./estimate { Estimate, Timing }
import ./quorum { Quorum }
import ./room { MaxOpen }
import ./batch_tests/generated {
  BatchSize, Crowd, Drawn, DrawnQuorum, Few, Prompt, Relay, SmallRate, Target,
}
import ./batch_tests/fake_servers {
  Arrival, Fake, Leg, Reaction, address_of, after, dead, elsewhere, further_off, healthy, lacking,
  moved, record_at, refusing, to,
}
import ./batch_tests/answer_model {
  answers_heard, expect_missing_just_if_settled, has_tie, is_settled,
}
import ./batch_tests/runs { confirming, defaults, play, policy, run_batch, timing, url_of }

with fake_net

test "time spent waiting for a socket isn't blamed on the server" {
  (sockets, times): (MaxOpen, List<Int>) =
    each((1, [0, 400, 800, 1200]), (2, [0, 0, 400, 400]), (4, [0, 0, 0, 0]))
  run = run_batch([Fake { script: [:reply(400)] }], 4, parallel: 4, sockets: sockets)
  expect run.found_all() and run.numbers(0).0 == 400ms and run.numbers(0).3 == 0
  expect run.times() == times
}

test "a name is missing at the 404 that's enough, and each 404 is a sample" {
  run = run_batch(List.filled(3, lacking(20)), 1, rules: confirming(2))
  expect run.verdict() == (:answer(:no_such_record), url_of(1), [0, 1])
  expect run.times() == [0, 20] and run.requests() == [1, 1, 0]
  expect run.numbers(each(0, 1)) == (20ms, 10ms, 200ms, 0)
}

test "a server with a wrong path hides no record, and is seen to have lacked them" {
  run = run_batch([lacking(10), healthy], 50, parallel: 8, rules: confirming(2))
  expect run.found_all() and run.results.lacked(1) == 0
  expect run.results.lacked(0) == run.requests()[0] and run.requests()[0] >= 40
}

test "an origin's 404 is enough by itself" {
  run = run_batch(List.filled(3, lacking(20)), 1, rules: confirming(3, origins: [0]))
  expect run.verdict() == (:answer(:no_such_record), url_of(0), [0]) and run.route() == [0]
}

test "an origin comes first after a 404, and not before" {
  run = run_batch(List.filled(4, lacking(20)), 1, rules: confirming(4, origins: [3]))
  expect run.verdict() == (:answer(:no_such_record), url_of(3), [0, 3])
  expect run.requests() == [1, 0, 0, 1]

  fakes = [Fake { script: [:unavailable] }, healthy, healthy]
  expect run_batch(fakes, 1, rules: confirming(3, origins: [2])).route() == [0, 1]
}

test "it still comes first when the 404 came during another server's wait" {
  run = run_batch([lacking(1200), dead, healthy, healthy], 1, rules: confirming(4, origins: [3]))
  expect run.found_all() and run.route() == [0, 1, 3] and run.times() == [0, 900, 1800]
}

test "an origin that's passed over, or at its limit, doesn't hold a name up" {
  origin = each(Fake { script: [:unavailable] }, Fake { script: [:reply(30)], rate: 1 })
  run = run_batch([origin, lacking(20), healthy], 2, rules: confirming(3, origins: [0]))
  expect run.found_all() and run.requests()[0] == 1 and run.took < 1s
  expect run.results.lookups[1].missing_at == [1] and run.results.lookups[1].server == url_of(2)
}

test "a name with too few 404s is unconfirmed, once the others have had all of their attempts" {
  rules = Policy { ..confirming(2), timing: Timing { ..timing, ceiling: 1s }, attempts: 2 }
  run = run_batch([lacking(20), dead], 1, rules: rules)
  expect run.verdict() == (:unconfirmed, url_of(0), [0]) and run.requests() == [1, 2]
  expect run.numbers(0).3 == 0 and run.numbers(1) == (300ms, 150ms, 1s, 2)
}

test "an unconfirmed name is reported with the server that gave the latest 404" {
  fakes = [lacking(1200), lacking(20), Fake { script: [:unavailable] }]
  run = run_batch(fakes, 1, rules: Policy { ..confirming(3), attempts: 1 })
  expect run.verdict() == (:unconfirmed, url_of(0), [1, 0]) and run.took == 1200ms
}

test "a late 404 that isn't enough leaves another server's wait running" {
  run = run_batch([lacking(1200), Fake { script: [:reply(600)] }], 1, rules: confirming(2))
  expect run.found_all() and run.took == 1500ms and run.requests() == [1, 1]
  expect run.verdict().1 == url_of(1) and run.verdict().2 == [0]
  expect run.numbers(0) == (300ms, 150ms, 1800ms, 1) and run.numbers(1) == (300ms, 150ms, 900ms, 0)
}

test "a late 404 closes its own server's other request, and counts once" {
  fakes = [lacking(1200), Fake { script: [:unavailable] }]
  run = run_batch(fakes, 1, rules: Policy { ..confirming(2), attempts: 2 })
  expect run.verdict() == (:unconfirmed, url_of(0), [0])
  expect run.took == 1805ms and run.route() == [0, 1, 0, 1] and run.requests() == [2, 2]
  expect run.numbers(0) == (300ms, 150ms, 1800ms, 1) and run.numbers(1) == (300ms, 150ms, 900ms, 2)
}

test "a late 404 that ends the running wait moves the name on at once" {
  fakes = [lacking(2000), Fake { script: [:unavailable, :reply(10)] }]
  run = run_batch(fakes, 1, rules: confirming(2))
  expect run.found_all() and run.route() == [0, 1, 0, 1] and run.times() == [0, 900, 905, 2000]
}

test "a late reply ends a name that has nobody left to ask" {
  (late, outcome): (Reaction, Answer) = each(
    (:reply(3000), :record(copy "n0 from 0".bytes, false, none)),
    (:not_found(3000), :no_such_record),
  )
  fakes = [Fake { script: [late] }, lacking(20)]
  run = run_batch(fakes, 1, rules: Policy { ..confirming(2), attempts: 1 })
  expect run.verdict().0 == :answer(outcome) and run.verdict().1 == url_of(0) and run.took == 3s
}

fn record_via(address: Str) -> Verdict { :answer(:record(copy "n0 from 0".bytes, false, address)) }

test "a record that came by redirects has its address, and the whole trip is one sample" {
  run = run_batch([moved([after(50), after(50)], :reply(50))], 1, rules: defaults)
  expect run.verdict() == (record_via("http://mirror:7999/moved/0/2"), url_of(0), [])
  expect run.numbers(0) == (150ms, 75ms, 450ms, 0) and run.requests() == [1]
}

test "a 404 at the end of a trip is the mirror's" {
  run = run_batch([moved([after(5)], :not_found(5))], 1, rules: defaults)
  expect run.verdict() == (:answer(:no_such_record), url_of(0), [0])
  expect run.numbers(0).3 == 0 and run.requests() == [1]
}

test "one redirect too many is a failure that leaves the wait alone" {
  rules = Policy { ..defaults, redirects: 2, attempts: 1 }
  run = run_batch([moved(List.filled(20, after(5)), :reply(5))], 1, rules: rules)
  expect run.verdict() == (:error("it gave one redirect too many"), url_of(0), [])
  expect run.hops.size == 2 and run.numbers(0) == (300ms, 150ms, 900ms, 1) and run.requests() == [1]
}

test "a trip that outlasts its wait is a timeout, and still gives the record" {
  run = run_batch([moved([after(0)], :reply(1200)), dead], 1, rules: defaults)
  expect run.verdict() == (record_via("http://mirror:7999/moved/0/1"), url_of(0), [])
  expect run.took == 1200ms and run.requests() == [1, 1]
  expect run.numbers(0) == (300ms, 150ms, 1800ms, 1) and run.numbers(1) == (300ms, 150ms, 900ms, 0)
}

test "so does one that's connecting to its next host when its wait ends, or is redirected later" {
  (redirect_ms, connect_ms) = each((0, 1200), (1200, 0))
  fakes = [moved([after(redirect_ms)], :reply(0)), dead]
  run = run_batch(fakes, 1, rules: defaults, dials_elsewhere: [:delay(connect_ms)])
  expect run.found_all() and run.took == 1200ms
}

test "the ceiling covers the whole trip" {
  (last_ms, is_found) = each((999, true), (1001, false))
  fakes = [moved([after(2000), after(2000)], :reply(last_ms))]
  run = run_batch(fakes, 1, rules: Policy { ..policy, attempts: 1 })
  expect run.found_all() == is_found and run.took == min(4s + 1ms * last_ms, 5s)
}

test "every attempt starts at the listed address" {
  fake = Fake { script: [:unavailable, :reply(10), :reply(10)], trips: [[after(5)]] }
  run = run_batch([fake], 2)
  expect run.found_all() and run.route() == [0, 0, 0]
  expect run.hops.map(hop => hop.attempt) == [0, 1, 2]
}

test "a server that redirects to itself gets no more than its limit, and isn't blamed for that" {
  rate: Rate = each(1, 5)
  run = run_batch([moved([to(0)], :reply(10), rate)], 20, parallel: 8)
  expect run.found_all() and run.peak_rate(0) == rate and run.took < 40s * 102 / 100 / rate
  expect run.numbers(0).0 == 20ms and run.failures() == [0] and run.requests() == [20]
}

test "nor does one that another redirects to, and its line shows only its own attempts" {
  fakes = [moved([to(1)], :reply(10)), Fake { script: [:reply(100)], rate: 2 }]
  run = run_batch(fakes, 20, parallel: 8)
  expect run.found_all() and run.peak_rate(1) == 2 and run.failures() == [0, 0]
  expect run.numbers(0).0 == 20ms and run.numbers(1).0 == 100ms
  expect run.requests() == [0, 1].map(server => run.route().count(asked => asked == server))[..]
}

test "two servers that redirect to each other don't hold each other's places" {
  run = run_batch([moved([to(1)], :reply(10), 1), moved([to(0)], :reply(10), 1)], 6, parallel: 6)
  expect run.found_all() and run.failures() == [0, 0] and run.peak_rate(each(0, 1)) == 1
}

test "a trip that's held for longer than the ceiling still gives its record" {
  fakes = [moved(List.filled(10, to(0)), :reply(10), 1)]
  run = run_batch(fakes, 1, rules: Policy { ..policy, redirects: 10, attempts: 1 })
  expect run.found_all() and run.took == 10s + 110ms and run.numbers(0) == (110ms, 55ms, 330ms, 0)
}

test "a wait goes on from where it stood when its redirect was held" {
  fakes = [
    moved([Leg { after_ms: 400, to: 0 }], :ignore, 1),
    Fake { script: [:ignore, :reply(10)] },
  ]
  run = run_batch(fakes, 1)
  expect run.route() == [0, 1, 1] and run.times() == [0, 400, 1900] and run.failures() == [1, 1]
}

test "a held redirect still gives its record, which is a sample unless its name has since failed" {
  (other, estimate): (Reaction, Duration) = each((:not_found(10), 20ms), (:unavailable, 300ms))
  run = run_batch(
    [moved([to(0)], :reply(10), 1), Fake { script: [other] }],
    1,
    rules: confirming(2),
  )
  expect run.found_all() and run.times() == [0, 10] and run.took == 1020ms
  expect run.numbers(0).0 == estimate and run.failures()[0] == 0
}

test "a name that has moved on from a held redirect is a sample where it's found" {
  run = run_batch([moved([to(0)], :reply(10), 1), healthy], 1)
  expect run.took == 410ms and run.hops.is_empty() and run.numbers(1).0 == 400ms
  expect run.requests() == [1, 1] and run.failures() == [0, 0]
}

test "servers that all redirect to one don't spend its limit on copies of a name" {
  fakes = [Fake { script: [:reply(20)], rate: 10 }] + List.filled(12, moved([to(0)], :reply(20)))
  run = run_batch(fakes, 100, parallel: each(1, 8, 64), rules: defaults)
  expect run.found_all() and run.failures().sum() == 0 and run.peak_rate(0) == 10
  expect run.hops.size + run.requests()[0] == 100 and run.took < 10s
}

test "names go to another server while one's redirects are waiting" {
  fakes = [moved([to(1)], :reply(10)), Fake { script: [:reply(500)], rate: 1 }, healthy]
  run = run_batch(fakes, 100, parallel: 8)
  expect run.found_all() and run.took < 15s
}

test "names don't wait behind a redirect while another server is idle" {
  target = each(Fake { script: [:reply(20)] }, refusing, dead)
  fakes = [
    moved([to(1)], target.script[0]),
    Fake { ..target, rate: 1 },
    Fake { script: [:reply(50)], rate: 100 },
  ]

  run = run_batch(fakes, 200, parallel: 128, rules: defaults)
  expect run.found_all() and run.took < 10s and run.peak_rate(1) <= 1
}

test "with no other server they do wait, and that's no server's failure" {
  fakes = [moved([to(1)], :reply(20)), Fake { script: [:reply(20)], rate: 1 }]
  run = run_batch(fakes, 16, parallel: 16, rules: defaults)
  expect run.found_all() and run.failures() == [0, 0] and run.peak_rate(1) == 1 and run.took < 17s
}

test "a redirect that's waiting is given up when its name is answered, and holds nobody up" {
  fakes = [moved([Leg { after_ms: 950, to: 0 }], :reply(10), 1), Fake { script: [:reply(100)] }]
  expect run_batch(fakes, 1).took == 1s

  fakes_after = [Fake { script: [:reply(1000), :reply(10)] }, moved([to(1)], :reply(10), 1)]
  run = run_batch(fakes_after, 1)
  expect run.took == 1s and run.hops.is_empty() and run.failures() == [1, 0]
}

test "a redirect that connects after its wait doesn't bunch up with later requests" {
  slow = Fake { ..moved([], :reply(10), 1), dials: [:delay(2500), :delay(0)] }
  run = run_batch([moved([to(1)], :reply(10)), slow], 1)
  expect run.found_all() and run.peak_rate(1) == 1 and run.took == 2520ms
}

test "a redirect to https waits until TLS has room, and that isn't part of its wait" {
  (sockets, took): (MaxOpen, Duration) = each((4, 1300ms), (2, 2200ms))
  secure = [Leg { after_ms: 400, is_https: true }]
  fake = Fake { script: [:reply(1300), :ignore, :reply(900)], trips: [[], secure, []] }
  run = run_batch([fake], 3, 2, Policy { ..policy, attempts: 1 }, sockets)
  expect run.results.lookups.map(lookup => lookup.outcome is :error(_)) == [false, true, false]
  expect run.took == took
}

test "a 404 doesn't confirm itself through a server that redirects to its source" {
  pair = each(
    [moved([to(1)], :not_found(10)), lacking(10)],
    [moved([to(elsewhere)], :not_found(10)), moved([to(elsewhere)], :not_found(10))],
  )

  fakes = pair[..] + [Fake { script: [:reply(80)], rate: 100 }]
  expect run_batch(fakes, 100, parallel: 8, rules: confirming(2)).found_all()
}

test "one source is enough only once every listed server has ended in a 404" {
  pair: List<Fake> = [moved([to(1)], :not_found(10)), lacking(10)]
  expect run_batch(pair, 1, rules: confirming(2)).verdict()
    == (:answer(:no_such_record), url_of(1), [0, 1])

  run = run_batch(pair + [refusing], 1, rules: confirming(2))
  expect run.verdict() == (:unconfirmed, url_of(1), [0, 1])
  expect run.requests() == [1, 1, 4] and run.failures() == [0, 0, 4]
}

test "two ports that aren't listed are two sources" {
  fakes = [
    moved([to(elsewhere)], :not_found(10)),
    moved([to(further_off)], :not_found(10)),
    healthy,
  ]
  run = run_batch(fakes, 1, rules: confirming(2))
  expect run.verdict() == (:answer(:no_such_record), url_of(1), [0, 1])
  expect run.requests() == [1, 1, 0]
}

test "an origin settles a name wherever it redirects, and not by being redirected to" {
  fakes = [moved([to(1)], :not_found(10)), healthy, healthy]
  expect run_batch(fakes, 1, rules: confirming(3, origins: [0])).verdict()
    == (:answer(:no_such_record), url_of(0), [0])
  expect run_batch(fakes, 1, rules: confirming(3, origins: [1])).found_all()
}

test "whatever the servers do, each name ends as their answers say, and none is flooded" (
  drawn: [Drawn; 3],
  server_count: Few,
  count: BatchSize,
  parallel: SmallRate,
  cache_size: Few,
  attempts: Few,
  sockets: Few?,
  drawn_quorum: DrawnQuorum,
  are_quick_to_connect: Bool,
) {
  quorum = each(Quorum { size: server_count }, drawn_quorum.among(server_count))
  var fakes = drawn[..server_count].map(server => server.fake())
  if are_quick_to_connect {
    for edit fake in fakes { fake.dials = [] }
  }

  run = run_batch(
    fakes,
    count,
    parallel,
    Policy { ..policy, cache_size, attempts, quorum },
    sockets else 1000,
  )
  for server, fake in fakes { expect run.peak_rate(server) <= fake.rate }

  for lookup in run.results.lookups {
    requests = run.arrivals.filter(arrival => arrival.name == lookup.name)
    expect Set.of(lookup.missing_at).size == lookup.missing_at.size
    for server in lookup.missing_at {
      expect requests.any(request => request.server == server and request.is_denial())
    }

    expect_missing_just_if_settled(run, lookup, quorum)

    // Time spent connecting would hide when a request began, and so whether its answer was in time.
    if not are_quick_to_connect or has_tie(requests) { continue }
    heard = answers_heard(requests, quorum, server_count)
    expect lookup.missing_at
      == heard.filter(each => each.reaction is :not_found(_)).map(each => each.server)
    expect lookup.is_found() == heard.any(answer => answer.has_record())
    expect (lookup.outcome is :unconfirmed)
      == (not heard.is_empty() and not is_settled(heard, quorum, server_count))
    if heard.last() is some(last) { expect lookup.server == url_of(last.server) }

    for server in 0..server_count {
      sent = requests.filter(request => request.server == server)
      if heard.first_where(answer => answer.server == server)?.answered_at_ms() is some(time) {
        expect sent.size <= attempts and sent.all(request => request.at_ms <= time)
      } else if not is_settled(heard, quorum, server_count) {
        expect sent.size == attempts
      }
    }
  }
}

// A server with no delay is silent, so its requests keep their sockets until the ceiling.
test "however few sockets there are, a server is judged only by what it did" (
  delays: [Prompt?; 3],
  server_count: Few,
  count: BatchSize,
  parallel: SmallRate,
  attempts: Few,
  sockets: Few,
) {
  fakes = delays[..server_count].map(delay => {
    Fake { script: [if delay is some(ms) { :reply(ms) } else { :ignore }] }
  })

  run = run_batch(fakes, count, parallel, Policy { ..policy, attempts }, sockets)
  for server, summary in run.results.servers {
    expect summary.requests == run.route().count(asked => asked == server)
    delay = delays[server] else continue
    expect run.found_all() and summary.failures == 0
    expect not summary.estimate.is_measured or summary.estimate.smoothed == 1ms * delay
  }
}

// What NOTES.md says is known of a server, in microseconds, for the settings in `timing`.
data Known {
  server: Int,
  estimate: Int = 300_000,
  variance: Int = 150_000,
  wait: Int = 900_000,
  is_measured: Bool = false,
}

fn Known.learn(edit self, sample: Int) {
  if @is_measured {
    @variance += ((sample - @estimate).abs() - @variance) / 4
    @estimate += (sample - @estimate) / 8
  } else {
    @estimate = sample
    @variance = sample / 2
  }

  @is_measured = true
  @wait = (@estimate + max(4 * @variance, @estimate / 2)).clamp(200_000, 5_000_000)
}

// `cache` is in order of use, and `failed` has the server of each failure.
data Model { cache: List<Known> = [], failed: List<Int> = [] }

// The times at which a rest may end, for a failure that left this penalty and this wait.
fn ends_of_rest(failed_at_ms: Int, penalty: Int, wait: Int) -> List<Int> {
  [wait, penalty, penalty * 2, penalty * 3].map(each => failed_at_ms + (4 * each).ceil_div(1000))
}

// Works out the report from what the servers saw of a batch that went one name at a time. Returns
// none if that depends on the order of two things that came in the same millisecond.
fn replay(arrivals: [Arrival], cache_size: Int, quorum: Quorum, listed: Int) -> Model? {
  var model = Model {}, last_end = 0, resend_times = Set<Int>(), late_answers = Set<Int>()
  var penalties = Map<Int, Int>(), troubled_names = Set<Text>(), rejecters = Set<Int>()
  for at, request in arrivals {
    expect request.at_ms >= last_end
    var known = Known { server: request.server }
    if model.cache.find_where(kept => kept.server == request.server) is some(found) {
      known = model.cache.remove(found)
    } else if model.cache.size == cache_size {
      _ = model.cache.remove(0)
    }

    earlier = arrivals[..at].filter(other => other.name == request.name)
    deadline = request.at_ms + known.wait.ceil_div(1000)
    var ends: List<(Int, Ending)> = [(deadline, :timeout)]
    if request.length_ms() is some(delay) { ends.push((request.at_ms + delay, request.ending())) }

    if earlier.any(other => other.delay_ms() == 5000) { return none }
    if quorum.size > 1 and has_tie(earlier + [request]) { return none }

    // It's closed when the name ends, or when its own server answers 404 to an earlier request.
    heard = answers_heard(earlier, quorum, listed)
    for order, other in heard {
      if other.server == request.server or is_settled(heard[..order + 1], quorum, listed) {
        ends.push((other.answered_at_ms() else panic("it was heard"), :withdrawn))
      }
    }

    (end, ending) = ends.min_by(each => each.0) else panic("a wait always ends")
    if ends.any(other => other.0 == end and other.1 != ending) { return none }
    if ending is :reply and not troubled_names.has(request.name) {
      known.learn((end - request.at_ms) * 1000)
    }

    if ending is :timeout { known.wait = min(known.wait * 2, 5_000_000) }
    if ending is :timeout | :error | :rejection {
      model.failed.push(request.server)
      troubled_names.add(request.name)
    }

    model.cache.push(known)
    last_end = end

    edit penalty = penalties.get_or_insert(request.server, 0)
    match ending {
      :reply => penalty = 0
      :timeout => penalty = max(min(penalty * 2, 5_000_000), known.wait)
      :error => penalty = max(penalty, known.wait)
      :rejection => rejecters.add(request.server)
      :withdrawn => {}
    }

    // A name that's held back can be sent when a wait, a place in the limit or a rest runs out.
    resend_times.extend([deadline, end + 1000])
    if request.legs.first() is some(leg) { resend_times.add(request.at_ms + leg.after_ms + 1000) }
    if quorum.size > 1 and ending is :error | :rejection { resend_times.add(end) }
    resend_times.extend(ends_of_rest(end, penalty, known.wait))
    if ending is :timeout and request.answered_at_ms() is some(time) { late_answers.add(time) }

    // A record that begins just as it's resent puts that off, and one that's cut off allows
    // another.
    if ending is :timeout and request.reaction is :in_halves(halves) {
      late_answers.add(request.at_ms + request.legs.sum(leg => leg.after_ms) + halves.head_ms)
      resend_times.add(request.at_ms + 5000)
    }

    // After the name's last request, its answer puts the blame on those that rejected it.
    if arrivals.get(at + 1)?.name != some(request.name) {
      answers = answers_heard(earlier + [request], quorum, listed)
      if is_settled(answers, quorum, listed) and answers.last()?.answered_at_ms() is some(time) {
        for server in rejecters {
          if answers.any(answer => answer.server == server) { continue }
          wait = (model.cache.first_where(kept => kept.server == server) else Known { server }).wait
          penalties[server] = max(penalties.get(server) else 0, wait)
          resend_times.extend(ends_of_rest(time, penalties.get(server) else 0, wait))
        }
      }

      rejecters = Set()
    }

    // A resend that begins just as its name is answered is a request, but no server sees it.
    if late_answers.has_any(resend_times) { return none }
  }

  model
}

test "the report has just the estimates, waits and counts that follow from what the servers saw" (
  drawn: [Drawn; 3],
  server_count: Few,
  count: BatchSize,
  cache_size: Few,
  attempts: Few,
  drawn_quorum: DrawnQuorum,
) {
  quorum = each(Quorum {}, Quorum { size: server_count }, drawn_quorum.among(server_count))
  fakes = drawn[..server_count].map(server => Fake { ..server.fake(), dials: [] })
  run = run_batch(fakes, count, rules: Policy { ..policy, cache_size, attempts, quorum })
  model = replay(run.arrivals, cache_size, quorum, server_count) else return
  for server, summary in run.results.servers {
    kept = model.cache.first_where(known => known.server == server)
    known = kept else Known { server }
    failures = model.failed.count(failed => failed == server)
    expect run.numbers(server)
      == (1us * known.estimate, 1us * known.variance, 1us * known.wait, failures)
    expect summary.requests == run.route().count(asked => asked == server)
    expect summary.is_cached == (kept is not none)
  }
}

// Like `Drawn.fake`, but its redirects lead to each of `targets` in turn.
fn Drawn.fake_toward(self, targets: [Target; 3]) -> Fake {
  var fake = @fake()
  for edit legs in fake.trips {
    for at, edit leg in legs { leg.to = targets[at] }
  }

  fake
}

test "wherever redirects lead, none is flooded, and each record has the address that gave it" (
  drawn: [Drawn; 3],
  targets: [[Target; 3]; 3],
  count: BatchSize,
  parallel: SmallRate,
  attempts: Few,
  sockets: Few?,
) {
  fakes = List.filled_by(3, server => drawn[server].fake_toward(targets[server]))
  run = run_batch(fakes, count, parallel, Policy { ..policy, attempts }, sockets else 1000)
  for server, fake in fakes { expect run.peak_rate(server) <= fake.rate }
  for attempt in 0..run.arrivals.size { expect run.hops.count(hop => hop.attempt == attempt) <= 2 }

  for lookup in run.results.lookups {
    :answer(:record(body, _, fetched_from)) = lookup.outcome else continue
    var addresses = List<Text?>()
    for number, attempt in run.arrivals {
      if attempt.name != lookup.name or url_of(attempt.server) != lookup.server { continue }
      if not attempt.has_record() { continue }
      if run.hops.count(hop => hop.attempt == number) < attempt.legs.size { continue }
      expect body == record_at(attempt.server, lookup.name).bytes
      addresses.push(attempt.legs.last().map(leg => address_of(leg, number, attempt.legs.size)))
    }

    expect addresses.has(fetched_from)
  }
}

test "however long redirects wait for a limit, a server is judged only by its trips" (
  relays: [Relay; 3],
  count: BatchSize,
  parallel: SmallRate,
  sockets: Few?,
) {
  rules = Policy { ..policy, timing: Timing { ..timing, ceiling: 200ms }, attempts: 1 }
  run = run_batch(relays[..].map(relay => relay.fake()), count, parallel, rules, sockets else 1000)
  expect run.found_all() and run.failures() == [0, 0, 0]

  // A name is sent to a second server only from a redirect that a limit could have held.
  expect run.requests().sum() >= count
  for at, arrival in run.arrivals {
    if run.arrivals[at + 1..].any(later => later.name == arrival.name) {
      expect arrival.legs.any(leg => leg.to >= 0)
    }
  }

  for server, relay in relays {
    estimate = run.results.servers[server].estimate
    expect run.peak_rate(server) <= relay.rate
    expect not estimate.is_measured or estimate.smoothed == 1ms * relay.each_ms * relay.requests
  }
}

test "wherever redirects lead, no name waits for a limit while a server has room" (
  relays: [Relay; 3],
  rounds: Few,
  parallel: Crowd,
) {
  fakes = relays[..].map(relay => relay.fake()) + [Fake { script: [:reply(199)] }]
  run = run_batch(fakes, rounds * parallel, parallel)
  expect run.found_all() and run.failures() == [0, 0, 0, 0]
  for server, fake in fakes { expect run.peak_rate(server) <= fake.rate }

  // At worst, a name spends less than the floor on a trip from each server.
  expect run.took <= timing.floor * fakes.size * rounds
}

test "wherever redirects lead, a record is hidden only by an origin or by enough sources" (
  relays: [Relay; 3],
  has_record: [Bool; 3],
  drawn_quorum: DrawnQuorum,
  count: BatchSize,
  parallel: SmallRate,
) {
  quorum = each(Quorum { size: 2 }, Quorum { size: 3 }, drawn_quorum.among(3))
  var fakes = relays[..].map(relay => relay.fake())
  for server, edit fake in fakes {
    if not has_record[server] { fake.script = [:not_found(relays[server].each_ms)] }
  }

  run = run_batch(fakes, count, parallel, Policy { ..policy, quorum })
  for lookup in run.results.lookups {
    expect lookup.outcome is :answer(_)
    expect_missing_just_if_settled(run, lookup, quorum)
  }
}

fn tangle() -> List<Fake> {
  [moved([to(1), to(0)], :reply(10), 2), moved([to(0)], :reply(950), 1)]
}

test "in any order of tasks, servers that redirect to each other give every record" {
  run = simulate(only: [], () => play(tangle(), 4, 4, policy, sockets: 3))
  expect run.found_all() and run.peak_sent(0) <= 2 and run.peak_sent(1) <= 1
}

test "whatever the network loses, redirects flood no server" {
  run = simulate(() => play(tangle(), 3, 3, policy))
  expect run.peak_sent(0) <= 2 and run.peak_sent(1) <= 1
}

test "in any order of tasks, servers that lag behind hide no record" {
  fakes = [lacking(10), lacking(950), Fake { script: [:reply(50), :reply(1000)], rate: 3 }]
  run = simulate(only: [], () => play(fakes, 6, 4, confirming(3), sockets: 5))
  expect run.found_all() and run.peak_sent(2) <= 3
  expect run.results.lookups.all(lookup => lookup.missing_at.sorted() is [] | [0] | [1] | [0, 1])
}

test "whatever the network loses, a name is never missing while too few servers lack it" {
  fakes = [lacking(10), lacking(950), Fake { script: [:ignore, :reply(50)] }]
  run = simulate(() => play(fakes, 3, 3, confirming(3)))
  expect run.results.lookups.all(lookup => lookup.outcome is not :answer(:no_such_record))
}

test "in any order of tasks, names share a few sockets and are all found" {
  fakes = [Fake { script: [:ignore] }, Fake { script: [:reply(50)] }]
  run = simulate(only: [], () => play(fakes, 6, 4, policy, sockets: 2))
  expect run.found_all()
}
