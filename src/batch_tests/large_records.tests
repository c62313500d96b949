// No server is asked again for a record that it's still sending.
import fake_net
import ../estimate { Timing }
import ../scheduler { Policy }
import ./fake_servers { Fake, Leg, Milliseconds, halves, healthy, moved, to }
import ./generated { BatchSize, Few, Pause, Short, SmallRate, Target }
import ./runs { Hop, ceiling_ms, defaults, policy, run_batch, timing, url_of }

with fake_net

test "a record that's slow to arrive is asked for once" {
  fake = Fake { script: [:reply(1)], special: (["n20"], halves(1, 3500)), rate: 100 }
  run = run_batch([fake], 21, parallel: 8, rules: defaults)
  expect run.found_all() and run.requests() == [21]
}

test "a server is asked again once a record that it had begun has failed to arrive" {
  run = run_batch([Fake { script: [halves(0, none), :reply(10)] }], 1)
  expect run.found_all() and run.times() == [0, ceiling_ms]
}

test "a resend that's connecting when the record begins is put off, even a last attempt" {
  (rest_ms, times): (Milliseconds?, List<Int>) = each((2000, [0]), (none, [0, ceiling_ms + 200]))
  fake = Fake { script: [halves(1000, rest_ms), :reply(1000)], dials: [:delay(0), :delay(200)] }
  run = run_batch([fake], 1, rules: Policy { ..policy, attempts: 2 })
  expect run.found_all() and run.times() == times and run.failures() == [1]
}

test "a redirect to a server that's sending the record waits, and its name goes on" {
  fakes = [Fake { script: [halves(0, none)] }, moved([to(0)], :reply(10)), healthy]
  run = run_batch(fakes, 1)
  expect run.found_all() and run.hops.is_empty() and run.took == 1310ms
  expect run.failures() == [1, 0, 0]
}

test "another server is tried when a record that has begun outlasts its wait" {
  run = run_batch([Fake { script: [halves(0, none)] }, Fake { script: [:reply(50)] }], 1)
  expect run.found_all() and run.results.lookups[0].server == url_of(1)
  expect run.took == 950ms and run.requests() == [1, 1] and run.failures() == [1, 0]
}

// A server that sends each record in halves, perhaps after a redirect.
data Sender {
  rate: SmallRate,
  connect_ms: Pause,
  leg: (Pause, Target)?,
  head_ms: Pause,
  rest_ms: Milliseconds?,
}

fn Sender.fake(self) -> Fake {
  legs: List<Leg> = if @leg is some((after_ms, to)) { [Leg { after_ms, to }] } else { [] }
  Fake { ..moved(legs, halves(@head_ms, @rest_ms), @rate), dials: [:delay(@connect_ms)] }
}

test "wherever redirects lead, no server is asked for a record that it's still sending" (
  senders: [Sender; 3],
  count: BatchSize,
  parallel: SmallRate,
  attempts: Few,
  floor_ms: Short,
) {
  fakes = senders[..].map(sender => sender.fake())
  times = Timing { ..timing, floor: 1ms * floor_ms, initial: 1ms }
  run = run_batch(fakes, count, parallel, Policy { ..policy, timing: times, attempts })
  for server, fake in fakes { expect run.peak_rate(server) <= fake.rate }

  // Even with a redirect and slow connections, such a server is within the ceiling.
  if senders[..].any(sender => sender.rest_ms is some(ms) and ms < 1000) { expect run.found_all() }

  var requests = run.hops
  for attempt, arrival in run.arrivals {
    requests.push(Hop { server: arrival.server, at_ms: arrival.at_ms, attempt })
  }

  for attempt, arrival in run.arrivals {
    sender = senders[arrival.server]
    trip = requests.filter(request => request.attempt == attempt).map(request => request.at_ms)
    if trip.size <= arrival.legs.size { continue }
    begun_ms = (trip.max() else 0) + sender.head_ms
    cut_off_ms = arrival.at_ms - sender.connect_ms + ceiling_ms
    ended_ms = if sender.rest_ms is some(ms) { min(begun_ms + ms, cut_off_ms) } else { cut_off_ms }
    for other in requests {
      if other.server < 0 or run.arrivals[other.attempt].name != arrival.name { continue }
      if other.server == arrival.server or other.server == arrival.source() {
        expect not begun_ms < other.at_ms < ended_ms
      }
    }
  }
}
