// No server is sent more than its limit. held_redirects.tests has the cases with redirects.
import fake_net
import ../scheduler { Policy }
import ./fake_servers { Fake, record_at }
import ./generated { BatchSize, Drawn, Few, SmallRate }
import ./runs { ceiling_ms, defaults, floor_ms, play, policy, run_batch, timing, url_of }

with fake_net

test "what a fast server's limit can't take goes to a slower one" {
  fakes = [Fake { script: [:reply(10)], rate: 5 }, Fake { script: [:reply(100)], rate: 3 }]
  run = run_batch(fakes, 40, parallel: 16)
  expect run.found_all() and run.peak_rate(0) == 5 and run.peak_rate(1) == 3
  expect run.times().max() == 4400
}

test "requests that were slow to connect don't bunch up with later ones" {
  dials: List<fake_net.ConnectOutcome> = [:delay(800), :delay(800), :delay(0)]
  run = run_batch([Fake { script: [:reply(10)], rate: 2, dials }], 4, parallel: 4)
  expect run.times() == [800, 800, 1810, 1810]
}

// The waits are 900, 1800, 3600 and 7200 ms, and the limit adds a second between them.
test "open requests don't delay a resend, even at a limit of one" {
  silent = run_batch([Fake { script: [:ignore], rate: 1 }], 1, rules: defaults)
  expect silent.times() == [0, 1900, 4700, 9300] and silent.took == 9300ms + 10s
}

test "requests that never connect don't delay a resend, even at a limit of one" {
  run = run_batch([Fake { script: [:ignore], rate: 1, dials: [:silent] }], 1, rules: defaults)
  expect run.results.servers[0].requests == 4 and run.took == 9300ms + 10s
}

test "a last attempt that connects after its wait doesn't bunch up with later requests" {
  fake = Fake { script: [:reply(10)], rate: 1, dials: [:delay(1800), :delay(0)] }
  run = run_batch([fake], 2, parallel: 2, rules: Policy { ..policy, attempts: 1 })
  expect run.found_all() and run.times() == [1800, 2810]
}

test "an earlier attempt that hasn't connected by the end of its wait never leaves" {
  fake = Fake { script: [:reply(10)], rate: 1, dials: [:delay(1800), :delay(0)] }
  run = run_batch([fake], 1)
  expect run.found_all() and run.times() == [1900]
}

test "whatever the servers do, none is flooded and every name is accounted for" (
  drawn: [Drawn; 3],
  server_count: Few,
  count: BatchSize,
  parallel: SmallRate,
  cache_size: Few,
  attempts: Few,
  sockets: Few?,
) {
  fakes = drawn[..server_count].map(server => server.fake())
  run = run_batch(
    fakes,
    count,
    parallel,
    Policy { ..policy, cache_size, attempts },
    sockets else 1000,
  )
  summaries = run.results.servers
  expect summaries.count(summary => summary.is_cached) <= cache_size
  for server, fake in fakes {
    expect run.peak_rate(server) <= fake.rate and run.peak_sent(server) == run.peak_rate(server)
    expect run.route().count(asked => asked == server) <= summaries[server].requests
    expect timing.floor <= summaries[server].estimate.wait <= timing.ceiling
  }

  expect run.results.lookups.size == count
  var answers = 0, prompt_answers = 0
  for at, lookup in run.results.lookups {
    expect lookup.name == "n{at}"
    requests = run.arrivals.filter(arrival => arrival.name == lookup.name)
    asked = requests.map(request => request.server)
    for server, fake in fakes {
      times_asked = asked.count(other => other == server)
      expect times_asked <= attempts

      // A request that times out while it's connecting never arrives.
      if lookup.verdict is not :answer(_) and fake.dials.is_empty() {
        expect times_asked == attempts
      }
    }

    :answer(answer) = lookup.verdict else continue
    answers += 1
    sources = requests.filter(request => {
      lookup.server == url_of(request.server) and match answer {
        :record(body, _, _) =>
          request.has_record() and body == record_at(request.server, lookup.name).bytes
        :no_such_record => request.reaction is :not_found(_)
      }
    })

    answered_at = sources.filter_map(source => source.answered_at_ms()).min()
      else panic("an answer came from nowhere")

    // It's the first answer to have come. Time spent connecting would hide when a wait began.
    if fakes.any(fake => not fake.dials.is_empty()) { continue }
    in_time = requests.filter(request => request.delay_ms() is some(delay) and delay < ceiling_ms)
    for request in in_time {
      expect request.answered_at_ms() is some(time) and answered_at <= time
    }

    if requests.last() is some(last) and last.delay_ms() is some(delay) and delay < floor_ms {
      prompt_answers += 1
    }
  }

  // Each request is a failure, except one whose wait was ended by its name's answer.
  expect prompt_answers <= summaries.sum(summary => summary.requests - summary.failures) <= answers
}

test "in any order of tasks, and whatever the network loses, no server is flooded" {
  fakes = [Fake { script: [:reply(10), :ignore], rate: 2 }, Fake { script: [:reply(50)], rate: 1 }]
  run = simulate(() => play(fakes, 6, 4, Policy { ..policy, cache_size: 1 }))
  expect run.results.lookups.map(lookup => lookup.name) == ["n0", "n1", "n2", "n3", "n4", "n5"]
  expect run.peak_sent(0) <= 2 and run.peak_sent(1) <= 1
  expect run.arrivals.size <= run.departures.size
}

test "a request whose write stalls past its wait doesn't bunch up with a later one" {
  fakes = [Fake { script: [:reply(10), :ignore], rate: 2 }, Fake { script: [:reply(50)], rate: 1 }]
  run = simulate(
    replay: "slow(Net.write, 1, 1500ms), lost_request(Http.send, 1)",
    () => play(fakes, 6, 4, Policy { ..policy, cache_size: 1 }),
  )
  expect run.peak_rate(0) <= 2 and run.peak_rate(1) <= 1
}
