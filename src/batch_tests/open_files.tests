// Names wait when the process is short of open files, and no server is blamed for that.
import fake_net
import ../room { MaxOpen }
import ../scheduler { Policy }
import ./fake_servers { Fake, Leg }
import ./generated { BatchSize, Few, Prompt, SmallRate }
import ./runs { play, policy, run_batch }

with fake_net

test "time spent waiting for a socket isn't blamed on the server" {
  (sockets, times): (MaxOpen, List<Int>) =
    each((1, [0, 400, 800, 1200]), (2, [0, 0, 400, 400]), (4, [0, 0, 0, 0]))
  run = run_batch([Fake { script: [:reply(400)] }], 4, parallel: 4, sockets: sockets)
  expect run.found_all() and run.numbers(0).0 == 400ms and run.numbers(0).3 == 0
  expect run.times() == times
}

test "a redirect to https waits until TLS has room, and that isn't part of its wait" {
  (sockets, took): (MaxOpen, Duration) = each((4, 1300ms), (2, 2200ms))
  secure = [Leg { after_ms: 400, is_https: true }]
  fake = Fake { script: [:reply(1300), :ignore, :reply(900)], trips: [[], secure, []] }
  run = run_batch([fake], 3, 2, Policy { ..policy, attempts: 1 }, sockets)
  expect run.results.lookups.map(lookup => lookup.verdict is :unanswered(:error(_)))
    == [false, true, false]
  expect run.took == took
}

// A server with no delay is silent, so its requests keep their sockets until the ceiling.
test "however few sockets there are, a server is judged only by what it did" (
  delays: [Prompt?; 3],
  server_count: Few,
  count: BatchSize,
  parallel: SmallRate,
  attempts: Few,
  sockets: Few,
) {
  fakes = delays[..server_count].map(delay => {
    Fake { script: [if delay is some(ms) { :reply(ms) } else { :ignore }] }
  })

  run = run_batch(fakes, count, parallel, Policy { ..policy, attempts }, sockets)
  for server, summary in run.results.servers {
    expect summary.requests == run.route().count(asked => asked == server)
    delay = delays[server] else continue
    expect run.found_all() and summary.failures == 0
    expect not summary.estimate.is_measured or summary.estimate.smoothed == 1ms * delay
  }
}

test "in any order of tasks, names share a few sockets and are all found" {
  fakes = [Fake { script: [:ignore] }, Fake { script: [:reply(50)] }]
  run = simulate(only: [], () => play(fakes, 6, 4, policy, sockets: 2))
  expect run.found_all()
}
