// A rejection counts against a server only once another has answered that name.
import fake_net
import ../scheduler { Policy }
import ./fake_servers { Fake, Outage, Reaction, healthy }
import ./generated { CacheSize, Crowd, DeadCount, Few, Prompt, SmallRate }
import ./runs { defaults, run_batch }

with fake_net

test "a few names that every server rejects don't hold up the others" {
  private: List<Text> = List.filled_by(10, at => "n{at * 100 + 50}")
  reaction: Reaction = each(:forbidden(100), :gone(100))
  fakes = List.filled(16, Fake { script: [:reply(100)], special: (private, reaction), rate: 5 })
  run = run_batch(fakes, 1000, parallel: 8, rules: defaults)
  unfound = run.results.lookups.filter(lookup => not lookup.is_found())
  expect unfound.map(lookup => lookup.name) == private
  expect unfound.all(lookup => lookup.verdict is :unanswered(:rejection(_)))
  expect run.took < 35s and run.failures() == List.filled(16, 40)
}

test "a server that rejects every name is passed over, even if it had answered before" {
  outage = Outage { from_ms: each(0, 500), to_ms: 1_000_000, reaction: Reaction.forbidden(2) }
  fakes = [
    Fake { script: [:reply(2)], outage, rate: 100 },
    Fake { script: [:reply(50)], rate: 100 },
  ]
  run = run_batch(fakes, 500, parallel: 8, rules: defaults)
  expect run.found_all() and run.took < 8s and run.failures()[0] < 100
}

test "whichever names every server rejects, another name waits only if all are at their limits" (
  is_private: List<Bool>,
  is_gone: Bool,
  server_count: Crowd,
  rate: SmallRate,
  attempts: Few,
) {
  var private = List<Text>()
  for at, is_rejected in is_private {
    if is_rejected { private.push("n{at}") }
  }

  reaction: Reaction = if is_gone { :gone(50) } else { :forbidden(50) }
  fake = Fake { script: [:reply(50)], special: (private, reaction), rate }
  rules = Policy { ..defaults, attempts }
  run = run_batch(List.filled(server_count, fake), is_private.size + 8, rules: rules)
  expect run.results.lookups.all(lookup => lookup.is_found() != private.has(lookup.name))

  for at in 1..run.arrivals.size {
    due_ms = run.arrivals[at - 1].at_ms + 50
    if private.has(run.arrivals[at].name) or run.arrivals[at].at_ms == due_ms { continue }
    recent = run.arrivals[..at].filter(arrival => arrival.at_ms + 1050 > due_ms)
    expect recent.size == server_count * rate
  }
}

test "servers that reject every name cost about what one does, once a name has been answered" (
  dead_count: DeadCount,
  position: DeadCount,
  cache_size: CacheSize,
  rejection_ms: Prompt,
) {
  live = position % (dead_count + 1)
  var fakes = List.filled(dead_count, Fake { script: [:forbidden(rejection_ms)] })
  fakes.insert(live, healthy)
  run = run_batch(fakes, 100, rules: Policy { ..defaults, cache_size })
  expect run.found_all()
  expect run.route().count(server => server != live) <= 2 * dead_count + run.took.ms() / 3600
}
