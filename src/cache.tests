const timing = Timing { initial: 300ms, floor: 200ms, ceiling: 5s }

test "the least recently used server is dropped, and starts afresh" {
  var cache = Cache.new(timing, 2)
  cache.record(0, :sample(10ms))
  cache.record(1, :sample(20ms))
  cache.record(1, :timeout)
  cache.mark_used(0)
  expect cache.is_full() and cache.estimate(1).wait == 400ms

  cache.mark_used(2)
  expect cache.has(0) and not cache.has(1) and cache.has(2)
  expect cache.estimate(0).smoothed == 10ms
  expect cache.estimate(1) == Estimate.initial(timing)

  cache.record(1, :timeout)
  expect cache.estimate(1).smoothed == 300ms and cache.estimate(1).wait == 1800ms
}

type FewServers = Int where 0 <= it <= 3
type SmallCapacity = Int where 1 <= it <= 4

test "the cache agrees with a list that's kept in order of use" (
  capacity: SmallCapacity,
  steps: List<(FewServers, Observation?)>,
) {
  var cache = Cache.new(timing, capacity), model = List<(Int, Estimate)>()
  for (server, observation) in steps {
    var estimate = Estimate.initial(timing)
    if model.find_where(row => row.0 == server) is some(at) { estimate = model.remove(at).1 }
    if observation is some(seen) {
      cache.record(server, seen)
      estimate = estimate.after(seen, timing)
    } else {
      cache.mark_used(server)
    }

    model.push((server, estimate))
    if model.size > capacity { _ = model.remove(0) }

    for other in 0..4 {
      kept = model.first_where(row => row.0 == other)
      expect cache.has(other) == (kept is not none)
      expect cache.estimate(other)
        == if kept is some(row) { row.1 } else { Estimate.initial(timing) }
    }
  }
}
