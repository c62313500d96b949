const timing = Timing { initial: 300ms, floor: 200ms, ceiling: 5s }

const timeout = Ending.failed(:timeout)
const error = Ending.failed(:error("503"))
const rejection = Ending.failed(:rejection("403"))

// A scheduler and a clock that the test moves. `places` are those of the requests in flight.
type Bench { scheduler: Scheduler, now: MonotonicTime, places: List<Place> = [] }

fn Bench.new(rates: [Rate], cache_size: Capacity = 8) -> Bench {
  policy = Policy { timing, cache_size, attempts: 2, redirects: 5 }
  Bench { scheduler: Scheduler.new(rates, policy), now: Clock.monotonic() }
}

fn Bench.begin(edit self, edit query: Query) -> Ticket {
  @try_begin(edit query) else panic("the query wasn't sent")
}

fn Bench.try_begin(edit self, edit query: Query) -> Ticket? {
  :send(ticket, place) = @scheduler.begin(edit query, @now) else return none
  @places.push(place)
  ticket
}

fn Bench.release(edit self, server: Int) {
  at = @places.find_where(place => place.server == server) else panic("it has no place")
  @scheduler.release(@places.remove(at), @now)
}

fn Bench.end(edit self, edit query: Query, take ticket: Ticket, ending: Ending) {
  server = ticket.server
  @scheduler.end(edit query, ticket, ending, @now)
  @release(server)
}

// Sends the query, ends the request after `delay`, and returns the server that it went to.
fn Bench.send(edit self, edit query: Query, ending: Ending, delay: Duration) -> Int {
  ticket = @begin(edit query)
  server = ticket.server
  @now += delay
  @end(edit query, ticket, ending)
  server
}

fn Bench.send_new(edit self, ending: Ending, delay: Duration) -> Int {
  var query = Query.new()
  @send(edit query, ending, delay)
}

fn Bench.delay_for(edit self, edit query: Query) -> Duration? {
  if @scheduler.begin(edit query, @now) is :ask_later(delay) { delay } else { none }
}

fn Bench.numbers(self, server: Int) -> (Duration, Duration, Duration) {
  known = @scheduler.cache.estimate(server)
  (known.smoothed, known.variance, known.wait)
}

test "each server is measured once, and then the fastest is used" {
  var bench = Bench.new([100, 100, 100])
  expect bench.send_new(:answered, 50ms) == 0
  expect bench.send_new(:answered, 10ms) == 1
  expect bench.send_new(:answered, 80ms) == 2
  expect bench.send_new(:answered, 10ms) == 1
}

test "a query that has moved to another server after a timeout isn't a sample there" {
  var bench = Bench.new([100, 100]), query = Query.new()
  expect bench.send(edit query, timeout, 900ms) == 0
  expect bench.send(edit query, :answered, 10ms) == 1
  expect bench.scheduler.cache.estimate(1) == estimate.Estimate.initial(timing)
  expect bench.scheduler.servers.map(server => (server.requests, server.failures))
    == [(1, 1), (1, 0)]
}

test "a doubled wait outlasts errors and answers to resent requests" {
  var bench = Bench.new([100]), resent = Query.new()
  _ = bench.send_new(:answered, 100ms)
  _ = bench.send(edit resent, timeout, 300ms)
  _ = bench.send_new(error, 0s)
  _ = bench.send(edit resent, :answered, 1ms)
  expect bench.numbers(0) == (100ms, 50ms, 600ms)

  _ = bench.send_new(:answered, 100ms)
  expect bench.numbers(0) == (100ms, 37500us, 250ms)
}

test "a query is given up once every server has had its attempts" {
  var bench = Bench.new([100, 100]), query = Query.new()
  for server in [0, 1, 0, 1] { expect bench.send(edit query, timeout, 2s) == server }
  expect bench.scheduler.begin(edit query, bench.now) is :give_up
}

test "moving on after a 404 isn't a resend, unless the query has had a timeout or an error" {
  (first, sample): (Ending, Duration) = each((:answered, 30ms), (timeout, 300ms), (error, 300ms))
  var bench = Bench.new([100, 100, 100]), query = Query.new()
  for server, ending in [first, :answered, :answered] {
    expect bench.send(edit query, ending, 30ms) == server
    query.missing_at.add(server)
  }

  expect [1, 2].all(server => bench.scheduler.cache.estimate(server).smoothed == sample)
}

test "a server that lacks the record isn't asked again, even if the other is failing" {
  var bench = Bench.new([100, 100]), query = Query.new()
  expect bench.send(edit query, :answered, 10ms) == 0
  query.missing_at.add(0)
  for _ in 0..2 { expect bench.send(edit query, timeout, 2s) == 1 }
  expect bench.scheduler.begin(edit query, bench.now) is :give_up
}

test "an overtaken request is neither a failure nor an answer" {
  var bench = Bench.new([100]), query = Query.new()
  _ = bench.send(edit query, timeout, 900ms)
  before = bench.scheduler.cache.estimate(0)
  _ = bench.send(edit query, :overtaken, 10ms)
  expect bench.scheduler.summaries()
    == [Summary { estimate: before, is_cached: true, requests: 2, failures: 1 }]
}

test "a request that has timed out holds its place until a second after it's released" {
  var bench = Bench.new([1]), query = Query.new()
  ticket = bench.begin(edit query)
  bench.scheduler.end(edit query, ticket, timeout, bench.now)
  bench.now += 1h
  expect bench.delay_for(edit query) == forever
  bench.release(0)
  expect bench.delay_for(edit query) == 1s
}

test "a request that gives up its place early is in flight until its wait ends" {
  var bench = Bench.new([100, 100]), query = Query.new()
  expect bench.send_new(error, 0s) == 0
  expect bench.send_new(:answered, 400ms) == 1
  bench.now += 1h
  expect bench.begin(edit query).server == 0
  bench.release(0)
  expect bench.send_new(:answered, 400ms) == 1
}

test "after an error, the same server isn't asked until the wait has run out" {
  var bench = Bench.new([100]), query = Query.new()
  _ = bench.send(edit query, error, 100ms)
  expect bench.delay_for(edit query) == 800ms
  bench.now += 800ms
  expect bench.begin(edit query).wait == 900ms
}

test "a fast server that failed is rested, and then gets one request at a time until it replies" {
  var bench = Bench.new([100, 100])
  _ = bench.send_new(:answered, 10ms)
  _ = bench.send_new(:answered, 100ms)
  expect bench.send_new(timeout, 200ms) == 0

  bench.now += 1599ms
  expect bench.send_new(:answered, 1ms) == 1

  var query = Query.new()
  ticket = bench.begin(edit query)
  expect ticket.server == 0 and ticket.wait == 400ms
  expect bench.send_new(:answered, 10ms) == 1

  bench.end(edit query, ticket, :answered)
  expect bench.send_new(:answered, 10ms) == 0
}

test "two failing servers rest twice as long, until one of them replies" {
  var bench = Bench.new([100, 100, 100]), query = Query.new()
  expect bench.send(edit query, error, 0s) == 0
  expect bench.send(edit query, timeout, 900ms) == 1

  // The first is due at 2 * 4 * 900 ms. The second failed at 900 ms, with a penalty of 1800 ms.
  bench.now += 5899ms
  expect bench.send_new(:answered, 400ms) == 2
  expect bench.send_new(:answered, 1ms) == 2
  expect bench.send_new(:answered, 899ms) == 0
  expect bench.send_new(:answered, 1ms) == 2
  expect bench.send_new(:answered, 1ms) == 1
}

test "of the failing servers, only the one that answered most recently has a short rest" {
  var bench = Bench.new([100, 100, 100])
  for server, delay in [10ms, 20ms, 400ms] {
    expect bench.send_new(:answered, delay) == server
    bench.scheduler.note_answer(server)
  }

  // Eight timeouts take the second's wait from 200 ms to the ceiling.
  expect bench.send_new(error, 0s) == 0
  var query = Query.new(), tickets = List<Ticket>()
  for _ in 0..8 {
    query = Query.new()
    tickets.push(bench.begin(edit query))
  }

  for ticket in take tickets { bench.end(edit query, ticket, timeout) }
  bench.now += 1599ms
  expect bench.send_new(:answered, 1ms) == 2
  expect bench.send_new(timeout, 0s) == 0
  expect bench.send_new(timeout, 0s) == 1

  // That chance had the long wait, so the next rest is long too.
  bench.now += 19_999ms
  expect bench.send_new(timeout, 0s) == 0
  expect bench.send_new(:answered, 1ms) == 2
  expect bench.send_new(:answered, 1ms) == 1
}

test "a long wait that runs out after its server has recovered brings only a short rest" {
  var bench = Bench.new([100, 100]), lost = Query.new()
  ticket = bench.begin(edit lost)
  expect ticket.server == 0 and ticket.wait == 900ms
  expect bench.send_new(:answered, 400ms) == 1
  expect bench.send_new(:answered, 10ms) == 0
  bench.scheduler.note_answer(0)

  // The timeout doubles the 200 ms that it has been measured at since.
  bench.end(edit lost, ticket, timeout)
  bench.now += 1599ms
  expect bench.send_new(:answered, 1ms) == 1
  expect bench.send_new(:answered, 10ms) == 0
}

test "a rejection makes a server failing once the name is answered, unless it has answered since" {
  var bench = Bench.new([100, 100, 100]), query = Query.new()
  for server in [0, 1] { expect bench.send(edit query, rejection, 10ms) == server }
  expect bench.scheduler.servers.all(server => not server.health.is_failing())

  bench.scheduler.note_answer(1)
  bench.scheduler.blame(query, bench.now)
  expect bench.scheduler.servers.map(server => (server.health.is_failing(), server.failures))
    == [(true, 1), (false, 1), (false, 0)]
}

test "a name that's kept waiting is woken when a failing server's rest ends" {
  var bench = Bench.new([100, 100, 1]), query = Query.new(), waiting = Query.new()
  expect bench.send(edit query, error, 0s) == 0
  expect bench.send(edit query, error, 0s) == 1
  expect bench.begin(edit query).server == 2

  bench.now += 1s  // Their places in their limits have been given up.
  expect bench.delay_for(edit waiting) == 6200ms

  bench.now += 6200ms
  expect bench.begin(edit waiting).server == 0
}

test "with only failing servers left, a name waits for each in the order of their answers" {
  var bench = Bench.new([100, 100, 100]), query = Query.new()
  for server in [0, 1, 2] { expect bench.send_new(error, 0s) == server }
  for server in [2, 1, 2] { bench.scheduler.note_answer(server) }

  for server in [2, 1, 0] {
    expect bench.send(edit query, error, 0s) == server
    expect bench.delay_for(edit query) is not none
    bench.now += 900ms
    expect bench.send(edit query, error, 0s) == server
  }
}

test "being dropped from the cache gives a server no fresh allowance" {
  var bench = Bench.new([1, 1], cache_size: 1), query = Query.new()
  expect bench.send_new(:answered, 10ms) == 0
  expect bench.send_new(:answered, 10ms) == 1
  expect not bench.scheduler.cache.has(0)
  expect bench.delay_for(edit query) == 990ms
}

test "a failing server's rest goes on doubling, though each drop resets its wait" {
  var bench = Bench.new([100, 100], cache_size: 1)
  for rest in [7200ms, 14_400ms, 20s, 20s] {
    var query = Query.new()
    ticket = bench.begin(edit query)
    expect ticket.server == 0 and ticket.wait == 900ms
    bench.end(edit query, ticket, timeout)

    bench.now += rest - 401ms
    expect bench.send_new(:answered, 400ms) == 1
    expect bench.send_new(:answered, 400ms) == 1
  }
}

test "a full cache keeps its fast server, and gives up a slow one for an unknown one" {
  var bench = Bench.new([100, 100], cache_size: 1)
  expect bench.send_new(:answered, 290ms) == 0
  expect bench.send_new(:answered, 800ms) == 0
  expect bench.send_new(:answered, 10ms) == 1
}

type Few = Int where 1 <= it <= 4
type Pause = Int where 0 <= it <= 2000

// A generated `Ending` would be a failure less often.
const endings: List<Ending> = [:answered, timeout, error, rejection, :overtaken]
type EndingIndex = Int where 0 <= it < endings.size

// One request. It's for a new name if the last was answered or given up.
data Step { pause_ms: Pause, ending: EndingIndex }

test "whatever the cache holds, a server that has just failed gets only names with no other left" (
  server_count: Few,
  cache_size: Few,
  steps: List<Step>,
) {
  var bench = Bench.new(List.filled(server_count, Rate(100)), cache_size), query = Query.new()
  servers = List.filled_by(server_count, server => server)
  var rests_until = Map<Int, MonotonicTime>()  // for each server whose last request failed
  for step in steps {
    bench.now += 1ms * step.pause_ms
    left = servers.filter(server => query.times_sent_to(server) < 2)
    if left.is_empty() {
      query = Query.new()
      continue
    }

    ticket = bench.try_begin(edit query) else continue

    (server, wait) = (ticket.server, ticket.wait)
    if rests_until.get(server) is some(time) and bench.now < time {
      expect left.all(other => rests_until.has(other))
    }

    bench.end(edit query, ticket, endings[step.ending])
    match endings[step.ending] {
      :failed(:timeout | :error(_)) => rests_until[server] = bench.now + wait * 4
      :answered => {
        _ = rests_until.swap_remove(server)
        query = Query.new()
      }
      :failed(:rejection(_)) => {}
      :overtaken => query = Query.new()
    }
  }
}

type Many = Int where 1 <= it <= 20
type Fault = timeout | error

// A single dead server is rested for four times as long as it may hold a name up. Here the healthy
// one is slower than the initial estimate, so the dead ones look better whenever they're due.
test "however many servers are dead, each gets more chances, in at most a quarter of the time" (
  faults: [Fault; 20],
  dead_count: Many,
  cache_size: Many,
  position: Many,
) {
  healthy = position % (dead_count + 1)
  var bench = Bench.new(List.filled(dead_count + 1, Rate(100)), cache_size), query = Query.new()
  var spent_on_chances = 0s
  start = bench.now
  while bench.now < start + 5m {
    ticket = bench.begin(edit query)
    (server, wait) = (ticket.server, ticket.wait)
    if server == healthy {
      bench.now += 400ms
      bench.end(edit query, ticket, :answered)
      query = Query.new()
      continue
    }

    if bench.scheduler.servers[server].failures > 0 { spent_on_chances += wait }
    expect spent_on_chances * 4 <= bench.now - start
    if faults[server % 20] is :timeout {
      bench.now += wait
      bench.end(edit query, ticket, timeout)
    } else {
      bench.end(edit query, ticket, error)
    }
  }

  expect bench.scheduler.servers.all(server => server.requests >= 2)
}
