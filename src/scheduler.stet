// Decides where and when each query is sent, and learns from how each request ends. It reads no
// clock and sends nothing itself. A server is known by its place in the operator's list.
import ./cache { Cache, Capacity }
import ./choice { Candidate, Standing }
import ./estimate { Estimate, Observation, Timing }
import ./health { Census, Health, Setback }
import ./outcome { Ending, Failure }
import ./pace { Pace, Rate }
import ./quorum { Quorum }
import ./redirect { MaxRedirects }

// The most times that one query is sent to one server.
pub type Attempts = Int where it >= 1

pub data Policy {
  timing: Timing,
  cache_size: Capacity,
  attempts: Attempts,
  quorum: Quorum = Quorum {},
  redirects: MaxRedirects,
}

// What's kept of a server even when it's dropped from the cache. Otherwise being dropped would give
// it a fresh allowance, and excuse its failure.
pub type Server {
  pace: Pace,
  health: Health,
  tickets: Int = 0,  // how many of its waits are running
  queued: Int = 0,   // how many held requests, from it or to it, are waiting for a place
  pub readonly requests: Int = 0,
  pub readonly failures: Int = 0,
}

// A request that's held gives up its place, and is still in flight until its wait ends.
fn Server.in_flight(self) -> Int { max(@tickets, @pace.in_flight) }

// Held requests come before new attempts. Otherwise one could wait for most of the batch, and a
// server that redirects to a busy one would be given every name.
fn Server.has_room(self, now: MonotonicTime) -> Bool { @queued == 0 and @pace.has_room(now) }

pub type Scheduler {
  pub readonly cache: Cache,
  pub readonly servers: List<Server>,
  pub readonly attempts: Attempts,
  origins: Set<Int>,
  answers: Size = 0,
}
  claim every server in @servers { server.health.latest_answer <= @answers }

  // The operator's settings never change.
  claim every method {
    @attempts == old @attempts
      and @origins == old @origins
      and @cache.timing == old @cache.timing
      and @cache.capacity == old @cache.capacity
      and @servers.size == old @servers.size
      and every server in 0..@servers.size { @pace(server).rate == (old self).pace(server).rate }
  }

  // Only the end of a wait, or the blame for a rejection, changes which servers are failing.
  claim every method except [end, blame] {
    every server in 0..@servers.size { @setback(server) == (old self).setback(server) }
  }

// How often a query has gone to one server, and when the latest of those waits runs out.
data Sends { count: Int, deadline: MonotonicTime }

pub data FailedWait { server: Int, failure: Failure }

// The lookup of one name. It has more than one ticket only if one of its requests has been held.
pub type Query {
  sends: Map<Int, Sends> = Map(),
  awaited: Set<Int> = Set(),          // the servers that it has a ticket for
  rejections: Map<Int, Int> = Map(),  // the servers that rejected it, and their latest answers then
  pub readonly last_failure: FailedWait? = none,
  pub sending_at: Set<Int> = Set(),  // the servers that are sending its record now
  pub missing_at: Set<Int> = Set(),  // the servers that have answered 404 for it
}

pub fn Query.new() -> Query {
  claim result.sends.is_empty() and result.last_failure is none and result.missing_at.is_empty()
  claim result.rejections.is_empty() and result.awaited.is_empty()

  Query {}
}

pub fn Query.times_sent_to(self, server: Int) -> Int { @sends.get(server)?.count else 0 }

// Permission to send one request, which goes back to `Scheduler.end` when its wait ends. That can
// only happen once, so an answer that comes later can't change an estimate.
pub unique type Ticket {
  pub readonly server: Int,
  pub readonly wait: Duration,
  pub readonly is_last: Bool,  // the query has no more attempts at this server
  pub readonly begun_at: MonotonicTime,
}

// A request's place in its server's limit, which goes back to `Scheduler.release` once the request
// can no longer leave.
pub unique type Place { pub readonly server: Int }

// After `ask_later`, do so when that time has passed or after any `end`, `release`, `dequeue` or
// `note_answer`, or once a server has stopped sending the record.
pub type Turn = send(Ticket, Place) | ask_later(Duration) | give_up

// A held request that began at the server `from`, and is waiting for a place in the limit of `to`.
// They differ only after a redirect. It goes back to `Scheduler.dequeue`.
pub unique type Queued { from: Int, to: Int }

pub data Summary { estimate: Estimate, is_cached: Bool, requests: Int, failures: Int }

pub fn Scheduler.new(rates: [Rate], policy: Policy) -> Scheduler {
  claim result.attempts == policy.attempts and result.servers.size == rates.size
  claim result.origins == policy.quorum.origins
  claim result.cache.timing == policy.timing and result.cache.capacity == policy.cache_size
  claim every server in 0..rates.size {
    not result.cache.has(server)
      and result.pace(server).rate == rates[server]
      and result.counts(server) == (0, 0)
      and result.setback(server) is none
      and result.servers[server].tickets == 0
      and result.servers[server].queued == 0
  }

  Scheduler {
    cache: Cache.new(policy.timing, policy.cache_size),
    servers: rates.map(rate => Server { pace: Pace.new(rate), health: Health.new() }),
    attempts: policy.attempts,
    origins: policy.quorum.origins,
  }
}

spec fn Scheduler.pace(self, server: Int) -> Pace { @servers[server].pace }

// A server's requests and failures.
spec fn Scheduler.counts(self, server: Int) -> (Int, Int) {
  (@servers[server].requests, @servers[server].failures)
}

spec fn Scheduler.keeps_other_servers(self, before: Scheduler, used: Int) -> Bool {
  @servers.size == before.servers.size and every other in 0..@servers.size {
    other == used or identical(@servers[other], before.servers[other])
  }
}

spec fn Scheduler.keeps_all_but_health(self, before: Scheduler, server: Int) -> Bool {
  identical(@servers[server], Server { ..before.servers[server], health: @servers[server].health })
}

spec fn Scheduler.setback(self, server: Int) -> Setback? { @servers[server].health.setback }

spec fn Scheduler.latest_answer(self, server: Int) -> Int { @servers[server].health.latest_answer }

// True if this server has answered, and no failing one has done so since.
spec fn Scheduler.is_likeliest_alive(self, server: Int) -> Bool {
  latest = @latest_answer(server)
  latest > 0 and every other in @servers {
    other.health.setback is none or other.health.latest_answer <= latest
  }
}

// True if this server is failing, and has a request in flight or isn't due another chance yet. The
// cache has no say in that.
spec fn Scheduler.is_passed_over(self, server: Int, now: MonotonicTime) -> Bool {
  setback = @setback(server) else return false
  @pace(server).in_flight > 0
    or @servers[server].tickets > 0
    or if @is_likeliest_alive(server) {
      now < setback.at + setback.short_penalty * 4
    } else {
      now
        < setback.at + setback.penalty * 4 * @servers.count(each => each.health.setback is not none)
    }
}

// True if the query can't be sent to this server any more.
spec fn Scheduler.is_used_up(self, query: Query, server: Int) -> Bool {
  query.times_sent_to(server) >= @attempts or query.missing_at.has(server)
}

// True if the query can't be sent to this server for now, even as a last resort.
spec fn Scheduler.is_ruled_out(self, query: Query, server: Int) -> Bool {
  @is_used_up(query, server) or query.sending_at.has(server)
}

spec fn Scheduler.is_free_for(self, query: Query, server: Int, now: MonotonicTime) -> Bool {
  not query.sends.has(server)
    and not query.awaited.has(server)
    and not query.sending_at.has(server)
    and not query.missing_at.has(server)
    and not @is_passed_over(server, now)
    and @servers[server].queued == 0
    and @pace(server).has_room(now)
}

pub fn Scheduler.begin(edit self, edit query: Query, now: MonotonicTime) -> Turn {
  claim (result is :give_up) == every server in 0..@servers.size { @is_used_up(old query, server) }
  claim if result is :send(ticket, _) { not @is_ruled_out(old query, ticket.server) }
  claim query.last_failure == (old query).last_failure
  claim query.missing_at == (old query).missing_at
  claim if result is not :send(_, _) { identical(self, old self) and identical(query, old query) }

  // A query is never kept from a server that could take it and isn't passed over.
  claim every server in 0..@servers.size {
    if (old self).is_free_for(old query, server, now) { result is :send(_, _) }
  }

  // It goes to a server that's passed over only if all that it has left are, and none of them has
  // answered more recently.
  claim if result is :send(ticket, _) and (old self).is_passed_over(ticket.server, now) {
    every server in 0..@servers.size {
      @is_ruled_out(old query, server)
        or ((old self).is_passed_over(server, now)
          and @latest_answer(server) <= @latest_answer(ticket.server))
    }
  }

  // Once it has had a 404, it goes to an origin if one could take it and isn't passed over.
  claim every server in 0..@servers.size {
    if not query.missing_at.is_empty()
        and @origins.has(server)
        and (old self).is_free_for(old query, server, now) {
      result is :send(ticket, _) and @origins.has(ticket.server)
    }
  }

  // It goes to the server that `choose` picks from all of the candidates.
  claim before choice.choose(offered) { Scheduler.candidates returned offered }
  claim if result is :send(ticket, _) {
    last choice.choose returned chosen and chosen?.server == ticket.server
  }

  // The request gets its server's wait, and counts as a use of that server.
  claim if result is :send(ticket, _) {
    @cache.timing.floor <= ticket.wait <= @cache.timing.ceiling
      and ticket.wait == (old @cache).estimate(ticket.server).wait
      and @cache.estimate(ticket.server) == (old @cache).estimate(ticket.server)
      and @cache.is_after_use(old @cache, ticket.server)
  }

  // While it has a ticket, it goes only to another server, and to none that's passed over.
  claim if result is :send(ticket, _) {
    not (old query).awaited.has(ticket.server)
      and ((old query).awaited.is_empty() or not (old self).is_passed_over(ticket.server, now))
      and every server: Int {
        query.awaited.has(server) == (server == ticket.server or (old query).awaited.has(server))
      }
  }

  claim if result is :send(ticket, _) {
    every server: Int {
      query.times_sent_to(server)
        == (old query).times_sent_to(server) + if server == ticket.server { 1 } else { 0 }
    }
  }

  claim if result is :send(ticket, _) {
    ticket.is_last == (query.times_sent_to(ticket.server) == @attempts)
  }

  // The request is timed from now, and counted once.
  claim if result is :send(ticket, _) {
    (requests, failures) = (old self).counts(ticket.server)
    ticket.begun_at == now
      and @servers[ticket.server].requests == requests + 1
      and @servers[ticket.server].failures == failures
      and @servers[ticket.server].tickets == (old @servers)[ticket.server].tickets + 1
  }

  // The request takes one more place, and that's within its server's limit.
  claim if result is :send(ticket, place) {
    0 <= ticket.server < @servers.size
      and place.server == ticket.server
      and @pace(ticket.server).has_begun_one((old self).pace(ticket.server))
      and @pace(ticket.server).places_held(now)
        == (old self).pace(ticket.server).places_held(now) + 1
      and @pace(ticket.server).places_held(now) <= (old self).pace(ticket.server).rate
      and @keeps_other_servers(old self, ticket.server)
  }

  if not @has_any_attempt(query) { return :give_up }
  candidates = @candidates(query, now)
  chosen = choice.choose(candidates) else return :ask_later(@time_until_change(query, now))

  server = chosen.server
  wait = @cache.estimate(server).wait
  is_last = chosen.times_asked + 1 == @attempts
  query.sends[server] = Sends { count: chosen.times_asked + 1, deadline: now + wait }
  query.awaited.add(server)
  @cache.mark_used(server)
  @servers[server].pace.begin(now)
  @servers[server].requests += 1
  @servers[server].tickets += 1
  ticket = Ticket { server, wait, is_last, begun_at: now }
  :send(ticket, Place { server })
}

// `held` is how long the request was held in all.
pub fn Scheduler.end(
  edit self,
  edit query: Query,
  take ticket: Ticket,
  ending: Ending,
  now: MonotonicTime,
  held: Duration = 0s,
) {
  spec used = (old ticket).server
  spec before = (old @cache).estimate(used)
  claim @cache.is_after_use(old @cache, used)
  claim @keeps_other_servers(old self, used)

  // The query keeps its latest failure, and nothing else changes that.
  claim query.last_failure
    == if ending is :failed(failure) {
      some(FailedWait { server: used, failure })
    } else {
      (old query).last_failure
    }

  claim identical(query, Query {
    ..old query,
    awaited: query.awaited,
    last_failure: query.last_failure,
    rejections: query.rejections,
  })

  claim every server: Int {
    query.awaited.has(server) == (server != used and (old query).awaited.has(server))
  }

  // It notes a rejection for `blame`.
  claim every server: Int {
    query.rejections.get(server)
      == if server == used and ending is :failed(:rejection(_)) {
        some(@latest_answer(used))
      } else {
        (old query).rejections.get(server)
      }
  }

  // Karn's rule, and the doubling of the wait. A sample is the time since the request began, less
  // any for which it was held.
  claim if ending is :answered and (old query).last_failure is none {
    after = @cache.estimate(used)
    after.has_learned(before, now - (old ticket).begun_at - held)
      and after.wait == estimate.computed_wait(after.smoothed, after.variance, @cache.timing)
  } else {
    after = @cache.estimate(used)
    after.smoothed == before.smoothed
      and after.is_measured == before.is_measured
      and after.variance == before.variance
      and after.wait
        == if ending is :failed(:timeout) {
          min(before.wait * 2, @cache.timing.ceiling)
        } else {
          before.wait
        }
  }

  // Trouble never makes the tool less patient with a server.
  claim if ending is not :answered or (old query).last_failure is not none {
    @cache.estimate(used).wait >= before.wait
  }

  // A timeout, an error or a rejection is one failure, and nothing else is.
  claim every server in 0..@servers.size {
    (requests, failures) = (old self).counts(server)
    has_failed = server == used and ending is :failed(_)
    @servers[server].requests == requests
      and @servers[server].failures == failures + if has_failed { 1 } else { 0 }
  }

  // A server is failing from a timeout or an error until it answers. A rejection alone shows
  // nothing.
  claim match ending {
    :failed(:rejection(_)) => @setback(used) == (old self).setback(used)
    :answered => @setback(used) is none
    :overtaken =>
      identical(@servers[used], Server { ..(old @servers)[used], tickets: @servers[used].tickets })
    :failed(:timeout | :error(_)) => @setback(used) is some(setback) and setback.at == now
  }

  // Its penalty is its wait, unless being dropped from the cache has changed that wait since it
  // last failed. Even then it's no less than the wait, and a timeout doubles it, up to the
  // ceiling.
  claim if ending is :failed(:timeout | :error(_)) and @setback(used) is some(setback) {
    wait = @cache.estimate(used).wait
    setback.penalty >= wait and match (old self).setback(used) {
      none => setback.penalty == wait
      some(earlier) => (earlier.penalty != before.wait or setback.penalty == wait)
        and setback.penalty <= max(earlier.penalty, @cache.timing.ceiling)
        and setback.penalty
          >= if ending is :failed(:timeout) {
            min(earlier.penalty * 2, @cache.timing.ceiling)
          } else {
            earlier.penalty
          }
    }
  }

  // Its short penalty is no more than this one request's failure would have made it.
  claim if ending is :failed(:timeout | :error(_)) and @setback(used) is some(setback) {
    wait = (old ticket).wait
    alone = if ending is :failed(:timeout) { min(wait * 2, @cache.timing.ceiling) } else { wait }
    setback.short_penalty == min(alone, setback.penalty)
  }

  // However it ended, that's one wait fewer, and no place is given up.
  claim @servers[used].tickets == (old @servers)[used].tickets - 1
  claim every server in 0..@servers.size { identical(@pace(server), (old self).pace(server)) }

  round_trip = now - ticket.begun_at - held
  match observation_of(ending, round_trip, was_resent: query.last_failure is not none) {
    some(observation) => @cache.record(ticket.server, observation)
    none => @cache.mark_used(ticket.server)
  }

  edit server = @servers[ticket.server]
  server.end_wait(ticket, ending, @cache, now)
  query.end_wait(ticket.server, ending, server.health)
}

// Karn's rule: the answer to a name that was resent isn't a sample.
fn observation_of(ending: Ending, round_trip: Duration, was_resent: Bool) -> Observation? {
  match ending {
    :answered => if was_resent { none } else { :sample(round_trip) }
    :failed(:timeout) => :timeout
    :failed(:error(_) | :rejection(_)) | :overtaken => none
  }
}

// `cache` already has the wait that this ending leaves the server with.
fn Server.end_wait(edit self, ticket: Ticket, ending: Ending, cache: Cache, now: MonotonicTime) {
  @tickets -= 1
  if ending is :failed(_) { @failures += 1 }
  match ending {
    :answered => @health.recover()
    :failed(:timeout | :error(_)) => {
      wait = cache.estimate(ticket.server).wait
      @health.set_back(now, ticket.wait, wait, cache.timing.ceiling, ending is :failed(:timeout))
    }
    :failed(:rejection(_)) | :overtaken => {}
  }
}

fn Query.end_wait(edit self, server: Int, ending: Ending, health: Health) {
  _ = @awaited.swap_remove(server)
  :failed(failure) = ending else return
  @last_failure = FailedWait { server, failure }
  if failure is :rejection(_) { @rejections[server] = health.latest_answer }
}

// True if this server rejected the query, and has answered nothing since.
spec fn Scheduler.is_suspect(self, query: Query, server: Int) -> Bool {
  query.rejections.get(server) == some(@latest_answer(server))
}

// Call this once a name is settled, which shows that its rejections weren't the name's fault.
pub fn Scheduler.blame(edit self, query: Query, now: MonotonicTime) {
  claim identical(@cache, old @cache)

  // A suspect is failing as after an error, and nothing else changes.
  claim every at, before in old @servers {
    wait = @cache.estimate(at).wait
    @keeps_all_but_health(old self, at)
      and @latest_answer(at) == before.health.latest_answer
      and @setback(at)
        == if (old self).is_suspect(query, at) {
          some(Setback {
            at: now,
            penalty: max(before.health.setback?.penalty else 0s, wait),
            short_penalty: wait,
          })
        } else {
          before.health.setback
        }
  }

  for at, edit server in @servers {
    if query.rejections.get(at) != some(server.health.latest_answer) { continue }
    wait = @cache.estimate(at).wait
    server.health.set_back(now, wait, wait, @cache.timing.ceiling, is_timeout: false)
  }
}

// The place is free for another request a second from now.
pub fn Scheduler.release(edit self, take place: Place, now: MonotonicTime) {
  spec used = (old place).server
  claim identical(@cache, old @cache) and @keeps_other_servers(old self, used)
  claim @pace(used).has_ended_one((old self).pace(used), now)
  claim @counts(used) == (old self).counts(used)

  @servers[place.server].pace.end(now)
}

// True if this is `before`, except that `change` more requests are queued at each end of this one.
spec fn Scheduler.has_queued(self, before: Scheduler, request: Queued, change: Int) -> Bool {
  identical(@cache, before.cache)
    and @servers.size == before.servers.size
    and every at, server in @servers {
      ends = (if at == request.from { 1 } else { 0 }) + if at == request.to { 1 } else { 0 }
      server.queued == before.servers[at].queued + change * ends
        and identical(server, Server { ..before.servers[at], queued: server.queued })
    }
}

pub fn Scheduler.enqueue(edit self, from: Int, to: Int) -> Queued {
  claim result.from == from and result.to == to and @has_queued(old self, result, 1)

  @servers[from].queued += 1
  @servers[to].queued += 1
  Queued { from, to }
}

pub fn Scheduler.dequeue(edit self, take queued: Queued) {
  claim @has_queued(old self, old queued, -1)

  @servers[queued.from].queued -= 1
  @servers[queued.to].queued -= 1
}

// Returns a place in this server's limit for a held request, if there's room.
pub fn Scheduler.place_to_resume(edit self, server: Int, now: MonotonicTime) -> Place? {
  claim (result is not none) == (old self).pace(server).has_room(now)
  claim if result is some(place) {
    place.server == server
      and @pace(server).has_begun_one((old self).pace(server))
      and @pace(server).places_held(now) <= (old self).pace(server).rate
  } else {
    identical(self, old self)
  }

  // It isn't an attempt, so nothing else changes.
  claim identical(@cache, old @cache) and @keeps_other_servers(old self, server)
  claim identical(@servers[server], Server { ..(old @servers)[server], pace: @pace(server) })

  if not @servers[server].pace.has_room(now) { return none }
  @servers[server].pace.begin(now)
  Place { server }
}

// Returns how long it is until time alone may make room in this server's limit.
pub fn Scheduler.time_until_room(self, server: Int, now: MonotonicTime) -> Duration {
  @servers[server].pace.time_until_release(now) else forever
}

// An answer shows that its server is alive, even if it came too late to be a sample or to end that
// server's failing.
pub fn Scheduler.note_answer(edit self, server: Int) {
  claim identical(@cache, old @cache) and @keeps_other_servers(old self, server)
  claim @keeps_all_but_health(old self, server) and @latest_answer(server) == @answers
  claim every other in 0..@servers.size {
    other == server or @latest_answer(other) < @latest_answer(server)
  }

  @answers += 1
  @servers[server].health.note_answer(@answers)
}

pub fn Scheduler.summaries(self) -> List<Summary> {
  claim result.size == @servers.size
  claim every server, summary in result {
    summary.estimate == @cache.estimate(server)
      and summary.is_cached == @cache.has(server)
      and (summary.requests, summary.failures) == @counts(server)
  }

  List.filled_by(@servers.size, server => Summary {
    estimate: @cache.estimate(server),
    is_cached: @cache.has(server),
    requests: @servers[server].requests,
    failures: @servers[server].failures,
  })
}

fn Scheduler.has_attempt(self, query: Query, server: Int) -> Bool {
  query.times_sent_to(server) < @attempts and not query.missing_at.has(server)
}

fn Scheduler.has_any_attempt(self, query: Query) -> Bool {
  claim result == any server in 0..@servers.size { not @is_used_up(query, server) }

  for server in 0..@servers.size {
    if @has_attempt(query, server) { return true }
  }

  false
}

fn Scheduler.candidates(self, query: Query, now: MonotonicTime) -> List<Candidate> {
  claim result.is_empty() == every server in 0..@servers.size { @is_ruled_out(query, server) }
  claim every candidate in result {
    0 <= candidate.server < @servers.size
      and not @is_ruled_out(query, candidate.server)
      and candidate.times_asked == query.times_sent_to(candidate.server)
      and candidate.latest_answer == @latest_answer(candidate.server)
      and (candidate.standing is not :working(smoothed) | :origin(smoothed)
        or smoothed == @cache.estimate(candidate.server).smoothed)
      and (candidate.standing is :passed_over(_)) == @is_passed_over(candidate.server, now)
      and (candidate.standing is :origin(_))
        == (not query.missing_at.is_empty()
          and @origins.has(candidate.server)
          and not @is_passed_over(candidate.server, now))
      and if candidate.is_ready {
        @pace(candidate.server).has_room(now)
          and not query.awaited.has(candidate.server)
          and (query.awaited.is_empty() or candidate.standing is not :passed_over(_))
      }
  }

  claim every server in 0..@servers.size {
    @is_ruled_out(query, server) or any candidate in result { candidate.server == server }
  }

  claim every server in 0..@servers.size {
    if @is_free_for(query, server, now) {
      any candidate in result { candidate.server == server and candidate.is_ready }
    }
  }

  census = @census()
  var candidates = List<Candidate>()
  for server, state in @servers {
    if not @has_attempt(query, server) or query.sending_at.has(server) { continue }

    // A server that fails at once isn't asked again any sooner than a silent one would be.
    is_too_soon = query.sends.get(server) is some(sends) and now < sends.deadline

    // A held request is a better prospect than another try at its server, or at a failing one.
    standing = @standing(server, query, census, now)
    is_no_better =
      query.awaited.has(server) or (standing is :passed_over(_) and not query.awaited.is_empty())
    candidates.push(Candidate {
      server,
      standing,
      times_asked: query.times_sent_to(server),
      in_flight: state.in_flight(),
      latest_answer: state.health.latest_answer,
      is_ready: not is_too_soon and not is_no_better and state.has_room(now),
    })
  }

  candidates
}

// Only an idle server is put first to be measured, or given another chance after a failure, so
// either costs just one request.
fn Scheduler.standing(
  self,
  server: Int,
  query: Query,
  census: Census,
  now: MonotonicTime,
) -> Standing {
  estimate = @cache.estimate(server)
  is_idle = @servers[server].in_flight() == 0
  health = @servers[server].health
  is_resting = health.end_of_rest(census) is some(end) and now < end
  if health.setback is some(setback) and (is_resting or not is_idle) {
    return :passed_over(setback.penalty)
  }

  if not query.missing_at.is_empty() and @origins.has(server) { return :origin(estimate.smoothed) }
  if not health.is_failing() and not estimate.is_measured and is_idle and query.sends.is_empty() {
    // Dropping one server just to measure another would go on forever.
    if @cache.has(server) or not @cache.is_full() { return :unmeasured }
  }

  :working(estimate.smoothed)
}

fn Scheduler.census(self) -> Census {
  claim result.count == @servers.count(server => server.health.setback is not none)
  claim every server in @servers {
    server.health.setback is none or server.health.latest_answer <= result.latest_answer
  }

  claim result.latest_answer == 0 or any server in @servers {
    server.health.setback is not none and server.health.latest_answer == result.latest_answer
  }

  var census = Census {}
  for server in @servers { census.add(server.health) }
  census
}

// Returns how long it is until time alone may change the choice for this query.
fn Scheduler.time_until_change(self, query: Query, now: MonotonicTime) -> Duration {
  census = @census()
  var delays = List<Duration>()
  for state in @servers {
    if state.pace.time_until_release(now) is some(delay) { delays.push(delay) }
    if state.health.end_of_rest(census) is some(end) { delays.push(end - now) }
  }

  for _, sends in query.sends { delays.push(sends.deadline - now) }
  delays.filter(delay => delay > 0s).min() else forever
}
