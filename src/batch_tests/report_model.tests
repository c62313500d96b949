// A model of each server's line in the report. It's written from NOTES.md, and not from the code.
import fake_net
import ../quorum { Quorum }
import ../scheduler { Policy }
import ./answer_model { answers_heard, has_tie, is_settled }
import ./fake_servers { Arrival, Fake }
import ./generated { BatchSize, Drawn, DrawnQuorum, Few }
import ./runs { ceiling_ms, floor_ms, policy, run_batch }

with fake_net

const floor_us = floor_ms * 1000
const ceiling_us = ceiling_ms * 1000

// What NOTES.md says is known of a server, in microseconds, for the settings in `timing`.
data Known {
  server: Int,
  estimate: Int = 300_000,
  variance: Int = 150_000,
  wait: Int = 900_000,
  is_measured: Bool = false,
}

fn Known.learn(edit self, sample: Int) {
  if @is_measured {
    @variance += ((sample - @estimate).abs() - @variance) / 4
    @estimate += (sample - @estimate) / 8
  } else {
    @estimate = sample
    @variance = sample / 2
  }

  @is_measured = true
  @wait = (@estimate + max(4 * @variance, @estimate / 2)).clamp(floor_us, ceiling_us)
}

// What can end a wait, and when it would.
type Cause = answer | timeout | error | rejection | overtaken
data End { at_ms: Int, cause: Cause }

// `cache` is in order of use, and `failed` has the server of each failure.
data Model {
  cache_size: Int,
  cache: List<Known> = [],
  failed: List<Int> = [],
  failed_names: Set<Text> = Set(),
}

fn Model.known(self, server: Int) -> Known {
  @cache.first_where(kept => kept.server == server) else Known { server }
}

fn Model.end_wait(edit self, request: Arrival, end: End) {
  var known = @known(request.server)
  if end.cause is :answer and not @failed_names.has(request.name) {
    known.learn((end.at_ms - request.at_ms) * 1000)
  }

  if end.cause is :timeout { known.wait = min(known.wait * 2, ceiling_us) }
  if end.cause is :timeout | :error | :rejection {
    @failed.push(request.server)
    @failed_names.add(request.name)
  }

  @cache.retain(kept => kept.server != request.server)
  if @cache.size == @cache_size { _ = @cache.remove(0) }
  @cache.push(known)
}

// What ends this request's wait, if its server is in time.
fn own_cause(request: Arrival) -> Cause {
  if request.delay_ms() is not none { return :answer }
  is_reached = request.legs.size <= request.allowed
  if is_reached and request.reaction is :forbidden(_) | :gone(_) { :rejection } else { :error }
}

// All that could end this request's wait before it runs out. `earlier` has its name's requests.
fn early_ends(request: Arrival, earlier: [Arrival], quorum: Quorum, listed: Int) -> List<End> {
  var ends = List<End>()
  if request.length_ms() is some(delay) {
    ends.push(End { at_ms: request.at_ms + delay, cause: own_cause(request) })
  }

  // It's closed when the name is settled, or when its own server answers 404 to an earlier request.
  heard = answers_heard(earlier, quorum, listed)
  for order, other in heard {
    if other.server == request.server or is_settled(heard[..order + 1], quorum, listed) {
      ends.push(End { at_ms: other.answered_at_ms() else panic("it was heard"), cause: :overtaken })
    }
  }

  ends
}

// Works out the report from what the servers saw of a batch that went one name at a time. Returns
// none if that depends on a tie.
fn replay(arrivals: [Arrival], cache_size: Int, quorum: Quorum, listed: Int) -> Model? {
  var model = Model { cache_size }, ties = Ties { quorum, listed }, last_end_ms = 0
  for at, request in arrivals {
    expect request.at_ms >= last_end_ms
    earlier = arrivals[..at].filter(other => other.name == request.name)
    deadline_ms = request.at_ms + model.known(request.server).wait.ceil_div(1000)
    ends =
      [End { at_ms: deadline_ms, cause: :timeout }] + early_ends(request, earlier, quorum, listed)
    end = ends.min_by(each => each.at_ms) else panic("a wait always ends")
    model.end_wait(request, end)
    last_end_ms = end.at_ms

    ties.compare_ends(request, earlier, end, ends)
    ties.note_wait(request, deadline_ms, end, model)
    if arrivals.get(at + 1)?.name != some(request.name) {
      ties.note_name(earlier + [request], model)
    }

    if ties.has_any() { return none }
  }

  model
}

// Looks for two things in the same millisecond, whose order the servers can't show. It has no say
// in what the model expects. A resend that begins just as its name is answered is one such tie,
// since it's a request that no server sees. So this keeps every time at which a resend could begin.
data Ties {
  quorum: Quorum,
  listed: Int,
  has_tied_ends: Bool = false,
  resend_times: Set<Int> = Set(),
  late_answer_times: Set<Int> = Set(),
  penalties: Map<Int, Int> = Map(),
  rejecters: Set<Int> = Set(),  // the servers that have rejected the current name
}

fn Ties.has_any(self) -> Bool { @has_tied_ends or @late_answer_times.has_any(@resend_times) }

fn Ties.compare_ends(edit self, request: Arrival, earlier: [Arrival], first: End, ends: [End]) {
  if ends.any(other => other.at_ms == first.at_ms and other.cause != first.cause)
      or earlier.any(other => other.delay_ms() == ceiling_ms)
      or (@quorum.size > 1 and has_tie(earlier + [request])) {
    @has_tied_ends = true
  }
}

fn Ties.note_wait(edit self, request: Arrival, deadline_ms: Int, end: End, model: Model) {
  wait = model.known(request.server).wait
  before = @penalties.get(request.server) else 0
  penalty = match end.cause {
    :answer => 0
    :timeout => max(min(before * 2, ceiling_us), wait)
    :error => max(before, wait)
    :rejection | :overtaken => before
  }

  if end.cause is :rejection { @rejecters.add(request.server) }

  // A name that's kept waiting can be sent when a wait, a place in the limit or a rest runs out.
  @resend_times.extend([deadline_ms, end.at_ms + 1000])
  if request.legs.first() is some(leg) { @resend_times.add(request.at_ms + leg.after_ms + 1000) }
  if @quorum.size > 1 and end.cause is :error | :rejection { @resend_times.add(end.at_ms) }
  @note_rest(request.server, end.at_ms, penalty, wait)

  if end.cause is not :timeout { return }
  if request.answered_at_ms() is some(time) { @late_answer_times.add(time) }

  // A record that begins just as it's resent puts that off, and one that's cut off allows another.
  if request.reaction is :in_halves(halves) {
    @late_answer_times.add(request.at_ms + request.legs.sum(leg => leg.after_ms) + halves.head_ms)
    @resend_times.add(request.at_ms + ceiling_ms)
  }
}

// Takes all of a name's requests. Settling it puts the blame on the servers that rejected it.
fn Ties.note_name(edit self, requests: [Arrival], model: Model) {
  rejecters = replace(edit @rejecters, Set())
  answers = answers_heard(requests, @quorum, @listed)
  if not is_settled(answers, @quorum, @listed) { return }
  settled_ms = answers.last()?.answered_at_ms() else panic("an answer settled it")
  for server in rejecters {
    if answers.any(answer => answer.server == server) { continue }
    wait = model.known(server).wait
    @note_rest(server, settled_ms, max(@penalties.get(server) else 0, wait), wait)
  }
}

// The rest may be the short one, or the long one with up to three servers failing.
fn Ties.note_rest(edit self, server: Int, from_ms: Int, penalty: Int, wait: Int) {
  @penalties[server] = penalty
  for length in [wait, penalty, penalty * 2, penalty * 3] {
    @resend_times.add(from_ms + (4 * length).ceil_div(1000))
  }
}

test "the report has just the estimates, waits and counts that follow from what the servers saw" (
  drawn: [Drawn; 3],
  server_count: Few,
  count: BatchSize,
  cache_size: Few,
  attempts: Few,
  drawn_quorum: DrawnQuorum,
) {
  quorum = each(Quorum {}, Quorum { size: server_count }, drawn_quorum.among(server_count))
  fakes = drawn[..server_count].map(server => Fake { ..server.fake(), dials: [] })
  run = run_batch(fakes, count, rules: Policy { ..policy, cache_size, attempts, quorum })
  model = replay(run.arrivals, cache_size, quorum, server_count) else return
  for server, summary in run.results.servers {
    known = model.known(server)
    failures = model.failed.count(failed => failed == server)
    expect run.numbers(server)
      == (1us * known.estimate, 1us * known.variance, 1us * known.wait, failures)
    expect summary.requests == run.route().count(asked => asked == server)
    expect summary.is_cached == model.cache.any(kept => kept.server == server)
  }
}
