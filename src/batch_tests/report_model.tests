// A model of each server's line in the report. It's written from NOTES.md, and not from the code.
import fake_net
import ../quorum { Quorum }
import ../scheduler { Ending, Policy }
import ./answer_model { answers_heard, has_tie, is_settled }
import ./fake_servers { Arrival, Fake }
import ./generated { BatchSize, Drawn, DrawnQuorum, Few }
import ./runs { policy, run_batch }

with fake_net

// What NOTES.md says is known of a server, in microseconds, for the settings in `timing`.
data Known {
  server: Int,
  estimate: Int = 300_000,
  variance: Int = 150_000,
  wait: Int = 900_000,
  is_measured: Bool = false,
}

fn Known.learn(edit self, sample: Int) {
  if @is_measured {
    @variance += ((sample - @estimate).abs() - @variance) / 4
    @estimate += (sample - @estimate) / 8
  } else {
    @estimate = sample
    @variance = sample / 2
  }

  @is_measured = true
  @wait = (@estimate + max(4 * @variance, @estimate / 2)).clamp(200_000, 5_000_000)
}

// `cache` is in order of use, and `failed` has the server of each failure.
data Model { cache: List<Known> = [], failed: List<Int> = [] }

// The times at which a rest may end, for a failure that left this penalty and this wait.
fn ends_of_rest(failed_at_ms: Int, penalty: Int, wait: Int) -> List<Int> {
  [wait, penalty, penalty * 2, penalty * 3].map(each => failed_at_ms + (4 * each).ceil_div(1000))
}

// Works out the report from what the servers saw of a batch that went one name at a time. Returns
// none if that depends on the order of two things that came in the same millisecond.
fn replay(arrivals: [Arrival], cache_size: Int, quorum: Quorum, listed: Int) -> Model? {
  var model = Model {}, last_end = 0, resend_times = Set<Int>(), late_answers = Set<Int>()
  var penalties = Map<Int, Int>(), troubled_names = Set<Text>(), rejecters = Set<Int>()
  for at, request in arrivals {
    expect request.at_ms >= last_end
    var known = Known { server: request.server }
    if model.cache.find_where(kept => kept.server == request.server) is some(found) {
      known = model.cache.remove(found)
    } else if model.cache.size == cache_size {
      _ = model.cache.remove(0)
    }

    earlier = arrivals[..at].filter(other => other.name == request.name)
    deadline = request.at_ms + known.wait.ceil_div(1000)
    var ends: List<(Int, Ending)> = [(deadline, :timeout)]
    if request.length_ms() is some(delay) { ends.push((request.at_ms + delay, request.ending())) }

    if earlier.any(other => other.delay_ms() == 5000) { return none }
    if quorum.size > 1 and has_tie(earlier + [request]) { return none }

    // It's closed when the name ends, or when its own server answers 404 to an earlier request.
    heard = answers_heard(earlier, quorum, listed)
    for order, other in heard {
      if other.server == request.server or is_settled(heard[..order + 1], quorum, listed) {
        ends.push((other.answered_at_ms() else panic("it was heard"), :withdrawn))
      }
    }

    (end, ending) = ends.min_by(each => each.0) else panic("a wait always ends")
    if ends.any(other => other.0 == end and other.1 != ending) { return none }
    if ending is :reply and not troubled_names.has(request.name) {
      known.learn((end - request.at_ms) * 1000)
    }

    if ending is :timeout { known.wait = min(known.wait * 2, 5_000_000) }
    if ending is :timeout | :error | :rejection {
      model.failed.push(request.server)
      troubled_names.add(request.name)
    }

    model.cache.push(known)
    last_end = end

    edit penalty = penalties.get_or_insert(request.server, 0)
    match ending {
      :reply => penalty = 0
      :timeout => penalty = max(min(penalty * 2, 5_000_000), known.wait)
      :error => penalty = max(penalty, known.wait)
      :rejection => rejecters.add(request.server)
      :withdrawn => {}
    }

    // A name that's held back can be sent when a wait, a place in the limit or a rest runs out.
    resend_times.extend([deadline, end + 1000])
    if request.legs.first() is some(leg) { resend_times.add(request.at_ms + leg.after_ms + 1000) }
    if quorum.size > 1 and ending is :error | :rejection { resend_times.add(end) }
    resend_times.extend(ends_of_rest(end, penalty, known.wait))
    if ending is :timeout and request.answered_at_ms() is some(time) { late_answers.add(time) }

    // A record that begins just as it's resent puts that off, and one that's cut off allows
    // another.
    if ending is :timeout and request.reaction is :in_halves(halves) {
      late_answers.add(request.at_ms + request.legs.sum(leg => leg.after_ms) + halves.head_ms)
      resend_times.add(request.at_ms + 5000)
    }

    // After the name's last request, its answer puts the blame on those that rejected it.
    if arrivals.get(at + 1)?.name != some(request.name) {
      answers = answers_heard(earlier + [request], quorum, listed)
      if is_settled(answers, quorum, listed) and answers.last()?.answered_at_ms() is some(time) {
        for server in rejecters {
          if answers.any(answer => answer.server == server) { continue }
          wait = (model.cache.first_where(kept => kept.server == server) else Known { server }).wait
          penalties[server] = max(penalties.get(server) else 0, wait)
          resend_times.extend(ends_of_rest(time, penalties.get(server) else 0, wait))
        }
      }

      rejecters = Set()
    }

    // A resend that begins just as its name is answered is a request, but no server sees it.
    if late_answers.has_any(resend_times) { return none }
  }

  model
}

test "the report has just the estimates, waits and counts that follow from what the servers saw" (
  drawn: [Drawn; 3],
  server_count: Few,
  count: BatchSize,
  cache_size: Few,
  attempts: Few,
  drawn_quorum: DrawnQuorum,
) {
  quorum = each(Quorum {}, Quorum { size: server_count }, drawn_quorum.among(server_count))
  fakes = drawn[..server_count].map(server => Fake { ..server.fake(), dials: [] })
  run = run_batch(fakes, count, rules: Policy { ..policy, cache_size, attempts, quorum })
  model = replay(run.arrivals, cache_size, quorum, server_count) else return
  for server, summary in run.results.servers {
    kept = model.cache.first_where(known => known.server == server)
    known = kept else Known { server }
    failures = model.failed.count(failed => failed == server)
    expect run.numbers(server)
      == (1us * known.estimate, 1us * known.variance, 1us * known.wait, failures)
    expect summary.requests == run.route().count(asked => asked == server)
    expect summary.is_cached == (kept is not none)
  }
}
