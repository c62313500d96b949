// Looks up a batch of names, several at a time. This is where the scheduler meets the clock and
// the network.
part holds

import queue
import tasks
import web
import ./flights { Ended, Flights, Job }
import ./identity { Source }
import ./outcome { Outcome, Verdict }
import ./pace { Rate }
import ./registry { Gate, Redirect }
import ./room { Room }
import ./scheduler { Place, Policy, Query, Scheduler, Summary, Ticket }

pub data Mirror { url: Text, identity: Text, site: web.Site, rate: Rate }

// How many names are looked up at once. Each needs a socket or more.
pub type Parallel = Int where 1 <= it <= 512

// `server` is the URL of the server that gave the answer, or else the latest 404, or else of the
// last one that was asked. `missing_at` has those that answered 404, in the order that they did.
pub data Lookup { name: Text, server: Text, verdict: Verdict, missing_at: List<Int> = [] }

pub fn Lookup.is_found(self) -> Bool { @verdict is :answer(:record(_, _, _)) }

// Both lists are in the operator's order.
pub data Results { lookups: List<Lookup>, servers: List<Summary> }

// How many of the names that were found this server had answered 404 for.
pub fn Results.lacked(self, server: Int) -> Int {
  @lookups.count(lookup => lookup.is_found() and lookup.missing_at.has(server))
}

shared port Schedule = Scheduler {
  begin,
  end,
  blame,
  release,
  enqueue,
  dequeue,
  place_to_resume,
  time_until_room,
  note_answer,
  summaries,
}

shared port Requests = Flights {
  changed,
  add,
  is_settled,
  take_final_answer,
  servers_lacking,
  servers_sending,
  is_open,
  is_duplicate,
  may_leave,
  mark_sent,
  mark_receiving,
  hold,
  resume,
  source,
  is_held,
  is_asking,
  has_wait,
  next_wait,
  end_wait,
  close,
}

shared port Sockets = Room {
  is_left,
  occupy,
  vacate,
  allow_for_tls,
  lend,
  can_take_back,
  take_back,
}

const schedule_changed = tasks.Notify.new()
const socket_freed = tasks.Notify.new()

pub fn run(
  mirrors: [Mirror],
  names: [Text],
  policy: Policy,
  parallel: Parallel,
  take sockets: Room,
) -> Results {
  require not mirrors.is_empty()

  // There's no way around the claims of `send`, `end_wait` and `ask`.
  claim never uses Requests.add except [send]
  claim never uses Requests.end_wait except [end_wait]
  claim never uses Schedule.end except [end_wait]
  claim never uses registry.ask except [ask]

  with Schedule = Scheduler.new(mirrors.map(mirror => mirror.rate), policy),
      Sockets = take sockets {
    lookups = tasks.map(names, max_tasks: parallel, name => look_up(mirrors, name, policy))
    Results { lookups, servers: Schedule.summaries() }
  }
}

// A wait only says when to send the name again. An answer is worth having until the ceiling, so the
// lookup ends at the first record or the 404 that's enough, or else once every request has closed.
fn look_up(mirrors: [Mirror], name: Str, policy: Policy) -> Lookup {
  with Requests = Flights.new(policy.quorum, mirrors.size) {
    query = queue.Queue<Job>.new(1).feed_workers(
      max_tasks: tasks.unlimited,
      start => run_query(start),
      job => ask(mirrors, name, job, policy),
    ) catch _ {
      panic("a request's task was stopped")
    }

    conclude(mirrors, name, query)
  }
}

fn conclude(mirrors: [Mirror], name: Str, query: Query) -> Lookup {
  claim result.name == name

  // A name that's settled is reported with its final answer, and with the server that gave that.
  claim Requests.take_final_answer.calls.size == 1
  claim every Requests.take_final_answer() returned first {
    first is not some(final)
      or (result.server == mirrors[final.server].url and result.verdict == :answer(final.answer))
  }

  // Any other is never found or missing. It's unconfirmed just if it had a 404.
  claim last Requests.servers_lacking returned servers and servers == result.missing_at
  claim every Requests.take_final_answer() returned first {
    first is not none
      or if result.missing_at.last() is some(latest) {
        result.verdict is :unconfirmed and result.server == mirrors[latest].url
      } else {
        result.verdict is :unanswered(_)
      }
  }

  // Rejections count against their servers just if the name is settled.
  claim (result.verdict is :answer(_)) == Schedule.blame called

  missing_at = Requests.servers_lacking()
  (server, verdict): (Int, Verdict) = match (
    Requests.take_final_answer(),
    missing_at.last(),
    query.last_failure,
  ) {
    (some(final), _, _) => (final.server, :answer(take final.answer))
    (none, some(latest), _) => (latest, :unconfirmed)
    (none, none, some(failed)) => (failed.server, :unanswered(failed.failure))
    else => panic("a query with no answer has failed at every server before it's given up")
  }

  if verdict is :answer(_) {
    Schedule.blame(query, Clock.monotonic())
    schedule_changed.wake_all()
  }

  Lookup { name, server: mirrors[server].url, verdict, missing_at }
}

// Ends each of a name's waits when it's over, and sends the name whenever none is running and the
// scheduler says to. It goes on until no wait is left, and the name is settled or given up.
fn run_query(start: fn(take Job) -> Bool) -> Query {
  // It stops only once the name is settled, or the scheduler has given it up.
  claim Requests.is_settled returned true
    or any Schedule.begin(_, _) returned turn { turn is :give_up }

  // Every ticket is used. By then its wait has been ended, and none is ended before it's over.
  claim after Schedule.begin(_, _) returned :send(_, _) { send called }
  claim last Requests.has_wait returned false
  claim before end_wait(_, number) {
    last Requests.next_wait returned some(next) and next.number == number and next.left <= 0s
  }

  claim before Requests.next_wait(now) { last Clock.monotonic returned now } except [start]

  // The scheduler sees all of the name's sends as one query. The name is sent again only when each
  // of its waits has ended, or stands still for a held request.
  claim Query.new.calls.size == 1
  claim before Schedule.begin(_, _) {
    last Requests.next_wait returned none
      and after Schedule.begin(_, _) returned _ { Requests.next_wait called }
  }

  // The scheduler is told the time afresh at each turn. The requests' own tasks read the clock too.
  claim before Schedule.begin(_, now) {
    last Clock.monotonic returned time
      and time == now
      and after Schedule.begin(_, _) returned _ { Clock.monotonic called }
  } except [start]

  // It's told afresh which servers have answered 404, too, since a late one can come at any time.
  claim before Schedule.begin(told, _) {
    last Requests.servers_lacking returned servers
      and told.missing_at == Set.of(servers)
      and after Schedule.begin(_, _) returned _ { Requests.servers_lacking called }
  }

  // The same goes for those that are sending the record.
  claim before Schedule.begin(told, _) {
    last Requests.servers_sending returned servers
      and told.sending_at == servers
      and after Schedule.begin(_, _) returned _ { Requests.servers_sending called }
  }

  // No wait begins until there's a socket for its request, so a server is never blamed for that.
  claim before Schedule.begin(_, _) {
    last Sockets.is_left returned true
      and after Schedule.begin(_, _) returned _ { Sockets.is_left called }
  }

  changed = Requests.changed()
  var query = Query.new()
  while Requests.has_wait() or not Requests.is_settled() {
    if Requests.next_wait(Clock.monotonic()) is some(next) {
      if next.left > 0s { _ = changed.wait(next.left) } else { end_wait(edit query, next.number) }
      continue
    }

    // Any waits that are left stand still for held requests, so another server may do better.
    if not Sockets.is_left() {
      _ = tasks.cancel_on_wake(changed, () => socket_freed.wait())
      continue
    }

    query.missing_at = Set.of(Requests.servers_lacking())
    query.sending_at = Requests.servers_sending()
    match Schedule.begin(edit query, Clock.monotonic()) {
      :send(ticket, place) => send(ticket, place, start)
      :ask_later(delay) => _ = tasks.cancel_on_wake(changed, () => schedule_changed.wait(delay))
      :give_up => if Requests.has_wait() { _ = changed.wait() } else { break }
    }
  }

  query
}

// A ticket is good for one request, which has a task and a socket of its own.
fn send(take ticket: Ticket, take place: Place, start: fn(take Job) -> Bool) {
  claim Requests.add.calls.size == 1 and Sockets.occupy.calls.size == 1
  claim before Requests.add(given, room) {
    identical(given, old ticket) and identical(room, old place)
  }

  Sockets.occupy()
  if not start(Requests.add(ticket, place)) { panic("nothing cancels a batch") }
}

// Tells the scheduler how a request's wait ended.
fn end_wait(edit query: Query, number: Int) {
  claim Requests.end_wait.calls.size == 1 and Schedule.end.calls.size == 1

  // It's given that request's ticket, and a time that was read once the wait had ended.
  claim before Schedule.end(_, ticket, ending, now, held) {
    (every Requests.end_wait(ended_number) returned ended {
      ended_number == number
        and identical(ticket, ended.ticket)
        and ending == ended.ending
        and held == ended.held
    }) and after Requests.end_wait(_) returned _ { Clock.monotonic returned now }
  }

  Ended { ticket, ending, held, place } = Requests.end_wait(number)
  Schedule.end(edit query, ticket, ending, Clock.monotonic(), held)
  schedule_changed.wake_all()
  release(place)
}

fn ask(mirrors: [Mirror], name: Str, job: Job, policy: Policy) {
  // The name is asked for at most once, at the job's server, which has until the ceiling to answer.
  claim registry.ask.calls.size <= 1
  claim before registry.ask(site, asked, limit, redirects) {
    identical(site, mirrors[job.server].site)
      and asked == name
      and limit == policy.timing.ceiling
      and redirects == policy.redirects
  }

  // An open request is always asked, and it's closed with just what came of that.
  claim registry.ask called or any Requests.is_open(number) returned false { number == job.number }
  claim Requests.close.calls.size == 1 and Sockets.vacate.calls.size == 1
  claim before Requests.close(number, outcome) {
    number == job.number
      and (registry.ask called or outcome is :failed(:timeout))
      and every registry.ask(_, _, _, _) returned got { got == outcome }
  }

  // This outlasts the wait, so all that it tells the scheduler of an answer is who gave it.
  claim never uses Schedule except [
    Schedule.release,
    Schedule.note_answer,
    Schedule.enqueue,
    Schedule.dequeue,
    Schedule.place_to_resume,
    Schedule.time_until_room,
  ]
  claim before Schedule.note_answer(server) {
    server == job.server and registry.ask returned :answer(_)
  }

  claim after registry.ask(_, _, _, _) returned :answer(_) { Schedule.note_answer called }

  // It may have been dropped before this task began, and then `stop` has already been woken.
  outcome: Outcome = if Requests.is_open(job.number) {
    with Gate = RequestGate { mirrors, server: job.server, number: job.number } {
      tasks.cancel_on_wake(job.stop, () => {
        registry.ask(mirrors[job.server].site, name, policy.timing.ceiling, policy.redirects)
      })
    }
  } else {
    :failed(:timeout)
  }

  // A name that's waiting for another failing server may turn to this one.
  if outcome is :answer(_) {
    Schedule.note_answer(job.server)
    schedule_changed.wake_all()
  }

  release(Requests.close(job.number, outcome))
  Sockets.vacate()
  socket_freed.wake_all()
}

fn release(take place: Place?) {
  claim Schedule.release.calls.size == if (old place) is none { 0 } else { 1 }
  claim before Schedule.release(_, now) { Clock.monotonic returned now }

  Schedule.release(take place else return, Clock.monotonic())
  schedule_changed.wake_all()
}
