// Looks up a batch of names, several at a time. This is where the scheduler meets the clock and
// the network.
import queue
import tasks
import web
import ./flights { Flights, Job, Status }
import ./identity
import ./pace { Rate }
import ./registry { Answer, Gate, Outcome }
import ./room { Room }
import ./scheduler { Ending, Place, Policy, Query, Scheduler, Summary, Ticket }

pub data Mirror { url: Text, identity: Text, site: web.Site, rate: Rate }

// How many names are looked up at once. Each needs a socket or more.
pub type Parallel = Int where 1 <= it <= 512

// How a name ended. It's `unconfirmed` if it had some 404s, but not enough to be missing. With no
// reply at all, it has its last failure.
pub type Verdict = answer(Answer) | unconfirmed | timeout | error(Text)

// `server` is the URL of the server that gave the answer, or else the latest 404, or else of the
// last one that was asked. `missing_at` has those that answered 404, in the order that they did.
pub data Lookup { name: Text, server: Text, outcome: Verdict, missing_at: List<Int> = [] }

pub fn Lookup.is_found(self) -> Bool { @outcome is :answer(:record(_, _, _)) }

// Both lists are in the operator's order.
pub data Results { lookups: List<Lookup>, servers: List<Summary> }

// How many of the names that were found this server had answered 404 for.
pub fn Results.lacked(self, server: Int) -> Int {
  @lookups.count(lookup => lookup.is_found() and lookup.missing_at.has(server))
}

shared port Schedule = Scheduler {
  begin,
  end,
  blame,
  release,
  enqueue,
  dequeue,
  place_redirect,
  time_until_room,
  note_answer,
  summaries,
}

shared port Requests = Flights {
  add,
  has_reply,
  take_reply,
  servers_lacking,
  status,
  may_leave,
  mark_sent,
  hold,
  resume,
  is_held,
  time_held,
  end_wait,
  close,
}

shared port Sockets = Room {
  is_left,
  occupy,
  vacate,
  allow_for_tls,
  lend,
  can_take_back,
  take_back,
}

const schedule_changed = tasks.Notify.new()
const socket_freed = tasks.Notify.new()

pub fn run(
  mirrors: [Mirror],
  names: [Text],
  policy: Policy,
  parallel: Parallel,
  take sockets: Room,
) -> Results {
  require not mirrors.is_empty()

  // There's no way around the claims of `send` and `ask`.
  claim never uses Requests.add except [send]
  claim never uses Schedule.end except [send]
  claim never uses registry.ask except [ask]

  with Schedule = Scheduler.new(mirrors.map(mirror => mirror.rate), policy),
      Sockets = take sockets {
    lookups = tasks.map(names, max_tasks: parallel, name => look_up(mirrors, name, policy))
    Results { lookups, servers: Schedule.summaries() }
  }
}

// A wait only says when to send the name again. A reply is worth having until the ceiling, so the
// lookup ends at the first record or the 404 that's enough, or else once every request has closed.
fn look_up(mirrors: [Mirror], name: Str, policy: Policy) -> Lookup {
  closed = tasks.Notify.new()
  with Requests = Flights.new(policy.quorum, mirrors.size) {
    (query, last_failure) = queue.Queue<Job>.new(1).feed_workers(
      max_tasks: tasks.unlimited,
      start => send_in_turn(start, closed),
      job => {
        ask(mirrors, name, job, policy)
        closed.wake_all()
      },
    ) catch _ {
      panic("a request's task was stopped")
    }

    conclude(mirrors, name, query, last_failure)
  }
}

fn conclude(
  mirrors: [Mirror],
  name: Str,
  query: Query,
  take last_failure: (Int, Outcome)?,
) -> Lookup {
  claim result.name == name

  // A name that has an answer is reported with it, and with the server that gave it.
  claim Requests.take_reply.calls.size == 1
  claim every Requests.take_reply() returned first {
    first is not some(reply)
      or (result.server == mirrors[reply.server].url and result.outcome == :answer(reply.answer))
  }

  // Any other is never found or missing. It's unconfirmed just if it had a 404.
  claim last Requests.servers_lacking returned servers and servers == result.missing_at
  claim every Requests.take_reply() returned first {
    first is not none
      or if result.missing_at.last() is some(latest) {
        result.outcome is :unconfirmed and result.server == mirrors[latest].url
      } else {
        result.outcome is :timeout | :error(_)
      }
  }

  // Rejections count against their servers just if the name has an answer.
  claim (result.outcome is :answer(_)) == Schedule.blame called

  missing_at = Requests.servers_lacking()
  (server, outcome): (Int, Verdict) = match (
    Requests.take_reply(),
    missing_at.last(),
    last_failure,
  ) {
    (some(reply), _, _) => (reply.server, :answer(take reply.answer))
    (none, some(latest), _) => (latest, :unconfirmed)
    (none, none, some((asked, :timeout))) => (asked, :timeout)
    (none, none, some((asked, :error(reason) | :rejection(reason)))) => (asked, :error(reason))
    else => panic("a query with no reply has failed at every server before it's given up")
  }

  if outcome is :answer(_) {
    Schedule.blame(query, Clock.monotonic())
    schedule_changed.wake_all()
  }

  Lookup { name, server: mirrors[server].url, outcome, missing_at }
}

// Starts a name's requests when the scheduler says, until it has its answer or none is left to
// send. Returns its query, and the last server whose wait ended without an answer, and why.
fn send_in_turn(start: fn(take Job) -> Bool, closed: tasks.Notify) -> (Query, (Int, Outcome)?) {
  // It stops only once the name has an answer, or the scheduler has given it up.
  claim Requests.has_reply returned true
    or any Schedule.begin(_, _) returned turn { turn is :give_up }

  // The scheduler sees all of the name's sends as one query, with one ticket at a time. So a ticket
  // has ended, and any failure has marked the query, before the name is sent again.
  claim Query.new.calls.size == 1
  claim before Schedule.begin(_, _) {
    after Schedule.begin(_, _) returned :send(_, _) { Schedule.end called }
  }

  // The scheduler is told the time afresh at each turn. The requests' own tasks read the clock too.
  claim before Schedule.begin(_, now) {
    last Clock.monotonic returned time
      and time == now
      and after Schedule.begin(_, _) returned _ { Clock.monotonic called }
  } except [start]

  // It's told afresh which servers have answered 404, too, since a late one can come at any time.
  claim before Schedule.begin(told, _) {
    last Requests.servers_lacking returned servers
      and told.missing_at == Set.of(servers)
      and after Schedule.begin(_, _) returned _ { Requests.servers_lacking called }
  }

  // No wait begins until there's a socket for its request, so a server is never blamed for that.
  claim before Schedule.begin(_, _) {
    last Sockets.is_left returned true
      and after Schedule.begin(_, _) returned _ { Sockets.is_left called }
  }

  var query = Query.new(), last_failure: (Int, Outcome)? = none
  while not Requests.has_reply() {
    // An answer closes a request too, so that ends this wait.
    if not Sockets.is_left() {
      _ = socket_freed.wait()
      continue
    }

    query.missing_at = Set.of(Requests.servers_lacking())
    match Schedule.begin(edit query, Clock.monotonic()) {
      :send(ticket, place) => {
        server = ticket.server
        if send(edit query, ticket, place, start, closed) is some(failure) {
          last_failure = (server, failure)
        }
      }
      :hold(delay) => _ = tasks.cancel_on_wake(closed, () => schedule_changed.wait(delay))
      :give_up => break
    }
  }

  (query, last_failure)
}

// True if this is how a wait ended, for a request that then stood so.
spec fn is_ending_of(ending: Ending, status: Status) -> Bool {
  match ending {
    :reply => status is :answered
    :withdrawn => status is :overtaken
    :timeout => status is :open | :failed(:timeout)
    :error => status is :failed(:error(_) | :answer(_))
    :rejection => status is :failed(:rejection(_))
  }
}

// Starts a request, waits for as long as its ticket says, and tells the scheduler how that ended.
// Returns the failure, if it was one.
fn send(
  edit query: Query,
  take ticket: Ticket,
  take place: Place,
  start: fn(take Job) -> Bool,
  closed: tasks.Notify,
) -> Outcome? {
  require place.server == ticket.server

  // A ticket is good for one request, to its own server and with its own wait.
  claim Requests.add.calls.size == 1 and Schedule.end.calls.size == 1
  claim Sockets.occupy.calls.size == 1
  claim before Requests.add(given) { given.server == (old ticket).server }
  claim before wait_for(job, wait, _) { Requests.add returned job and wait == (old ticket).wait }

  // The scheduler is told how that wait ended, and a time that was read once it had.
  claim before Schedule.end(_, _, ending, now, held) {
    (last wait_for returned status and is_ending_of(ending, status))
      and after wait_for(_, _, _) returned _ { Clock.monotonic returned now }
      and last Requests.time_held returned held
  } except [start]

  // The request has its say before its place is given up, and a last chance is treated as one.
  claim Requests.end_wait.calls.size == 1
  claim before Requests.end_wait(number, is_last) {
    last Requests.add returned job and number == job.number and is_last == (old ticket).is_last
  }

  Sockets.occupy()
  job = Requests.add(place)
  if not start(job) { panic("nothing cancels a batch") }
  (ending, failure): (Ending, Outcome?) = match wait_for(job, ticket.wait, closed) {
    :answered => (:reply, none)
    :overtaken => (:withdrawn, none)
    :open | :failed(:timeout) => (:timeout, :timeout)
    :failed(error) => (if error is :rejection(_) { :rejection } else { :error }, error)
  }

  is_last = ticket.is_last
  Schedule.end(edit query, ticket, ending, Clock.monotonic(), Requests.time_held(job.number))
  schedule_changed.wake_all()
  release(Requests.end_wait(job.number, is_last))
  failure
}

// The wait stands still while a redirect is held, since that isn't the server's doing.
fn wait_for(job: Job, wait: Duration, closed: tasks.Notify) -> Status {
  claim last Requests.status(number) returned status and number == job.number and status == result

  deadline = Clock.monotonic() + wait
  var left = wait, excused = 0s
  while not closed.wait_until(left, () => Requests.status(job.number) is not :open) {
    _ = schedule_changed.wait_until(() => not Requests.is_held(job.number))
    held = Requests.time_held(job.number)
    if held == excused { break }
    excused = held
    left = deadline + held - Clock.monotonic()
  }

  Requests.status(job.number)
}

fn ask(mirrors: [Mirror], name: Str, job: Job, policy: Policy) {
  // The name is asked for at most once, at the job's server, which has until the ceiling to answer.
  claim registry.ask.calls.size <= 1
  claim before registry.ask(site, asked, limit, redirects) {
    identical(site, mirrors[job.server].site)
      and asked == name
      and limit == policy.timing.ceiling
      and redirects == policy.redirects
  }

  // An open request is always asked, and it's closed with just what came of that.
  claim registry.ask called
    or any Requests.status(number) returned status { number == job.number and status is not :open }
  claim Requests.close.calls.size == 1 and Sockets.vacate.calls.size == 1
  claim before Requests.close(number, outcome) {
    number == job.number
      and (registry.ask called or outcome is :timeout)
      and every registry.ask(_, _, _, _) returned got { got == outcome }
  }

  // This outlasts the wait, so it tells the scheduler nothing of a reply but which server gave it.
  claim never uses Schedule except [
    Schedule.release,
    Schedule.note_answer,
    Schedule.enqueue,
    Schedule.dequeue,
    Schedule.place_redirect,
    Schedule.time_until_room,
  ]
  claim before Schedule.note_answer(server) {
    server == job.server and registry.ask returned :answer(_)
  }

  claim after registry.ask(_, _, _, _) returned :answer(_) { Schedule.note_answer called }

  // It may have been dropped before this task began, and then `stop` has already been woken.
  outcome: Outcome = if Requests.status(job.number) is :open {
    with Gate = RequestGate { mirrors, server: job.server, number: job.number } {
      tasks.cancel_on_wake(job.stop, () => {
        registry.ask(mirrors[job.server].site, name, policy.timing.ceiling, policy.redirects)
      })
    }
  } else {
    :timeout
  }

  // A name that's waiting for another failing server may turn to this one.
  if outcome is :answer(_) {
    Schedule.note_answer(job.server)
    schedule_changed.wake_all()
  }

  release(Requests.close(job.number, outcome))
  Sockets.vacate()
  socket_freed.wake_all()
}

fn release(take place: Place?) {
  claim Schedule.release.calls.size == if (old place) is none { 0 } else { 1 }
  claim before Schedule.release(_, now) { Clock.monotonic returned now }

  Schedule.release(take place else return, Clock.monotonic())
  schedule_changed.wake_all()
}

// Holds a redirect until it may be followed. Returns false if its request is dropped first.
fn hold_redirect(mirrors: [Mirror], asked: Int, number: Int, address: Str, is_https: Bool) -> Bool {
  // One that leads to a listed server is only followed with a place in that server's limit.
  claim before Requests.resume(resumed, source, place, _) {
    resumed == number
      and last identity.source_of(target, _, _) returned owner
      and target == address
      and source == owner
      and if owner is :listed(server) {
        place is not none and any wait_for_place(_, to) returned given {
          to == server and given?.server == place?.server
        }
      }
  }

  claim result == Requests.resume called

  // Two redirects that each kept their place while they waited for the other's would never go.
  release(Requests.hold(number, Clock.monotonic()))
  if is_https and not wait_for_tls_room() { return false }
  source = identity.source_of(address, mirrors.map(mirror => mirror.identity[..]), asked)
  var place: Place? = none
  if source is :listed(server) { place = wait_for_place(asked, server) else return false }

  Requests.resume(number, source, place, Clock.monotonic())
  true
}

// Returns false if the task is canceled first.
fn wait_for_tls_room() -> Bool {
  claim Sockets.lend.calls.size == Sockets.take_back.calls.size

  if Sockets.allow_for_tls() { return true }
  Sockets.lend()
  has_room = socket_freed.wait_until(() => Sockets.can_take_back())
  Sockets.take_back()
  has_room
}

// Returns none if the task is canceled first.
fn wait_for_place(from: Int, to: Int) -> Place? {
  claim result is none
    or any Schedule.place_redirect(_, _) returned given { given?.server == result?.server }
  claim before Schedule.place_redirect(server, now) {
    server == to and last Clock.monotonic returned now
  }

  claim Schedule.enqueue.calls.size == 1 and Schedule.dequeue.calls.size == 1

  queued = Schedule.enqueue(from, to)
  var place: Place? = none
  while not tasks.is_canceled() {
    now = Clock.monotonic()
    place = Schedule.place_redirect(to, now)
    if place is not none { break }
    _ = schedule_changed.wait(Schedule.time_until_room(to, now))
  }

  Schedule.dequeue(queued)
  place
}

type RequestGate { mirrors: [Mirror], server: Int, number: Int }

RequestGate is Gate {
  fn pass(self) -> Bool { Requests.may_leave(@number) }

  fn mark_sent(self) { Requests.mark_sent(@number) }

  fn wait_to_follow(self, address: Str, is_https: Bool) -> Gate.wait_to_follow {
    claim if result is :go {
      any hold_redirect(_, _, number, held, _) returned true {
        number == @number and held == address
      }
    }

    may_go = hold_redirect(@mirrors, @server, @number, address, is_https)

    // However the hold ended, its request's wait and any names that were behind it can go on.
    schedule_changed.wake_all()
    if may_go { :go } else { :stop }
  }
}
