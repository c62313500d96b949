// Looks up a batch of names, several at a time. This is where the scheduler meets the clock and
// the network.
import queue
import tasks
import web
import ./flights { Flights, Job }
import ./pace { Rate }
import ./registry { Gate, Outcome }
import ./scheduler { Ending, Place, Policy, Query, Scheduler, Summary, Ticket }

pub data Mirror { url: Text, site: web.Site, rate: Rate }

// How many names are looked up at once. Each needs a socket or more, and time spent waiting for
// one is blamed on the server.
pub type Parallel = Int where 1 <= it <= 512

// `server` is the URL of the server that answered, or else of the last one that was asked.
pub data Lookup { name: Text, server: Text, outcome: Outcome }

// Both lists are in the operator's order.
pub data Results { lookups: List<Lookup>, servers: List<Summary> }

shared port Schedule = Scheduler { begin, end, release, summaries }

shared port Requests = Flights {
  add,
  has_reply,
  take_reply,
  status,
  may_leave,
  mark_sent,
  end_wait,
  close,
}

const schedule_changed = tasks.Notify.new()

pub fn run(mirrors: [Mirror], names: [Text], policy: Policy, parallel: Parallel) -> Results {
  require not mirrors.is_empty()

  ceiling = policy.timing.ceiling
  with Schedule = Scheduler.new(mirrors.map(mirror => mirror.rate), policy) {
    lookups = tasks.map(names, max_tasks: parallel, name => look_up(mirrors, name, ceiling))
    Results { lookups, servers: Schedule.summaries() }
  }
}

// A wait only says when to send the name again. A reply is worth having until the ceiling, so the
// lookup ends at the first answer, or else once every request has closed.
fn look_up(mirrors: [Mirror], name: Str, ceiling: Duration) -> Lookup {
  closed = tasks.Notify.new()
  with Requests = Flights.new() {
    last_failure = queue.Queue<Job>.new(1).feed_workers(
      max_tasks: tasks.unlimited,
      start => send_in_turn(start, closed),
      job => {
        ask(mirrors[job.server].site, name, job, ceiling)
        closed.wake_all()
      },
    ) catch _ {
      panic("a request's task was stopped")
    }

    (server, outcome) = match Requests.take_reply() {
      some(reply) => (reply.server, Outcome.answer(take reply.answer))
      none => last_failure else panic("every server is asked before a query is given up")
    }

    Lookup { name, server: mirrors[server].url, outcome }
  }
}

// Starts a name's requests when the scheduler says, until one is answered or none is left to send.
// Returns the last server whose wait ended without an answer, and why.
fn send_in_turn(start: fn(take Job) -> Bool, closed: tasks.Notify) -> (Int, Outcome)? {
  var query = Query.new(), last_failure: (Int, Outcome)? = none
  while not Requests.has_reply() {
    match Schedule.begin(edit query, Clock.monotonic()) {
      :send(ticket) => {
        job = Requests.add(ticket.server)
        if not start(job) { panic("nothing cancels a batch") }
        if wait_for(job, ticket, closed) is some(failure) { last_failure = (job.server, failure) }
      }
      :hold(delay) => _ = tasks.cancel_on_wake(closed, () => schedule_changed.wait(delay))
      :give_up => break
    }
  }

  last_failure
}

// Waits for a request for as long as its ticket says, and tells the scheduler how that ended.
// Returns the failure, if it was one.
fn wait_for(job: Job, take ticket: Ticket, closed: tasks.Notify) -> Outcome? {
  _ = closed.wait_until(ticket.wait, () => Requests.status(job.number) is not :open)
  (ending, failure): (Ending, Outcome?) = match Requests.status(job.number) {
    :answered => (:reply, none)
    :overtaken => (:withdrawn, none)
    :open | :failed(:timeout) => (:timeout, :timeout)
    :failed(error) => (:error, error)
  }

  is_last = ticket.is_last
  place = Schedule.end(ticket, ending, Clock.monotonic())
  schedule_changed.wake_all()
  release(Requests.end_wait(job.number, place, is_last))
  failure
}

fn ask(site: web.Site, name: Str, job: Job, ceiling: Duration) {
  // It may have been dropped before this task began, and then `stop` has already been woken.
  outcome: Outcome = if Requests.status(job.number) is :open {
    with Gate = RequestGate { number: job.number } {
      tasks.cancel_on_wake(job.stop, () => registry.ask(site, name, ceiling))
    }
  } else {
    :timeout
  }

  release(Requests.close(job.number, outcome))
}

fn release(take place: Place?) {
  Schedule.release(take place else return, Clock.monotonic())
  schedule_changed.wake_all()
}

type RequestGate { number: Int }

RequestGate is Gate {
  fn pass(self) -> Bool { Requests.may_leave(@number) }

  fn mark_sent(self) { Requests.mark_sent(@number) }
}
