// Looks up a batch of names, several at a time. This is where the scheduler meets the clock and
// the network.
import tasks
import web
import ./pace { Rate }
import ./registry { Gate, Outcome }
import ./scheduler { Ending, Policy, Query, Scheduler, Summary }

pub data Mirror { url: Text, site: web.Site, rate: Rate }

// How many names are looked up at once. Each needs a socket, and a process that ran out of those
// would blame the servers.
pub type Parallel = Int where 1 <= it <= 512

// `server` is the URL of the server that answered, or else of the last one that was asked.
pub data Lookup { name: Text, server: Text, outcome: Outcome }

// Both lists are in the operator's order.
pub data Results { lookups: List<Lookup>, servers: List<Summary> }

shared port Schedule = Scheduler { begin, end, release, summaries }

type OpenGate {}

OpenGate is Gate {
  fn pass(self) -> Bool { true }
}

const request_ended = tasks.Notify.new()

pub fn run(mirrors: [Mirror], names: [Text], policy: Policy, parallel: Parallel) -> Results {
  require not mirrors.is_empty()

  with Schedule = Scheduler.new(mirrors.map(mirror => mirror.rate), policy) {
    lookups = tasks.map(names, max_tasks: parallel, name => look_up(mirrors, name))
    Results { lookups, servers: Schedule.summaries() }
  }
}

fn look_up(mirrors: [Mirror], name: Str) -> Lookup {
  var query = Query.new(), last_failure: Lookup? = none
  loop {
    match Schedule.begin(edit query, Clock.monotonic()) {
      :send(ticket) => {
        mirror = mirrors[ticket.server]
        outcome = with Gate = OpenGate {} { registry.ask(mirror.site, name, ticket.wait) }
        place = Schedule.end(ticket, ending_of(outcome), Clock.monotonic())
        Schedule.release(place, Clock.monotonic())
        request_ended.wake_all()

        lookup = Lookup { name, server: mirror.url, outcome }
        if lookup.outcome is :answer(_) { return lookup }
        last_failure = lookup
      }
      :hold(delay) => if request_ended.wait(delay) is :canceled { panic("nothing cancels a batch") }
      :give_up => return last_failure else panic("every server is asked before a query is given up")
    }
  }
}

table ending_of(outcome: Outcome) -> Ending {
  :answer(_) => :reply
  :timeout   => :timeout
  :error(_)  => :error
}
