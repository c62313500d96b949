// The requests for one name. Each runs in a task of its own, so that it can stay open after its
// wait has run out, and this is what those tasks share with the one that starts them. A request is
// known by its number.
import tasks
import ./identity { Source }
import ./quorum { Quorum }
import ./registry { Answer, Outcome }
import ./scheduler { Place }

// A request is `connecting` until all of it has been written. After a redirect it's `held` until it
// may follow that, and then `following` until that has been written too. A `dropped` one is no
// longer wanted, though its task may not have closed it yet.
type Stage =
  | connecting
  | sent
  | held(since: MonotonicTime)
  | following
  | dropped
  | failed(Outcome)
  | answered

// `stop` is woken when it's dropped. It has its `place` in the limit until it gives that up, and
// `is_awaited` until its wait ends. Its `source` is its server, until it follows a redirect.
type Flight {
  server: Int,
  source: Source,
  stop: tasks.Notify,
  stage: Stage,
  place: Place?,
  is_awaited: Bool = true,
  time_held: Duration = 0s,
}

fn Flight.is_open(self) -> Bool { @stage is :connecting | :sent | :held(_) | :following }

// True if it has a request that could be written at any moment.
fn Flight.is_unsent(self) -> Bool { @stage is :connecting | :following }

fn Flight.drop(edit self) {
  @stage = :dropped
  @stop.wake_all()
}

// What a request's task is given.
pub data Job { number: Int, server: Int, stop: tasks.Notify }

pub data Reply { server: Int, answer: Answer }

// Where a request stands. It's `overtaken` if another's answer has made it pointless.
pub type Status = open | answered | overtaken | failed(Outcome)

// `reply` is the name's answer: the first record to have come, or else the 404 that was enough.
// `missing_at` has the servers that have answered 404, in the order that they did, and `sources`
// is where those 404s came from.
pub type Flights {
  quorum: Quorum,
  server_count: Int,
  flights: List<Flight> = [],
  reply: Reply? = none,
  missing_at: List<Int> = [],
  sources: Set<Source> = Set(),
}
  // No request is open once a name has its answer, or at a server that has answered 404.
  claim every flight in @flights {
    not flight.is_open() or (@reply is none and not @missing_at.has(flight.server))
  }

  // A name is missing only after a 404 through an origin, from enough different sources, or
  // through every server.
  claim every server in @missing_at { @missing_at.count(each => each == server) == 1 }
  claim if @reply is some(reply) and reply.answer is :no_such_record {
    @has_quorum() and @missing_at.last() == reply.server
  }

  claim every method {
    identical(@quorum, old @quorum) and @server_count == old @server_count
  }

  // The first answer is never replaced.
  claim every method except [take_reply] {
    if old @reply is not none { @reply == old @reply }
  }

  // Nothing but a request's closing gives an answer.
  claim every method except [close, take_reply] { @reply == old @reply }
  claim every method except [close] { @missing_at == old @missing_at and @sources == old @sources }

  // Only following a redirect changes where a request's answer will have come from.
  claim every method except [resume] {
    every number, before in old @flights { @flights[number].source == before.source }
  }

  // Only `end_wait` ends a wait.
  claim every method except [end_wait] {
    every number, before in old @flights { @flights[number].is_awaited == before.is_awaited }
  }

  // A request keeps its number and its server, and one that has ended never changes again.
  claim every method {
    @flights.size >= old @flights.size and every number, before in old @flights {
      @flights[number].server == before.server
        and @flights[number].stop == before.stop
        and (before.is_open() or @flights[number].stage == before.stage)
    }
  }

// True if every request but `number` is exactly as it was in `before`.
spec fn Flights.keeps_others(self, before: Flights, number: Int) -> Bool {
  @flights.size == before.flights.size and every other in 0..@flights.size {
    other == number or identical(@flights[other], before.flights[other])
  }
}

pub fn Flights.new(quorum: Quorum, server_count: Int) -> Flights {
  claim result.flights.is_empty() and result.reply is none and result.missing_at.is_empty()
  claim result.sources.is_empty()
  claim identical(result.quorum, quorum) and result.server_count == server_count

  Flights { quorum, server_count }
}

spec fn Flights.has_quorum(self) -> Bool { @quorum.is_met_by(@missing_at, @sources, @server_count) }

// True if there's nothing more to learn from this server.
fn Flights.is_done_with(self, server: Int) -> Bool { @has_reply() or @missing_at.has(server) }

// A request that's already pointless is dropped from the start.
pub fn Flights.add(edit self, take place: Place) -> Job {
  spec used = (old place).server
  claim result.number == old @flights.size and @flights.size == old @flights.size + 1
  claim every number, before in old @flights { identical(@flights[number], before) }
  claim result.server == used and @flights[result.number].server == used
  claim identical(@flights[result.number].place, some(old place))
  claim @flights[result.number].is_awaited and @flights[result.number].source == :listed(used)
  claim result.stop == @flights[result.number].stop
  claim @reply is not none or @missing_at.has(used) or @flights[result.number].stage is :connecting

  server = place.server
  stop = tasks.Notify.new()
  @flights.push(Flight {
    server,
    source: :listed(server),
    stop,
    stage: if @is_done_with(server) { :dropped } else { :connecting },
    place,
  })

  Job { number: @flights.size - 1, server, stop }
}

pub fn Flights.has_reply(self) -> Bool { @reply is not none }

pub fn Flights.servers_lacking(self) -> List<Int> {
  claim result == @missing_at

  @missing_at
}

pub fn Flights.take_reply(edit self) -> Reply? {
  claim result == old @reply

  @reply.take()
}

pub fn Flights.status(self, number: Int) -> Status {
  // Only a request's own answer can make it a reply, and so a sample.
  claim (result is :answered) == (@flights[number].stage is :answered)
  claim (result is :open) == @flights[number].is_open()
  claim (result is :overtaken)
    == (@flights[number].stage is :dropped
      and (@reply is not none or @missing_at.has(@flights[number].server)))
  claim if @flights[number].stage is :failed(outcome) { result == :failed(outcome) }

  match @flights[number].stage {
    :connecting | :sent | :held(_) | :following => :open
    :dropped => if @is_done_with(@flights[number].server) { :overtaken } else { :failed(:timeout) }
    :failed(outcome) => :failed(outcome)
    :answered => :answered
  }
}

// Returns whether a request that has connected may be written.
pub fn Flights.may_leave(self, number: Int) -> Bool {
  claim result == (@flights[number].stage is :connecting | :following | :sent)

  @status(number) is :open and not @is_held(number)
}

pub fn Flights.mark_sent(edit self, number: Int) {
  claim (@flights[number].stage is :sent) == (old self).may_leave(number)
  claim @flights[number].is_open() == (old @flights)[number].is_open()
  claim identical(@flights[number].place, (old @flights)[number].place)
  claim @keeps_others(old self, number)

  if @flights[number].is_unsent() { @flights[number].stage = :sent }
}

// Notes that a request has been redirected, and returns the place that it has now finished with.
pub fn Flights.hold(edit self, number: Int, now: MonotonicTime) -> Place? {
  claim identical(result, (old @flights)[number].place) and @flights[number].place is none
  claim @flights[number].is_open() == (old @flights)[number].is_open() and not @may_leave(number)
  claim @keeps_others(old self, number)

  edit flight = @flights[number]
  if flight.is_open() { flight.stage = :held(now) }
  flight.place.take()
}

// Lets a request follow its redirect, with a place in the limit if that leads to a listed server.
pub fn Flights.resume(
  edit self,
  number: Int,
  take source: Source,
  take place: Place?,
  now: MonotonicTime,
) {
  require @flights[number].place is none
  claim identical(@flights[number].place, old place) and @keeps_others(old self, number)
  claim @flights[number].source == old source
  claim if (old @flights)[number].stage is :held(since) {
    @flights[number].stage is :following
      and @time_held(number) == (old self).time_held(number) + (now - since)
  }

  edit flight = @flights[number]
  flight.source = source
  flight.place = place
  if flight.stage is :held(since) {
    flight.time_held += now - since
    flight.stage = :following
  }
}

pub fn Flights.is_held(self, number: Int) -> Bool { @flights[number].stage is :held(_) }

// How long the redirects that a request has followed were held for.
pub fn Flights.time_held(self, number: Int) -> Duration { @flights[number].time_held }

// Returns the place of a request whose wait has ended, or none if the request has to keep it.
//
// One that's still connecting could leave at any moment. Keeping its place would delay the resends,
// so it's dropped, unless it's the name's last chance at that server. One that's following a
// redirect has left, so it isn't dropped either.
pub fn Flights.end_wait(edit self, number: Int, is_last: Bool) -> Place? {
  // A request never gives up its place while it could still leave.
  claim if result is not none and (old @flights)[number].is_unsent() {
    not @flights[number].is_open()
  }

  // A server's last chance is never cut short, and nor is a request that has left.
  claim if is_last or (old @flights)[number].stage is not :connecting {
    @flights[number].stage == (old @flights)[number].stage
  }

  // The end of one request's wait does nothing to another.
  claim @keeps_others(old self, number)

  // The place is never lost. Only a request that could still leave keeps it, for `close`.
  claim if @flights[number].is_unsent() {
    result is none and identical(@flights[number].place, (old @flights)[number].place)
  } else {
    identical(result, (old @flights)[number].place) and @flights[number].place is none
  }

  claim not @flights[number].is_awaited

  edit flight = @flights[number]
  flight.is_awaited = false
  if flight.stage is :connecting and not is_last { flight.drop() }
  if flight.is_unsent() { none } else { flight.place.take() }
}

// Notes that a request has closed, and returns its place if it had kept that past its wait.
pub fn Flights.close(edit self, number: Int, take outcome: Outcome) -> Place? {
  // An answer to an open request is kept, with its server, however late it is. It's the name's
  // answer if it's a record, or the 404 that's enough. A failure, or an answer to a request that
  // was dropped, does nothing to the name's other requests.
  claim if (old @flights)[number].is_open() and (old outcome) is :answer(answer) {
    server = (old @flights)[number].server
    @flights[number].stage is :answered and match answer {
      :record(_, _, _) => @missing_at == old @missing_at and @reply == Reply { server, answer }
      :no_such_record => @missing_at == old @missing_at + [server]
        and if @has_quorum() { @reply == Reply { server, answer } } else { @reply is none }
    }
  } else {
    @reply == old @reply and @missing_at == old @missing_at and @keeps_others(old self, number)
  }

  // A source counts just when a 404 comes from it, and only once.
  claim every source: Source {
    @sources.has(source)
      == ((old @sources).has(source)
        or (@missing_at != old @missing_at and source == @flights[number].source))
  }

  claim if (old @flights)[number].is_open() and (old outcome) is not :answer(_) {
    @flights[number].stage == :failed(old outcome)
  }

  // The name's answer drops the other open requests, so they count as overtaken and not as
  // failures. A 404 that isn't enough drops just those at its own server.
  claim every other, before in old @flights {
    if other != number and before.is_open() {
      is_pointless = @reply is not none or @missing_at.has(before.server)
      @flights[other].stage == if is_pointless { :dropped } else { before.stage }
    }
  }

  // It gives up its own place, once, unless `end_wait` is yet to, and no other request's.
  claim if (old @flights)[number].is_awaited {
    result is none and identical(@flights[number].place, (old @flights)[number].place)
  } else {
    identical(result, (old @flights)[number].place) and @flights[number].place is none
  }

  claim every other, before in old @flights {
    other == number or identical(@flights[other].place, before.place)
  }

  if @flights[number].is_open() {
    match take outcome {
      :answer(answer) => {
        server = @flights[number].server
        if answer is :no_such_record {
          @missing_at.push(server)
          @sources.add(@flights[number].source)
        }

        is_final =
          answer is :record(_, _, _) or @quorum.is_met_by(@missing_at, @sources, @server_count)
        if is_final { @reply = Reply { server, answer } }
        @flights[number].stage = :answered
        for edit other in @flights {
          if other.is_open() and (is_final or other.server == server) { other.drop() }
        }
      }
      failure => @flights[number].stage = :failed(failure)
    }
  }

  if @flights[number].is_awaited { none } else { @flights[number].place.take() }
}
