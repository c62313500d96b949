// The requests for one name. Each runs in a task of its own, so that it can stay open after its
// wait has run out, and this is what those tasks share with the one that starts them. A request is
// known by its number.
import tasks
import ./identity { Source }
import ./outcome { Answer, Ending, Outcome }
import ./quorum { Quorum }
import ./scheduler { Place, Ticket }

// A request is `connecting` until all of it has been written. It's `held` after a redirect, or if
// it's put off just before it's written, and then `resumed` until it has been written afresh. It's
// `over` once it has closed, or has been dropped and its task is about to close it.
type Stage = connecting | sent | held(since: MonotonicTime) | resumed | over(Ending)

// `stop` is woken when it's dropped. It has its `place` in the limit until it gives that up, and
// its `ticket` until its wait ends. Its `source` is its server, until it follows a redirect.
type Flight {
  server: Int,
  source: Source,
  stop: tasks.Notify,
  stage: Stage,
  place: Place?,
  ticket: Ticket?,
  time_held: Duration = 0s,
  is_receiving: Bool = false,  // its record has begun to come
}

fn Flight.is_open(self) -> Bool { @stage is :connecting | :sent | :held(_) | :resumed }

// True if it has a request that could be written at any moment.
fn Flight.is_unsent(self) -> Bool { @stage is :connecting | :resumed }

// True if it's getting its record from this listed server, or through it.
fn Flight.is_fed_by(self, server: Int) -> Bool {
  @is_open() and @is_receiving and (@server == server or @source == :listed(server))
}

fn Flight.is_awaited(self) -> Bool { @ticket is not none }

// How long its wait has yet to run. It's none once that has ended, and while it stands still
// because the request is held, which isn't the server's doing.
fn Flight.time_left(self, now: MonotonicTime) -> Duration? {
  ticket = try @ticket
  if @stage is :held(_) { return none }
  if @is_open() { ticket.begun_at + ticket.wait + @time_held - now } else { 0s }
}

fn Flight.drop(edit self, take ending: Ending) {
  @stage = :over(ending)
  @stop.wake_all()
}

// What a request's task is given.
pub data Job { number: Int, server: Int, stop: tasks.Notify }

// A request whose wait is running, or else is due to be ended, with no time `left`.
pub data Running { number: Int, left: Duration }

// What's left of a wait. `held` is how long its request had been held. It has no `place` if the
// request has given that up, or has to keep it.
pub type Ended { pub ticket: Ticket, pub ending: Ending, pub held: Duration, pub place: Place? }

// The answer that settles a name: the first record to come, or else the 404 that's enough.
pub data FinalAnswer { server: Int, answer: Answer }

// `missing_at` has the servers that have answered 404, in the order that they did, and `sources`
// is where those 404s came from.
pub type Flights {
  quorum: Quorum,
  server_count: Int,
  change: tasks.Notify,
  flights: List<Flight> = [],
  final_answer: FinalAnswer? = none,
  missing_at: List<Int> = [],
  sources: Set<Source> = Set(),
}
  // No request is open once a name is settled, or at a server that has answered 404.
  claim every flight in @flights {
    not flight.is_open() or (@final_answer is none and not @missing_at.has(flight.server))
  }

  // A name is missing only after a 404 through an origin, from enough different sources, or
  // through every server.
  claim every server in @missing_at { @missing_at.count(each => each == server) == 1 }
  claim if @final_answer is some(final) and final.answer is :no_such_record {
    @has_quorum() and @missing_at.last() == final.server
  }

  claim every method {
    identical(@quorum, old @quorum) and @server_count == old @server_count
  }

  // The final answer is never replaced.
  claim every method except [take_final_answer] {
    if old @final_answer is not none { @final_answer == old @final_answer }
  }

  // Nothing but a request's closing gives an answer.
  claim every method except [close, take_final_answer] { @final_answer == old @final_answer }
  claim every method except [close] { @missing_at == old @missing_at and @sources == old @sources }

  // Only `close` makes an open request answered, and so a sample, or has it overtaken.
  claim every method except [close] {
    every number, before in old @flights {
      not before.is_open() or @flights[number].stage is not :over(:answered | :overtaken)
    }
  }

  // A request never stops counting as one that's receiving.
  claim every method {
    every number, before in old @flights {
      not before.is_receiving or @flights[number].is_receiving
    }
  }

  // Only following a redirect changes where a request's answer will have come from.
  claim every method except [resume] {
    every number, before in old @flights { @flights[number].source == before.source }
  }

  // A request's ticket is for its own server, and only `end_wait` takes it away.
  claim every flight in @flights {
    flight.ticket is not some(ticket) or ticket.server == flight.server
  }
  claim every method except [end_wait] {
    every number, before in old @flights { identical(@flights[number].ticket, before.ticket) }
  }

  // A request keeps its number and its server, and one that has ended never changes again.
  claim every method {
    @flights.size >= old @flights.size and every number, before in old @flights {
      @flights[number].server == before.server
        and @flights[number].stop == before.stop
        and (before.is_open() or @flights[number].stage == before.stage)
    }
  }

// True if every request but `number` is exactly as it was in `before`.
spec fn Flights.keeps_others(self, before: Flights, number: Int) -> Bool {
  @flights.size == before.flights.size and every other in 0..@flights.size {
    other == number or identical(@flights[other], before.flights[other])
  }
}

pub fn Flights.new(quorum: Quorum, server_count: Int) -> Flights {
  claim result.flights.is_empty() and result.final_answer is none and result.missing_at.is_empty()
  claim result.sources.is_empty()
  claim identical(result.quorum, quorum) and result.server_count == server_count

  Flights { quorum, server_count, change: tasks.Notify.new() }
}

spec fn Flights.has_quorum(self) -> Bool { @quorum.is_met_by(@missing_at, @sources, @server_count) }

// True if there's nothing more to learn from this server.
fn Flights.is_done_with(self, server: Int) -> Bool { @is_settled() or @missing_at.has(server) }

// A request that's already pointless is dropped from the start.
pub fn Flights.add(edit self, take ticket: Ticket, take place: Place) -> Job {
  require place.server == ticket.server
  spec used = (old place).server
  claim result.number == old @flights.size and @flights.size == old @flights.size + 1
  claim every number, before in old @flights { identical(@flights[number], before) }
  claim result.server == used and @flights[result.number].server == used
  claim identical(@flights[result.number].place, some(old place))
  claim identical(@flights[result.number].ticket, some(old ticket))
  claim @time_held(result.number) == 0s and @flights[result.number].source == :listed(used)
  claim result.stop == @flights[result.number].stop
  claim @flights[result.number].stage
    == if @final_answer is not none or @missing_at.has(used) {
      :over(:overtaken)
    } else {
      :connecting
    }

  server = place.server
  stop = tasks.Notify.new()
  @flights.push(Flight {
    server,
    source: :listed(server),
    stop,
    stage: if @is_done_with(server) { :over(:overtaken) } else { :connecting },
    place,
    ticket,
  })

  Job { number: @flights.size - 1, server, stop }
}

// This is woken when a request closes, and when a wait ends, stands still or goes on.
pub fn Flights.changed(self) -> tasks.Notify { @change }

pub fn Flights.is_settled(self) -> Bool { @final_answer is not none }

pub fn Flights.servers_lacking(self) -> List<Int> {
  claim result == @missing_at

  @missing_at
}

pub fn Flights.take_final_answer(edit self) -> FinalAnswer? {
  claim result == old @final_answer

  @final_answer.take()
}

pub fn Flights.is_open(self, number: Int) -> Bool {
  claim result == (@flights[number].stage is not :over(_))

  @flights[number].is_open()
}

// The listed servers that are sending the record now.
pub fn Flights.servers_sending(self) -> Set<Int> {
  claim every server: Int {
    result.has(server) == any flight in @flights { flight.is_fed_by(server) }
  }

  var servers = Set<Int>()
  for flight in @flights {
    if not flight.is_open() or not flight.is_receiving { continue }
    servers.add(flight.server)
    if flight.source is :listed(server) { servers.add(server) }
  }

  servers
}

// True if this request is about to ask a listed server for the record that it's sending. That can
// have begun while the request was connecting.
pub fn Flights.is_duplicate(self, number: Int) -> Bool {
  flight = @flights[number]
  flight.is_unsent()
    and flight.source is :listed(server)
    and @flights.any(other => other.is_fed_by(server))
}

// Returns whether a request that has connected may be written.
pub fn Flights.may_leave(self, number: Int) -> Bool {
  claim result
    == (@flights[number].stage is :connecting | :resumed | :sent and not @is_duplicate(number))

  // No server is asked for a record that it's still sending.
  claim if result
      and @flights[number].stage is not :sent
      and @flights[number].source is :listed(server) {
    every other in @flights {
      not other.is_open()
        or not other.is_receiving
        or (other.server != server and other.source != :listed(server))
    }
  }

  @is_open(number) and not @is_held(number) and not @is_duplicate(number)
}

pub fn Flights.mark_sent(edit self, number: Int) {
  claim (@flights[number].stage is :sent)
    == ((old @flights)[number].stage is :connecting | :resumed | :sent)
  claim @flights[number].is_open() == (old @flights)[number].is_open()
  claim identical(@flights[number].place, (old @flights)[number].place)
  claim @keeps_others(old self, number)

  if @flights[number].is_unsent() { @flights[number].stage = :sent }
}

pub fn Flights.mark_receiving(edit self, number: Int) {
  claim identical(@flights[number], Flight { ..(old @flights)[number], is_receiving: true })
  claim @keeps_others(old self, number)

  @flights[number].is_receiving = true
}

// Notes that a request has been redirected or put off, and returns the place that it has now
// finished with.
pub fn Flights.hold(edit self, number: Int, now: MonotonicTime) -> Place? {
  claim identical(result, (old @flights)[number].place) and @flights[number].place is none
  claim @flights[number].is_open() == (old @flights)[number].is_open() and not @may_leave(number)
  claim @keeps_others(old self, number)

  edit flight = @flights[number]
  if flight.is_open() { flight.stage = :held(now) }
  @change.wake_all()
  flight.place.take()
}

// Lets a held request go to `source`, with a place in the limit if that's a listed server.
pub fn Flights.resume(
  edit self,
  number: Int,
  take source: Source,
  take place: Place?,
  now: MonotonicTime,
) {
  require @flights[number].place is none
  claim identical(@flights[number].place, old place) and @keeps_others(old self, number)
  claim @flights[number].source == old source
  claim if (old @flights)[number].stage is :held(since) {
    @flights[number].stage is :resumed
      and @time_held(number) == (old self).time_held(number) + (now - since)
  }

  edit flight = @flights[number]
  flight.source = source
  flight.place = place
  if flight.stage is :held(since) {
    flight.time_held += now - since
    flight.stage = :resumed
  }

  @change.wake_all()
}

pub fn Flights.source(self, number: Int) -> Source { @flights[number].source }

pub fn Flights.is_held(self, number: Int) -> Bool { @flights[number].stage is :held(_) }

// How long a request has been held, counting only the holds that have ended.
spec fn Flights.time_held(self, number: Int) -> Duration { @flights[number].time_held }

// True if this listed server is sending the record, or has a request whose wait is running.
pub fn Flights.is_asking(self, server: Int) -> Bool {
  @flights.any(flight => {
    is_running = flight.is_awaited() and flight.is_open() and flight.stage is not :held(_)
    flight.is_fed_by(server) or (is_running and flight.source == :listed(server))
  })
}

pub fn Flights.has_wait(self) -> Bool { @flights.any(flight => flight.is_awaited()) }

// Returns the wait that's the next to end, of those that aren't standing still.
pub fn Flights.next_wait(self, now: MonotonicTime) -> Running? {
  claim (result is none)
    == every flight in @flights { not flight.is_awaited() or flight.stage is :held(_) }

  // A wait is over only when its request has closed, or it has run for all that its ticket says.
  claim if result is some(next) {
    flight = @flights[next.number]
    flight.ticket is some(ticket)
      and flight.stage is not :held(_)
      and (next.left <= 0s)
        == (not flight.is_open() or now >= ticket.begun_at + ticket.wait + flight.time_held)
      and every other in @flights { other.time_left(now) is not some(left) or next.left <= left }
  }

  var next: Running? = none
  for number, flight in @flights {
    left = flight.time_left(now) else continue
    if next is not some(soonest) or left < soonest.left { next = Running { number, left } }
  }

  next
}

// A request that's still connecting could leave at any moment. Keeping its place would delay the
// resends, so it's dropped, unless it's the name's last chance at that server. One that has been
// redirected or put off isn't dropped.
pub fn Flights.end_wait(edit self, number: Int) -> Ended {
  require @flights[number].is_awaited()
  claim identical(some(result.ticket), (old @flights)[number].ticket)
  claim result.held == (old self).time_held(number)

  // It ends as its request did, or else as a timeout.
  claim if (old @flights)[number].is_open() {
    result.ending is :failed(:timeout)
  } else {
    (old @flights)[number].stage == :over(result.ending)
  }

  // A request never gives up its place while it could still leave.
  claim if result.place is not none and (old @flights)[number].is_unsent() {
    not @flights[number].is_open()
  }

  // A server's last chance is never cut short, and nor is a request that has left.
  claim if result.ticket.is_last or (old @flights)[number].stage is not :connecting {
    @flights[number].stage == (old @flights)[number].stage
  }

  // The end of one request's wait does nothing to another.
  claim @keeps_others(old self, number)

  // The place is never lost. Only a request that could still leave keeps it, for `close`.
  claim if @flights[number].is_unsent() {
    result.place is none and identical(@flights[number].place, (old @flights)[number].place)
  } else {
    identical(result.place, (old @flights)[number].place) and @flights[number].place is none
  }

  claim not @flights[number].is_awaited()

  edit flight = @flights[number]
  ticket = flight.ticket.take() else panic("it's awaited")
  ending: Ending = if flight.stage is :over(own) { own } else { :failed(:timeout) }
  if flight.stage is :connecting and not ticket.is_last { flight.drop(ending) }
  place = if flight.is_unsent() { none } else { flight.place.take() }
  @change.wake_all()
  Ended { ticket, ending, held: flight.time_held, place }
}

// Notes that a request has closed, and returns its place if it had kept that past its wait.
pub fn Flights.close(edit self, number: Int, take outcome: Outcome) -> Place? {
  // An answer to an open request is kept, with its server, however late it is. It settles the
  // name if it's a record, or the 404 that's enough. A failure, or an answer to a request that
  // was dropped, does nothing to the name's other requests.
  claim if (old @flights)[number].is_open() and (old outcome) is :answer(answer) {
    server = (old @flights)[number].server
    @flights[number].stage is :over(:answered) and match answer {
      :record(_, _, _) => @missing_at == old @missing_at
        and @final_answer == FinalAnswer { server, answer }
      :no_such_record => @missing_at == old @missing_at + [server]
        and if @has_quorum() {
          @final_answer == FinalAnswer { server, answer }
        } else {
          @final_answer is none
        }
    }
  } else {
    @final_answer == old @final_answer
      and @missing_at == old @missing_at
      and @keeps_others(old self, number)
  }

  // A source counts just when a 404 comes from it, and only once.
  claim every source: Source {
    @sources.has(source)
      == ((old @sources).has(source)
        or (@missing_at != old @missing_at and source == @flights[number].source))
  }

  claim if (old @flights)[number].is_open() and (old outcome) is :failed(failure) {
    @flights[number].stage == :over(:failed(failure))
  }

  // The final answer drops the other open requests, so they count as overtaken and not as
  // failures. A 404 that isn't enough drops just those at its own server.
  claim every other, before in old @flights {
    if other != number and before.is_open() {
      is_pointless = @final_answer is not none or @missing_at.has(before.server)
      @flights[other].stage == if is_pointless { :over(:overtaken) } else { before.stage }
    }
  }

  // It gives up its own place, once, unless `end_wait` is yet to, and no other request's.
  claim if (old @flights)[number].is_awaited() {
    result is none and identical(@flights[number].place, (old @flights)[number].place)
  } else {
    identical(result, (old @flights)[number].place) and @flights[number].place is none
  }

  claim every other, before in old @flights {
    other == number or identical(@flights[other].place, before.place)
  }

  if @flights[number].is_open() {
    match take outcome {
      :answer(answer) => {
        server = @flights[number].server
        if answer is :no_such_record {
          @missing_at.push(server)
          @sources.add(@flights[number].source)
        }

        is_final =
          answer is :record(_, _, _) or @quorum.is_met_by(@missing_at, @sources, @server_count)
        if is_final { @final_answer = FinalAnswer { server, answer } }
        @flights[number].stage = :over(:answered)
        for edit other in @flights {
          if other.is_open() and (is_final or other.server == server) { other.drop(:overtaken) }
        }
      }
      :failed(failure) => @flights[number].stage = :over(:failed(failure))
    }
  }

  @change.wake_all()
  if @flights[number].is_awaited() { none } else { @flights[number].place.take() }
}
