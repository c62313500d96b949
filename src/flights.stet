// The requests for one name. Each runs in a task of its own, so that it can stay open after its
// wait has run out, and this is what those tasks share with the one that starts them. A request is
// known by its number.
import tasks
import ./registry { Answer, Outcome }
import ./scheduler { Place }

// A request is `connecting` until all of it has been written. A `dropped` one is no longer wanted,
// though its task may not have closed it yet.
type Stage = connecting | sent | dropped | failed(Outcome) | answered

// `stop` is woken when it's dropped. It only has its `place` if it has to keep that until it
// closes.
type Flight { server: Int, stop: tasks.Notify, stage: Stage = :connecting, place: Place? = none }

fn Flight.is_open(self) -> Bool { @stage is :connecting | :sent }

fn Flight.drop(edit self) {
  @stage = :dropped
  @stop.wake_all()
}

// What a request's task is given.
pub data Job { number: Int, server: Int, stop: tasks.Notify }

pub data Reply { server: Int, answer: Answer }

// Where a request stands. It's `overtaken` if another was answered first.
pub type Status = open | answered | overtaken | failed(Outcome)

// `reply` is the first to have come.
pub type Flights { flights: List<Flight> = [], reply: Reply? = none }

pub fn Flights.new() -> Flights { Flights {} }

pub fn Flights.add(edit self, server: Int) -> Job {
  stop = tasks.Notify.new()
  @flights.push(Flight { server, stop })
  Job { number: @flights.size - 1, server, stop }
}

pub fn Flights.has_reply(self) -> Bool { @reply is not none }

pub fn Flights.take_reply(edit self) -> Reply? { @reply.take() }

pub fn Flights.status(self, number: Int) -> Status {
  match @flights[number].stage {
    :connecting | :sent => :open
    :dropped => if @has_reply() { :overtaken } else { :failed(:timeout) }
    :failed(outcome) => :failed(outcome)
    :answered => :answered
  }
}

// Returns whether a request that has connected may be written.
pub fn Flights.may_leave(self, number: Int) -> Bool {
  claim result == @flights[number].is_open()

  @status(number) is :open
}

pub fn Flights.mark_sent(edit self, number: Int) {
  claim @flights[number].is_open() == (old @flights)[number].is_open()

  if @flights[number].stage is :connecting { @flights[number].stage = :sent }
}

// Returns the place of a request whose wait has ended, or none if the request has to keep it.
//
// One that's still connecting could leave at any moment. Keeping its place would delay the resends,
// so it's dropped, unless it's the name's last chance at that server.
pub fn Flights.end_wait(edit self, number: Int, take place: Place, is_last: Bool) -> Place? {
  // A request never gives up its place while it could still leave.
  claim if result is not none and (old @flights)[number].stage is :connecting {
    not @flights[number].is_open()
  }

  // A server's last chance is never cut short, and nor is a request that has left.
  claim if is_last or (old @flights)[number].stage is not :connecting {
    @flights[number].stage == (old @flights)[number].stage
  }

  edit flight = @flights[number]
  if flight.stage is :connecting {
    if is_last {
      flight.place = place
      return none
    }

    flight.drop()
  }

  place
}

// Notes that a request has closed, and returns its place if it had kept that.
pub fn Flights.close(edit self, number: Int, take outcome: Outcome) -> Place? {
  // An answer to an open request is kept, with its server, however late it is.
  claim if (old @flights)[number].is_open() and (old outcome) is :answer(answer) {
    @reply == Reply { server: (old @flights)[number].server, answer }
  } else {
    @reply == old @reply
  }

  if @flights[number].is_open() {
    match take outcome {
      :answer(answer) => {
        @reply = Reply { server: @flights[number].server, answer }
        @flights[number].stage = :answered
        for edit other in @flights {
          if other.is_open() { other.drop() }
        }
      }
      failure => @flights[number].stage = :failed(failure)
    }
  }

  @flights[number].place.take()
}
