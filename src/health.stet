// Whether a server is failing, and how long it rests for. The scheduler passes over a failing
// server until its rest is over, and after that while it has a request in flight.

// A rest is this many times a penalty.
const penalties_of_rest = 4

// What its latest failure left a server with. Neither penalty is ever used as a request's wait.
pub data Setback {
  at: MonotonicTime,

  // For the long rest. It's the server's wait, except that being dropped from the cache doesn't
  // undo its doubling.
  penalty: Duration,

  // For the short rest. It leaves out any doubling by other requests that were in flight together.
  short_penalty: Duration,
}

pub type Health {
  pub readonly setback: Setback?,   // it has one just while it's failing
  pub readonly latest_answer: Int,  // its place among the batch's answers, from 1, or 0 for none
}

pub fn Health.new() -> Health { Health { setback: none, latest_answer: 0 } }

pub fn Health.is_failing(self) -> Bool { @setback is not none }

// `request_wait` is the wait of the request that failed, and `server_wait` is the server's now.
pub fn Health.set_back(
  edit self,
  now: MonotonicTime,
  request_wait: Duration,
  server_wait: Duration,
  ceiling: Duration,
  is_timeout: Bool,
) {
  earlier = @setback?.penalty else 0s
  (carried, alone) = if is_timeout {
    (min(earlier * 2, ceiling), min(request_wait * 2, ceiling))
  } else {
    (earlier, request_wait)
  }

  penalty = max(carried, server_wait)
  @setback = Setback { at: now, penalty, short_penalty: min(alone, penalty) }
}

pub fn Health.recover(edit self) { @setback = none }

pub fn Health.note_answer(edit self, number: Int) { @latest_answer = number }

// How many servers are failing, and the latest answer that any of those gave.
pub data Census { count: Int = 0, latest_answer: Int = 0 }

pub fn Census.add(edit self, health: Health) {
  if not health.is_failing() { return }
  @count += 1
  @latest_answer = max(@latest_answer, health.latest_answer)
}

// Returns none unless the server is failing.
//
// The long rest is multiplied by the number that are failing, so those that are down take little of
// the run's time between them, however many there are. The one that answered most recently is the
// likeliest to have had only a bad moment, so it has the short rest, and is soon back in use.
pub fn Health.end_of_rest(self, census: Census) -> MonotonicTime? {
  setback = try @setback
  if @latest_answer > 0 and @latest_answer == census.latest_answer {
    setback.at + setback.short_penalty * penalties_of_rest
  } else {
    setback.at + setback.penalty * penalties_of_rest * census.count
  }
}
