fn ready(standing: Standing) -> Candidate {
  Candidate { server: 0, standing, times_asked: 0, in_flight: 0, latest_answer: 0, is_ready: true }
}

// Numbers the candidates from 0, and returns the number of the one that's chosen.
fn chosen(candidates: [Candidate]) -> Int? {
  numbered = List.filled_by(candidates.size, at => Candidate { ..candidates[at], server: at })
  choose(numbered)?.server
}

const fast = ready(:working(10ms))
const slow = ready(:working(2s))
const failing = ready(:failing(200ms))

test "the fastest server is chosen, once each has been measured" {
  expect chosen([slow, fast, failing]) == 1
  expect chosen([slow, fast, ready(:unmeasured)]) == 2
}

test "a tie goes to the less busy server, and then to the first" {
  expect chosen([Candidate { ..fast, in_flight: 1 }, fast, fast]) == 1
}

test "a retry goes elsewhere if it can, but not to a failing server" {
  asked = Candidate { ..fast, times_asked: 1 }
  expect chosen([asked, slow]) == 1
  expect chosen([asked, failing]) == 0
}

test "an origin comes first if it's ready, and isn't waited for if another is" {
  origin = Candidate { ..ready(:origin(2s)), times_asked: 1 }
  expect chosen([fast, origin]) == 1
  expect chosen([origin, ready(:origin(3s)), ready(:origin(1s))]) == 2
  expect chosen([slow, Candidate { ..origin, is_ready: false }]) == 0
}

test "when the best server isn't ready, a slower one will do, and a failing one won't" {
  busy = Candidate { ..fast, is_ready: false }
  expect chosen([busy, slow]) == 1
  expect chosen([busy, failing]) is none
}

test "when all are failing, the one that answered most recently is chosen, or waited for" {
  earlier = Candidate { ..failing, latest_answer: 1 }
  latest = Candidate { ..ready(:failing(5s)), times_asked: 3, latest_answer: 2 }
  expect chosen([failing, earlier, latest]) == 2
  expect chosen([failing, earlier, Candidate { ..latest, is_ready: false }]) is none
  expect chosen([latest, slow]) == 1
}

test "when all are failing and none has answered, the lowest penalty is chosen" {
  expect chosen([ready(:failing(5s)), failing]) == 1
  expect chosen([ready(:failing(5s)), Candidate { ..failing, is_ready: false }]) == 0
}

test "with no candidates there's no choice" { expect chosen([]) is none }
