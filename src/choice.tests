fn ready(standing: Standing) -> Candidate {
  Candidate { server: 0, standing, times_asked: 0, in_flight: 0, latest_answer: 0, is_ready: true }
}

// Numbers the candidates from 0, and returns the number of the one that's chosen.
fn chosen(candidates: [Candidate]) -> Int? {
  numbered = List.filled_by(candidates.size, at => Candidate { ..candidates[at], server: at })
  choose(numbered)?.server
}

const fast = ready(:working(10ms))
const slow = ready(:working(2s))
const passed_over = ready(:passed_over(200ms))

test "the fastest server is chosen, once each has been measured" {
  expect chosen([slow, fast, passed_over]) == 1
  expect chosen([slow, fast, ready(:unmeasured)]) == 2
}

test "a tie goes to the less busy server, and then to the first" {
  expect chosen([Candidate { ..fast, in_flight: 1 }, fast, fast]) == 1
}

test "a retry goes elsewhere if it can, but not to one that's passed over" {
  asked = Candidate { ..fast, times_asked: 1 }
  expect chosen([asked, slow]) == 1
  expect chosen([asked, passed_over]) == 0
}

test "an origin comes first if it's ready, and isn't waited for if another is" {
  origin = Candidate { ..ready(:origin(2s)), times_asked: 1 }
  expect chosen([fast, origin]) == 1
  expect chosen([origin, ready(:origin(3s)), ready(:origin(1s))]) == 2
  expect chosen([slow, Candidate { ..origin, is_ready: false }]) == 0
}

test "when the best server isn't ready, a slower one will do, unless it's passed over" {
  busy = Candidate { ..fast, is_ready: false }
  expect chosen([busy, slow]) == 1
  expect chosen([busy, passed_over]) is none
}

test "when all are passed over, the one that answered most recently is chosen, or waited for" {
  earlier = Candidate { ..passed_over, latest_answer: 1 }
  latest = Candidate { ..ready(:passed_over(5s)), times_asked: 3, latest_answer: 2 }
  expect chosen([passed_over, earlier, latest]) == 2
  expect chosen([passed_over, earlier, Candidate { ..latest, is_ready: false }]) is none
  expect chosen([latest, slow]) == 1
}

test "when all are passed over and none has answered, the lowest penalty is chosen" {
  expect chosen([ready(:passed_over(5s)), passed_over]) == 1
  expect chosen([ready(:passed_over(5s)), Candidate { ..passed_over, is_ready: false }]) == 0
}

test "with no candidates there's no choice" { expect chosen([]) is none }
