// Which server is the most promising for a query.

// What's known of a server, best first.
// - `origin`: this query has had a 404, which this working server can settle. With its estimate.
// - `unmeasured`: this query can measure it. It may be the fastest, and only asking will tell.
// - `working`: with its estimate. This includes a failing server that's due another chance.
// - `passed_over`: it's failing, and isn't due another chance yet. With its penalty.
pub type Standing = origin(Duration) | unmeasured | working(Duration) | passed_over(Duration)

// A server that the query may still be sent to. `is_ready` says whether it may be sent right now.
// The batch's answers are numbered from 1, and `latest_answer` is this server's, or 0 for none.
pub data Candidate {
  server: Int,
  standing: Standing,
  times_asked: Int,
  in_flight: Int,
  latest_answer: Int,
  is_ready: Bool,
}

// Lower is better. A retry goes to a working server that hasn't had this query before one that has.
// Among those that are passed over the penalty comes first, since a wait is likely to be wasted.
fn Candidate.rank(self) -> (Int, Int, Duration, Int, Int) {
  match @standing {
    :origin(estimate) => (0, @times_asked, estimate, 0, @in_flight)
    :unmeasured => (1, 0, 0s, 0, @in_flight)
    :working(estimate) => (2, @times_asked, estimate, 0, @in_flight)
    :passed_over(penalty) => (3, 0, penalty, @times_asked, @in_flight)
  }
}

fn Candidate.is_passed_over(self) -> Bool { @standing is :passed_over(_) }

// Returns none if the query has to wait. It does so for a working server that isn't ready, rather
// than go to one that's passed over. If all of them are, it does so for the one that answered most
// recently, which is the likeliest to be alive. The first in the list wins a tie.
pub fn choose(candidates: [Candidate]) -> Candidate? {
  claim if result is some(chosen) { candidates.has(chosen) and chosen.is_ready }

  // A query is never kept waiting while a working server is ready for it.
  claim if result is none {
    every other in candidates { other.is_passed_over() or not other.is_ready }
  }

  // It goes to one that's passed over only when there's no other kind, and none has answered since.
  claim if result is some(chosen) and chosen.is_passed_over() {
    every other in candidates {
      other.is_passed_over() and other.latest_answer <= chosen.latest_answer
    }
  }

  // A server that's ready is only refused for one that's working, or has answered since.
  claim if result is none {
    every refused in candidates {
      not refused.is_ready or any other in candidates {
        not other.is_passed_over() or other.latest_answer > refused.latest_answer
      }
    }
  }

  // An origin that's ready comes first, and origins are ranked as working servers are.
  claim every other in candidates {
    not other.is_ready
      or other.standing is not :origin(other_estimate)
      or (result is some(chosen)
        and chosen.standing is :origin(estimate)
        and (chosen.times_asked < other.times_asked
          or (chosen.times_asked == other.times_asked and estimate <= other_estimate)))
  }

  // No ready server is more promising. One that needs measuring comes next, then one that has had
  // the query fewer times, and then the one with the lowest estimate.
  claim if result is some(chosen) and chosen.standing is :working(estimate) {
    every other in candidates {
      not other.is_ready or match other.standing {
        :origin(_) | :unmeasured => false
        :working(other_estimate) => chosen.times_asked < other.times_asked
          or (chosen.times_asked == other.times_asked and estimate <= other_estimate)
        :passed_over(_) => true
      }
    }
  }

  // Among those that are passed over and have never answered, none that's ready has a lower
  // penalty, or the same and has had the query fewer times.
  claim if result is some(chosen) and chosen.standing is :passed_over(penalty) {
    every other in candidates {
      not other.is_ready
        or other.latest_answer < chosen.latest_answer
        or other.standing is not :passed_over(other_penalty)
        or penalty < other_penalty
        or (penalty == other_penalty and chosen.times_asked <= other.times_asked)
    }
  }

  are_all_passed_over = candidates.all(candidate => candidate.is_passed_over())
  latest = (try candidates.max_by(candidate => candidate.latest_answer)).latest_answer
  candidates
    .filter(candidate => {
      candidate.is_ready
        and if are_all_passed_over {
          candidate.latest_answer == latest
        } else {
          not candidate.is_passed_over()
        }
    })
    .min_by(candidate => candidate.rank())
}
