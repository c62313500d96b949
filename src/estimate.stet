// One server's round-trip estimate, and the wait that follows from it. The arithmetic is that of
// TCP's retransmission timer (RFC 6298).

// The operator's settings. `initial` is the estimate of a server that hasn't been measured.
pub data Timing { initial: Duration, floor: Duration, ceiling: Duration }
  where 0s < initial and 0s < floor <= ceiling

pub fn Timing.allows(self, wait: Duration) -> Bool { @floor <= wait <= @ceiling }

// As in TCP, `variance` is the smoothed distance of the samples from the estimate, not its square.
pub type Estimate {
  pub readonly smoothed: Duration,
  pub readonly variance: Duration,
  pub readonly wait: Duration,
  pub readonly is_measured: Bool,
}

// All that can change an estimate: a round trip that was measured, or a wait that ran out.
pub type Observation = sample(Duration) | timeout

// The margin is at least half of the estimate. Requests that overlap give nearly equal samples, so
// the variance falls to almost nothing, and a reply that was a moment late would time out.
pub fn computed_wait(smoothed: Duration, variance: Duration, timing: Timing) -> Duration {
  claim timing.floor <= result <= timing.ceiling
  claim result
    == max(timing.floor, min(timing.ceiling, max(smoothed + variance * 4, smoothed + smoothed / 2)))

  // A reply that takes as long as expected is waited for, unless the ceiling forbids it.
  claim result >= min(smoothed, timing.ceiling)

  (smoothed + max(variance * 4, smoothed / 2)).clamp(timing.floor, timing.ceiling)
}

pub fn Estimate.initial(timing: Timing) -> Estimate {
  claim result.smoothed == timing.initial and not result.is_measured
  claim result.variance == timing.initial / 2
  claim result.wait == computed_wait(result.smoothed, result.variance, timing)
  claim timing.floor <= result.wait <= timing.ceiling

  variance = timing.initial / 2
  wait = computed_wait(timing.initial, variance, timing)
  Estimate { smoothed: timing.initial, variance, wait, is_measured: false }
}

// True if this is `before` with one more sample. The first replaces the initial estimate. A later
// one moves the estimate by an eighth of the difference, and the variance by a quarter.
pub spec fn Estimate.has_learned(self, before: Estimate, sample: Duration) -> Bool {
  distance = max(sample - before.smoothed, before.smoothed - sample)
  @is_measured
    and if before.is_measured {
      @smoothed == before.smoothed + (sample - before.smoothed) / 8
        and @variance == before.variance + (distance - before.variance) / 4
    } else {
      @smoothed == sample and @variance == sample / 2
    }
}

pub fn Estimate.after(self, observation: Observation, timing: Timing) -> Estimate {
  proved require timing.allows(@wait)
  claim timing.floor <= result.wait <= timing.ceiling

  claim if observation is :sample(sample) {
    result.has_learned(self, sample)
      and result.wait == computed_wait(result.smoothed, result.variance, timing)
  } else {
    result.smoothed == @smoothed
      and result.is_measured == @is_measured
      and result.variance == @variance
      and result.wait == min(@wait * 2, timing.ceiling)
  }

  // Trouble never makes the tool less patient with a server.
  claim if observation is :timeout { result.wait >= @wait }

  match observation {
    :sample(round_trip) => @with_sample(round_trip, timing)
    :timeout => Estimate { ..self, wait: min(@wait * 2, timing.ceiling) }
  }
}

fn Estimate.with_sample(self, sample: Duration, timing: Timing) -> Estimate {
  // A sample moves the estimate toward itself, and never past.
  claim min(@smoothed, sample) <= result.smoothed <= max(@smoothed, sample)

  (smoothed, variance) = if @is_measured {
    gap = sample - @smoothed
    (@smoothed + gap / 8, @variance + (gap.abs() - @variance) / 4)
  } else {
    (sample, sample / 2)
  }

  wait = computed_wait(smoothed, variance, timing)
  Estimate { smoothed, variance, wait, is_measured: true }
}
