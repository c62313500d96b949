// Keeps the requests to one server within its limit.
//
// A request leaves at some unknown time after it's begun, because connecting comes first. If only
// beginnings were counted, slow connections could bunch up with quick ones. So a request holds its
// place from when it begins until a second after it has ended. One that has left counts as ended
// once its wait is over, even if it's still open for a late answer.
import rate_limit

// Requests in one second. The upper bound is the most that a rate_limit.Window can count.
pub type Rate = Int where 1 <= it <= 0x7fff_ffff

pub type Pace {
  pub readonly rate: Rate,
  pub readonly in_flight: Int = 0,
  ended: rate_limit.Window,
  end_times: ProofOnly<List<MonotonicTime>> = proof_only([]),
}
  claim 0 <= @in_flight <= @rate
  claim @ended.is_well_formed(limit_of(@rate))

  // The window forgets no request too soon.
  claim every t: Int {
    if t >= @ended.last_seen_micros() {
      count_recent(@end_times, t) <= @ended.used_at(limit_of(@rate), t)
    }
  }

fn limit_of(rate: Rate) -> rate_limit.WindowLimit { rate_limit.WindowLimit { n: rate, per: 1s } }

// How many of `times` are less than a second before `now_micros`, or after it.
spec fn count_recent(times: [MonotonicTime], now_micros: Int) -> Int {
  times.count(time => now_micros - rate_limit.micros_of(time) < 1_000_000)
}

// How many requests are in flight, or ended in the second before `now`. The clock never goes
// backward, but if `now` did, this counts from the latest end.
pub spec fn Pace.places_held(self, now: MonotonicTime) -> Int {
  @in_flight + count_recent(@end_times, max(rate_limit.micros_of(now), @ended.last_seen_micros()))
}

// True if this is `before`, except that one more request is in flight.
pub spec fn Pace.has_begun_one(self, before: Pace) -> Bool {
  @rate == before.rate and @in_flight == before.in_flight + 1 and @end_times == before.end_times
}

// True if this is `before`, except that one request that was in flight has ended at `now`.
pub spec fn Pace.has_ended_one(self, before: Pace, now: MonotonicTime) -> Bool {
  @rate == before.rate
    and @in_flight == before.in_flight - 1
    and @end_times == before.end_times + [now]
}

pub fn Pace.new(rate: Rate) -> Pace {
  claim result.rate == rate and result.in_flight == 0

  Pace { rate, ended: rate_limit.Window.new() }
}

pub fn Pace.has_room(self, now: MonotonicTime) -> Bool {
  claim if result { @places_held(now) < @rate }

  @in_flight < @ended.remaining(limit_of(@rate), now)
}

// Returns how long it is until an ended request gives up its place, or none if none holds one.
pub fn Pace.time_until_release(self, now: MonotonicTime) -> Duration? {
  delay = @ended.time_until_refill(limit_of(@rate), now)
  if delay > 0s { delay } else { none }
}

pub fn Pace.begin(edit self, now: MonotonicTime) {
  proved require @has_room(now)
  claim @has_begun_one(old self)
  claim @places_held(now) <= @rate

  @in_flight += 1
}

pub fn Pace.end(edit self, now: MonotonicTime) {
  require @in_flight > 0
  claim @has_ended_one(old self, now)

  spec before = @ended
  if @ended.try_take(limit_of(@rate), now) is :wait(_) { panic("`begin` kept a place for this") }
  proof rate_limit.take_keeps_well_formed(before, @ended, limit_of(@rate), now, 1)
  prove every t: Int {
    @ended.has_counted_take(before, limit_of(@rate), rate_limit.micros_of(now), 1, t)
  } by {
    rate_limit.take_counts_once(before, @ended, limit_of(@rate), now, 1, t)
  }

  @in_flight -= 1
  @end_times = proof_only(@end_times + [now])
}
