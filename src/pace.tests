test "a request holds its place until a second after it has ended" {
  start = Clock.monotonic()
  var pace = Pace.new(1)
  expect pace.has_room(start)
  pace.begin(start)
  expect not pace.has_room(start + 1h) and pace.time_until_release(start) is none

  pace.end(start + 300ms)
  expect not pace.has_room(start + 1299ms) and pace.time_until_release(start + 1299ms) == 1ms
  expect pace.has_room(start + 1300ms) and pace.time_until_release(start + 1300ms) is none
}

// Above 64, the window groups requests that are close in time.
test "the whole limit can be used, and no more, second after second" {
  rate = each(1, 2, 64, 65, 1000)
  var pace = Pace.new(rate), now = Clock.monotonic()
  for _ in 0..3 {
    while pace.has_room(now) { pace.begin(now) }
    expect pace.in_flight == rate
    for _ in 0..rate {
      now += 100us
      pace.end(now)
      expect not pace.has_room(now)
    }

    now += 1s
  }
}

type SmallRate = Int where 1 <= it <= 4
type Tenths = Int where 0 <= it <= 12
type Step = begin | send_oldest | end_oldest | pass(Tenths)

test "however late each request leaves, no second has too many" (
  rate: SmallRate,
  steps: List<Step>,
) {
  var pace = Pace.new(rate), now = Clock.monotonic(), unsent = 0, sends = List<MonotonicTime>()
  for step in steps {
    match step {
      :begin => if pace.has_room(now) {
        pace.begin(now)
        unsent += 1
      }
      :send_oldest => if unsent > 0 {
        unsent -= 1
        sends.push(now)
      }
      :end_oldest => if pace.in_flight > unsent { pace.end(now) }
      :pass(tenths) => now += 100ms * tenths
    }

    expect sends.count(sent => now - sent < 1s) <= rate
  }
}
