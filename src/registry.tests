import fake_net
import sim
import test_peers { Step, response_steps, send, with_peers }

// `asked_at` has the time of each call of `pass`.
shared type FakeGate { is_open: Bool = true, asked_at: List<MonotonicTime> = [], sent: Int = 0 }

FakeGate is Gate {
  fn pass(edit self) -> Bool {
    @asked_at.push(Clock.monotonic())
    @is_open
  }

  fn mark_sent(edit self) { @sent += 1 }
}

with fake_net, Gate = FakeGate {}

data Exchange { outcome: Outcome, took: Duration, request_lines: List<Text> }

// Asks a server that takes these steps when it gets a request, and waits 500 ms for it.
fn exchange(steps: [Step], name: Str = "a", dials: List<fake_net.ConnectOutcome> = []) -> Exchange {
  sim.set_max_delay(0ms)
  fake_net.Network.set_faults(fake_net.no_faults)
  site = web.site("http://mirror:80/records")
  var request_lines = List<Text>()
  run = with_peers(
    1m,
    [test_peers.Server { port: 80, dials }],
    [],
    (_, received) => {
      request = test_peers.read_http_message(edit received) else return []
      request_lines.push(request.lines()[0])
      copy steps
    },
    () => {
      start = Clock.monotonic()
      outcome = ask(site, name, 500ms)
      (outcome, Clock.monotonic() - start)
    },
  )

  (outcome, took) = run.result else panic("the request never ended")
  Exchange { outcome, took, request_lines }
}

const close = Step { action: :close }
const half_a_reply = "HTTP/1.1 200 OK\r\ncontent-length: 8\r\n\r\nhalf"

test "a 200 is the record, and the name is escaped in the path" {
  expect exchange(response_steps(30, 200, "v=1"), name: "a b/c?d") == Exchange {
    outcome: :answer(:record(copy "v=1".bytes, false)),
    took: 30ms,
    request_lines: ["GET /records/a%20b%2Fc%3Fd HTTP/1.1"],
  }
}

test "a 404 is an answer, and any other status is an error" {
  expect exchange(response_steps(0, 404, "")).outcome == :answer(:no_such_record)

  status = each(206, 301, 403, 429, 500, 503)
  result = exchange(response_steps(0, status, ""))
  expect result.outcome == :error("it responded with status {status}")
  expect result.request_lines.size == 1
}

test "the wait covers connecting, the headers and the body" {
  drip = [send(0, half_a_reply), send(300, "."), send(300, "..."), close]
  for result in [
    exchange([], dials: [:silent]),
    exchange(response_steps(300, 200, "late"), dials: [:delay(300)]),
    exchange([]),
    exchange(drip),
  ] {
    expect result.outcome == :timeout and result.took == 500ms
  }
}

test "a broken reply is an error, and the request isn't sent again" {
  for result in [
    exchange([close]),
    exchange([Step { action: :reset }]),
    exchange([send(0, half_a_reply), close]),
    exchange([send(0, "not HTTP\r\n\r\n"), close]),
  ] {
    expect result.outcome is :error(_) and result.request_lines.size == 1
  }
}

test "the gate is asked once the request has connected" {
  start = Clock.monotonic()
  expect exchange(response_steps(30, 200, "v=1"), dials: [:delay(200)]).outcome is :answer(_)
  expect Gate.asked_at == [start + 200ms] and Gate.sent == 1
}

test "a request doesn't leave through a closed gate" {
  Gate.is_open = false
  result = exchange(response_steps(30, 200, "v=1"))
  expect result.outcome is :error(_) and result.request_lines.is_empty() and Gate.sent == 0
}

// Makes three requests, a millisecond apart, to a server that takes 400 ms. Each calls `prepare`
// first, with its number. Returns how long it took for all of them to be answered.
fn time_three(site: web.Site, prepare: concurrent fn(Int)) -> Duration {
  sim.set_max_delay(0ms)
  fake_net.Network.set_faults(fake_net.no_faults)
  run = with_peers(
    1m,
    [test_peers.Server { port: 80 }],
    [],
    (_, received) => {
      if test_peers.read_http_message(edit received) is none { return [] }
      response_steps(400, 404, "")
    },
    () => {
      start = Clock.monotonic()
      outcomes = tasks.map_index(3, at => {
        _ = tasks.sleep(1ms * at)
        prepare(at)
        ask(site, "a", 500ms)
      })

      (outcomes, Clock.monotonic() - start)
    },
  )

  (outcomes, took) = run.result else panic("the requests never ended")
  expect outcomes == List.filled(3, Outcome.answer(:no_such_record))
  took
}

test "a request that finds no socket waits for another to close, and then gets its whole limit" {
  site = web.site("http://mirror:80/records")
  expect time_three(site, at => if at > 0 { Net.connect.answer_next(:too_many) }) == 1200ms
}

test "with no other request to wait for, having no socket is an error" {
  Net.connect.answer_next(:too_many)
  result = exchange([])
  expect result.outcome is :error(_) and result.took == 0s
}

test "a record comes through whole up to 16 MiB, and a larger one is an error" {
  largest = "x".repeat(16 << 20)
  outcome = exchange(response_steps(0, 200, largest)).outcome
  expect outcome is :answer(:record(body, false)) and body == largest.bytes
  expect exchange(response_steps(0, 200, largest + "x")).outcome is :error(_)
}

test "a record with no length is marked" {
  expect exchange([send(0, "HTTP/1.0 200 OK\r\n\r\nv=1"), close]).outcome
    == :answer(:record(copy "v=1".bytes, true))
}

test "a name can't climb out of the server's path" {
  expect not can_ask_for(each("", ".", "..", "a/../b"))
  expect can_ask_for(each("a.example", "10.0.0.0/8", "..a", "é", "50%", "a".repeat(100_000)))
}

// What has a meaning in a path, before or after it's decoded.
const pieces: List<Text> = [
  "a",
  "é",
  ".",
  "..",
  "/",
  "\\",
  ";",
  "?",
  "#",
  " ",
  "\u{0}",
  "%",
  "%25",
  "%2e",
  "%2F",
  "%00",
  "%C0",
]

type Piece = Int where 0 <= it < pieces.size
type Spelling = List<Piece> where 1 <= it.size <= 4

test "a name is accepted just when it can be sent, and it arrives as itself" (spelling: Spelling) {
  name = spelling.map(piece => pieces[piece]).join("")
  sent = exchange(response_steps(0, 404, ""), name).request_lines
  expect sent.size == if can_ask_for(name) { 1 } else { 0 }
  for line in sent {
    expect line.percent_decode() == concat(["GET /records/{name} HTTP/1.1"])
  }
}
