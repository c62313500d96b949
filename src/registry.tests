import fake_net
import sim
import test_peers { Step, response_steps, send, with_peers }

// `asked_at` has the time of each call of `may_leave`.
shared type FakeGate {
  is_open: Bool = true,
  is_held: Bool = false,
  asked_at: List<MonotonicTime> = [],
  sent: Int = 0,
}

FakeGate is Gate {
  fn is_duplicate(self) -> Bool { false }

  fn may_leave(edit self) -> Bool {
    @asked_at.push(Clock.monotonic())
    @is_open and not @is_held
  }

  fn mark_sent(edit self) { @sent += 1 }

  fn mark_receiving(self) {}

  fn hold(edit self) { @is_held = true }

  fn wait_to_resume(edit self, _next: Redirect?) -> Gate.wait_to_resume {
    if replace(edit @is_held, false) { :go } else { :stop }
  }
}

with fake_net, Gate = FakeGate {}

data Exchange { outcome: Outcome, took: Duration, request_lines: List<Text> }

// Asks a server that takes these steps when it gets a request, and waits 500 ms for it.
fn exchange(steps: [Step], name: Str = "a", dials: List<fake_net.ConnectOutcome> = []) -> Exchange {
  sim.set_max_delay(0ms)
  fake_net.Network.set_faults(fake_net.no_faults)
  site = web.site("http://mirror:80/records")
  var request_lines = List<Text>()
  run = with_peers(
    1m,
    [test_peers.Server { port: 80, dials }],
    [],
    (_, received) => {
      request = test_peers.read_http_message(edit received) else return []
      request_lines.push(request.lines()[0])
      copy steps
    },
    () => {
      start = Clock.monotonic()
      outcome = ask(site, name, 500ms, 0)
      (outcome, Clock.monotonic() - start)
    },
  )

  (outcome, took) = run.result else panic("the request never ended")
  Exchange { outcome, took, request_lines }
}

const close = Step { action: :close }
const half_a_reply = "HTTP/1.1 200 OK\r\ncontent-length: 8\r\n\r\nhalf"

test "a 200 is the record, and the name is escaped in the path" {
  expect exchange(response_steps(30, 200, "v=1"), name: "a b/c?d") == Exchange {
    outcome: :answer(:record(copy "v=1".bytes, false, none)),
    took: 30ms,
    request_lines: ["GET /records/a%20b%2Fc%3Fd HTTP/1.1"],
  }
}

test "a 404 is an answer, and with no redirects any other status is an error or a rejection" {
  expect exchange(response_steps(0, 404, "")).outcome == :answer(:no_such_record)

  status = each(206, 301, 400, 401, 403, 408, 410, 429, 499, 500, 503)
  result = exchange(response_steps(0, status, ""))
  reason: Text = "it responded with status {status}"
  is_rejection = status is 400 | 401 | 403 | 410 | 499
  expect result.outcome == :failed(if is_rejection { :rejection(reason) } else { :error(reason) })
  expect result.request_lines.size == 1
}

test "the wait covers connecting, the headers and the body" {
  drip = [send(0, half_a_reply), send(300, "."), send(300, "..."), close]
  for result in [
    exchange([], dials: [:silent]),
    exchange(response_steps(300, 200, "late"), dials: [:delay(300)]),
    exchange([]),
    exchange(drip),
  ] {
    expect result.outcome == :failed(:timeout) and result.took == 500ms
  }
}

test "a broken reply is an error, and the request isn't sent again" {
  for result in [
    exchange([close]),
    exchange([Step { action: :reset }]),
    exchange([send(0, half_a_reply), close]),
    exchange([send(0, "not HTTP\r\n\r\n"), close]),
  ] {
    expect result.outcome is :failed(:error(_)) and result.request_lines.size == 1
  }
}

test "the gate is asked once the request has connected" {
  start = Clock.monotonic()
  expect exchange(response_steps(30, 200, "v=1"), dials: [:delay(200)]).outcome is :answer(_)
  expect Gate.asked_at == [start + 200ms] and Gate.sent == 1
}

test "a request that the gate puts off leaves once, and then has its whole limit" {
  Gate.is_duplicate.answer_next(true)
  result = exchange(response_steps(200, 200, "v=1"), dials: [:delay(200)])
  expect result.outcome is :answer(_) and result.request_lines.size == 1 and result.took == 600ms
}

test "the gate is told once a record has begun to come, and of no other reply" {
  (head, is_record) = each(
    ("200 OK\r\ncontent-length: 8", true),
    ("200 OK\r\ntransfer-encoding: chunked", true),
    ("200 OK", true),
    ("103 Early Hints", false),
    ("103 Early Hints\r\nlink: </200>\r\n\r\nHTTP/1.0 200 OK", true),
    ("100 Continue\r\n\r\nHTTP/1.1 200", true),
    ("503 Busy\r\n\r\nHTTP/1.1 200 OK", false),
    ("206 Partial Content\r\ncontent-length: 8", false),
    ("404 Not Found\r\ncontent-length: 8", false),
    ("503 Busy\r\ncontent-length: 8", false),
  )

  reply: Text = "HTTP/1.1 {head}\r\n\r\n"
  cut = each(1, 11, 12, reply.size - 1)
  expect exchange([send(0, reply[..cut]), send(10, reply[cut..])]).outcome == :failed(:timeout)
  expect Gate.mark_receiving.calls.size == if is_record { 1 } else { 0 }
}

test "a request doesn't leave through a closed gate" {
  Gate.is_open = false
  result = exchange(response_steps(30, 200, "v=1"))
  expect result.outcome is :failed(:error(_)) and result.request_lines.is_empty() and Gate.sent == 0
}

// Makes three requests, a millisecond apart, to a server that takes 400 ms. Each calls `prepare`
// first, with its number. Returns how long it took for all of them to be answered.
fn time_three(site: web.Site, prepare: concurrent fn(Int)) -> Duration {
  sim.set_max_delay(0ms)
  fake_net.Network.set_faults(fake_net.no_faults)
  run = with_peers(
    1m,
    [test_peers.Server { port: 80 }],
    [],
    (_, received) => {
      if test_peers.read_http_message(edit received) is none { return [] }
      response_steps(400, 404, "")
    },
    () => {
      start = Clock.monotonic()
      outcomes = tasks.map_index(3, at => {
        _ = tasks.sleep(1ms * at)
        prepare(at)
        ask(site, "a", 500ms, 0)
      })

      (outcomes, Clock.monotonic() - start)
    },
  )

  (outcomes, took) = run.result else panic("the requests never ended")
  expect outcomes == List.filled(3, Outcome.answer(:no_such_record))
  took
}

test "a request that finds no socket waits for another to close, and then gets its whole limit" {
  site = web.site("http://mirror:80/records")
  expect time_three(site, at => if at > 0 { Net.connect.answer_next(:too_many) }) == 1200ms
}

test "with no other request to wait for, having no socket is an error" {
  Net.connect.answer_next(:too_many)
  result = exchange([])
  expect result.outcome is :failed(:error(_)) and result.took == 0s
}

test "a record comes through whole up to 16 MiB, and a larger one is an error" {
  largest = "x".repeat(16 << 20)
  outcome = exchange(response_steps(0, 200, largest)).outcome
  expect outcome is :answer(:record(body, false, none)) and body == largest.bytes
  expect exchange(response_steps(0, 200, largest + "x")).outcome is :failed(:error(_))
}

test "a record with no length is marked" {
  expect exchange([send(0, "HTTP/1.0 200 OK\r\n\r\nv=1"), close]).outcome
    == :answer(:record(copy "v=1".bytes, true, none))
}

test "a name can't climb out of the server's path" {
  expect not can_ask_for(each("", ".", "..", "a/../b"))
  expect can_ask_for(each("a.example", "10.0.0.0/8", "..a", "é", "50%", "a".repeat(100_000)))
}

// What has a meaning in a path, before or after it's decoded.
const pieces: List<Text> = [
  "a",
  "é",
  ".",
  "..",
  "/",
  "\\",
  ";",
  "?",
  "#",
  " ",
  "\u{0}",
  "%",
  "%25",
  "%2e",
  "%2F",
  "%00",
  "%C0",
]

type Piece = Int where 0 <= it < pieces.size
type Spelling = List<Piece> where 1 <= it.size <= 4

test "a name is accepted just when it can be sent, and it arrives as itself" (spelling: Spelling) {
  name = spelling.map(piece => pieces[piece]).join("")
  sent = exchange(response_steps(0, 404, ""), name).request_lines
  expect sent.size == if can_ask_for(name) { 1 } else { 0 }
  for line in sent {
    expect line.percent_decode() == concat(["GET /records/{name} HTTP/1.1"])
  }
}

fn moved(location: Str, status: u16 = 302) -> web.SendResult {
  :response(web.Response { status, headers: web.Headers.of([("Location", location)]) })
}

// `asked` has the address of each request.
data Trip { outcome: Outcome, asked: List<Text> }

// Asks for alpha, and gives each request the next of these results.
fn trip(
  results: [web.SendResult],
  max_redirects: MaxRedirects = 5,
  mirror: Url = "http://a/r?key=1",
) -> Trip {
  for sent in results { Http.send.answer_next(:ok(sent)) }
  earlier = Http.send.calls.size
  outcome = ask(web.site(mirror), "alpha", 500ms, max_redirects)
  Trip { outcome, asked: Http.send.calls[earlier..].map(call => copy Str(call.args.url)) }
}

fn found_at(address: Str) -> Outcome { :answer(:record(copy "v=2".bytes, false, address)) }

test "each kind of redirect is followed, with neither the name nor the mirror's query" {
  status: u16 = each(301, 302, 303, 307, 308)
  expect trip([moved("beta", status), moved("//cdn/7?v=2", status), web.reply(200, "v=2")])
    == Trip {
      outcome: found_at("http://cdn/7?v=2"),
      asked: ["http://a/r/alpha?key=1", "http://a:80/r/beta", "http://cdn:80/7?v=2"],
    }
}

test "no other status is followed, and none is when no redirects are allowed" {
  (status, allowed): (u16, MaxRedirects) = each((300, 5), (304, 5), (305, 5), (503, 5), (301, 0))
  expect trip([moved("/7", status)], allowed).outcome
    == :failed(:error("it responded with status {status}"))
}

test "a 404 or an error at the end of a trip is like any other" {
  expect trip([moved("/7"), web.reply(404)]).outcome == :answer(:no_such_record)
  expect trip([moved("/7"), web.reply(503)]).outcome
    == :failed(:error("it responded with status 503"))
}

test "one redirect too many is an error" {
  allowed: MaxRedirects = each(1..=10)
  redirects = List.filled(allowed, moved("/7"))
  expect trip(redirects + [web.reply(200, "v=2")], allowed).outcome == found_at("http://a/7")

  longer = trip(redirects + [moved("/7")], allowed)
  expect longer.outcome == refused(:too_many) and longer.asked.size == 1 + allowed
}

test "a redirect with no usable address is an error" {
  result = trip([each(web.reply(302), moved(""), moved("ftp://cdn/7"))])
  expect result.outcome == refused(:no_address) and result.asked.size == 1
}

test "a trip may go from http to https, and never back" {
  expect trip([moved("https://cdn/6"), moved("//a/7"), web.reply(200, "v=2")]).outcome
    == found_at("https://a/7")

  plain = moved(each("http://a/7", "HTTP://a:443/7"))
  expect trip([plain], mirror: "https://a/r").outcome == refused(:downgrade)
  expect trip([moved("HTTPS://cdn/6"), plain]).outcome == refused(:downgrade)
}

test "a redirect is held, and isn't followed without leave" {
  Gate.wait_to_resume.answer_next(:stop)
  expect trip([moved("/7")])
    == Trip { outcome: :failed(:timeout), asked: ["http://a/r/alpha?key=1"] }
  expect Gate.is_held
}

test "every refusal has the word redirect" {
  expect each(Refusal.all).message.words().has("redirect")
}

test "a relative redirect works however the mirror is spelled" {
  mirror: Url = each("http://a./r/", "http://A:80", "http://[::1]:8080/r?key=1")
  expect trip([moved("7"), web.reply(200, "v=2")], mirror: mirror).outcome is :answer(_)
}
