// Scripted servers for the tests in this folder, and what they see of each attempt.
import fake_net
import test_peers { Step, response_steps }
import ../pace { Rate }

pub const first_port = 8000

pub type Milliseconds = Int where 0 <= it <= 6000

// A reply that begins with its head and half of its record. The rest comes that much later, if
// ever.
pub data Halves { head_ms: Milliseconds, rest_ms: Milliseconds? }

// What a server does with one request.
pub type Reaction =
  | reply(Milliseconds)
  | in_halves(Halves)
  | not_found(Milliseconds)
  | forbidden(Milliseconds)
  | gone(Milliseconds)
  | unavailable
  | hang_up
  | ignore

// Two hosts that aren't listed.
pub const elsewhere = -1
pub const further_off = -2

// One redirect of a trip, to a server or `elsewhere`.
pub data Leg { after_ms: Int, to: Int = elsewhere, is_https: Bool = false }

// A time in which a server meets each request with `reaction`. With none it stalls, and then gives
// every record.
pub data Outage { from_ms: Int, to_ms: Int, reaction: Reaction? = none }

// A server goes through `script`, and then starts it again, but `special` is what it does with
// every request for some names. The last of its `dials` repeats. It goes through `trips` in the
// same way, for the redirects that come before each reaction.
pub data Fake {
  script: List<Reaction>,
  special: (List<Text>, Reaction)? = none,
  outage: Outage? = none,
  rate: Rate = 1000,
  dials: List<fake_net.ConnectOutcome> = [],
  trips: List<List<Leg>> = [[]],
}

pub fn Fake.reaction(self, name: Str, earlier_requests: Int, at_ms: Int) -> Reaction {
  if @outage is some(outage) and outage.from_ms <= at_ms < outage.to_ms {
    return outage.reaction else :reply(outage.to_ms - at_ms)
  }

  if @special is some((names, reaction)) and names.has(name) { return reaction }
  @script[earlier_requests % @script.size]
}

pub const dead = Fake { script: [:ignore], rate: 100 }
pub const refusing = Fake { script: [:ignore], rate: 100, dials: [:refused(:not_listening)] }
pub const healthy = Fake { script: [:reply(400)], rate: 100 }

pub fn lacking(delay: Milliseconds) -> Fake { Fake { script: [:not_found(delay)], rate: 100 } }

// A server whose every attempt takes these redirects, and then meets this reaction.
pub fn moved(legs: List<Leg>, reaction: Reaction, rate: Rate = 100) -> Fake {
  Fake { script: [reaction], rate, trips: [legs] }
}

// A redirect to a host that isn't listed.
pub fn after(after_ms: Int) -> Leg { Leg { after_ms } }

// A redirect to this server, after 10 ms.
pub fn to(server: Int) -> Leg { Leg { after_ms: 10, to: server } }

pub fn halves(head_ms: Milliseconds, rest_ms: Milliseconds?) -> Reaction {
  :in_halves(Halves { head_ms, rest_ms })
}

// An attempt as its server saw it. `legs` are the redirects that come before its reaction, and
// `allowed` is how many of those may be followed.
pub data Arrival {
  server: Int,
  name: Text,
  at_ms: Int,
  reaction: Reaction,
  legs: List<Leg>,
  allowed: Int,
}

// What the host that has the attempt after that many redirects does with it. `number` is its place
// among the arrivals.
pub fn Arrival.steps(self, number: Int, redirects: Int) -> List<Step> {
  leg = @legs.get(redirects) else return steps_for(@reaction, record_at(@server, @name))
  location = address_of(leg, number, redirects + 1)
  head = "HTTP/1.1 302 Found\r\nlocation: {location}\r\ncontent-length: 0\r\n\r\n"
  [test_peers.send(leg.after_ms, head), Step { action: :close }]
}

pub fn address_of(leg: Leg, number: Int, redirects: Int) -> Text {
  if leg.is_https { return "https://mirror:443/" }  // Nothing listens there.
  "http://mirror:{first_port + leg.to}/moved/{number}/{redirects}"
}

pub fn Arrival.has_record(self) -> Bool { @reaction is :reply(_) | :in_halves(_) }

// How long its requests took together to reach an answer or an error, if they did.
pub fn Arrival.length_ms(self) -> Int? {
  redirects_ms = @legs.first_items(@allowed + 1).sum(leg => leg.after_ms)
  if @legs.size > @allowed { return redirects_ms }
  match @reaction {
    :reply(delay) | :not_found(delay) | :forbidden(delay) | :gone(delay) => redirects_ms + delay
    :in_halves(halves) => redirects_ms + halves.head_ms + try halves.rest_ms
    :unavailable | :hang_up => redirects_ms + 5
    :ignore => none
  }
}

// How long its server took to answer it, if it did.
pub fn Arrival.delay_ms(self) -> Int? {
  if @legs.size <= @allowed and (@has_record() or @reaction is :not_found(_)) {
    @length_ms()
  } else {
    none
  }
}

pub fn Arrival.is_denial(self) -> Bool { @reaction is :not_found(_) and @delay_ms() is not none }

// The host that the trip ends at.
pub fn Arrival.source(self) -> Int { @legs.last()?.to else @server }

pub fn Arrival.answered_at_ms(self) -> Int? { @at_ms + try @delay_ms() }

pub fn record_at(server: Int, name: Str) -> Text { "{name} from {server}" }

fn steps_for(reaction: Reaction, record: Str) -> List<Step> {
  match reaction {
    :reply(delay) => response_steps(delay, 200, record)
    :in_halves(halves) => {
      head = "HTTP/1.1 200 OK\r\ncontent-length: {record.size}\r\n\r\n"
      first = test_peers.send(halves.head_ms, head + record[..record.size / 2])
      rest_ms = halves.rest_ms else return [first]
      [first, test_peers.send(rest_ms, record[record.size / 2..]), Step { action: :close }]
    }
    :not_found(delay) => response_steps(delay, 404, "")
    :forbidden(delay) => response_steps(delay, 403, "")
    :gone(delay) => response_steps(delay, 410, "")
    :unavailable => response_steps(5, 503, "")
    :hang_up => [Step { after_ms: 5, action: :close }]
    :ignore => []
  }
}
