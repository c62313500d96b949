// Runs a whole batch against scripted servers on a simulated network, and reads what came of it.
import fake_net
import sim
import test_peers { with_peers }
import web
import ../batch { Mirror, Parallel, Results }
import ../estimate { Timing }
import ../outcome { Verdict }
import ../quorum { Quorum }
import ../room { MaxOpen, Room }
import ../scheduler { Policy }
import ./fake_servers { Arrival, Fake, elsewhere, first_port, further_off }

pub const floor_ms = 200
pub const ceiling_ms = 5000
pub const timing = Timing { initial: 300ms, floor: 1ms * floor_ms, ceiling: 1ms * ceiling_ms }
pub const policy = Policy { timing, cache_size: 8, attempts: 4, redirects: 2 }

// The program's own defaults.
pub const defaults = Policy {
  timing: Timing { ..timing, ceiling: 10s },
  cache_size: 16,
  attempts: 4,
  redirects: 5,
}

pub fn confirming(size: quorum.Count, origins: [Int] = []) -> Policy {
  Policy { ..defaults, quorum: Quorum { size, origins: Set.of(origins) } }
}

// A URL's port can't be computed.
fn site_of(server: Int) -> web.Site {
  urls: List<Url> = [
    "http://mirror:8000", "http://mirror:8001", "http://mirror:8002", "http://mirror:8003",
    "http://mirror:8004", "http://mirror:8005", "http://mirror:8006", "http://mirror:8007",
    "http://mirror:8008", "http://mirror:8009", "http://mirror:8010", "http://mirror:8011",
    "http://mirror:8012", "http://mirror:8013", "http://mirror:8014", "http://mirror:8015",
    "http://mirror:8016", "http://mirror:8017",
  ]
  web.site(urls[server]) catch e { panic("a mirror has a bad URL: {e}") }
}

pub fn url_of(server: Int) -> Text { "mirror {server}" }

// A request as it left the tool.
pub data Departure { server: Int, at_ms: Int }

// A request has left once all of it has been written.
fn departures_in(traffic: [fake_net.Traffic]) -> List<Departure> {
  var departures = List<Departure>(), written = Map<Int, List<u8>>()
  for event in traffic {
    (:client, :sent(bytes)) = (event.side, event.kind) else continue
    edit unfinished = written.get_or_insert(event.connection, [])
    unfinished.extend(bytes)
    while test_peers.read_http_message(edit unfinished) is not none {
      departures.push(Departure { server: event.port - first_port, at_ms: event.at })
    }
  }

  departures
}

// A request that a redirect led to, as its host saw it. `attempt` is a place among the arrivals.
pub data Hop { server: Int, at_ms: Int, attempt: Int }

pub data Run {
  results: Results,
  took: Duration,
  arrivals: List<Arrival>,
  hops: List<Hop>,
  departures: List<Departure>,
}

// Like `play`, with no delays but those in the scripts, so that times are exact.
pub fn run_batch(
  fakes: [Fake],
  count: Int,
  parallel: Parallel = 1,
  rules: Policy = policy,
  sockets: MaxOpen = 1000,
  dials_elsewhere: List<fake_net.ConnectOutcome> = [],
) -> Run {
  sim.set_max_delay(0ms)
  fake_net.Network.set_faults(fake_net.no_faults)
  play(fakes, count, parallel, rules, sockets, dials_elsewhere)
}

// Looks up the names n0, n1 and so on.
pub fn play(
  fakes: [Fake],
  count: Int,
  parallel: Parallel,
  rules: Policy,
  sockets: MaxOpen = 1000,
  dials_elsewhere: List<fake_net.ConnectOutcome> = [],
) -> Run {
  var mirrors = List<Mirror>(), servers = List<test_peers.Server>(), arrivals = List<Arrival>()
  for server, fake in fakes {
    own: Text = "mirror:{first_port + server}"
    mirrors.push(Mirror {
      url: url_of(server),
      identity: own,
      site: site_of(server),
      rate: fake.rate,
    })

    servers.push(test_peers.Server { port: first_port + server, dials: fake.dials })
  }

  servers.push(test_peers.Server { port: first_port + elsewhere, dials: dials_elsewhere })
  servers.push(test_peers.Server { port: first_port + further_off })

  var hops = List<Hop>()
  names: List<Text> = List.filled_by(count, at => "n{at}")
  played = with_peers(
    24h,
    servers,
    [],
    (event, received) => {
      request = test_peers.read_http_message(edit received) else return []
      name = (request.words().get(1) else panic("a request has a path")).trim_prefix("/")
      server = event.port - first_port
      if name.split('/').filter_map(part => part.to_int()) is [attempt, redirects] {
        hops.push(Hop { server, at_ms: event.at_ms, attempt })
        return arrivals[attempt].steps(attempt, redirects)
      }

      fake = fakes[server]
      earlier = arrivals.count(arrival => arrival.server == server)
      reaction = fake.reaction(name, earlier, event.at_ms)
      legs = fake.trips[earlier % fake.trips.size]
      arrivals.push(Arrival {
        server,
        name,
        at_ms: event.at_ms,
        reaction,
        legs,
        allowed: rules.redirects,
      })

      arrivals[arrivals.size - 1].steps(arrivals.size - 1, 0)
    },
    () => {
      start = Clock.monotonic()
      results = batch.run(mirrors, names, rules, parallel, Room.new(sockets, max(sockets / 2, 1)))
      (results, Clock.monotonic() - start)
    },
  )

  (results, took) = played.result else panic("the batch never ended")
  Run { results, took, arrivals, hops, departures: departures_in(played.traffic) }
}

// When each attempt arrived.
pub fn Run.times(self) -> List<Int> { @arrivals.map(arrival => arrival.at_ms) }

// The server of each attempt.
pub fn Run.route(self) -> List<Int> { @arrivals.map(arrival => arrival.server) }

// A server's estimate, variance, wait and failures.
pub fn Run.numbers(self, server: Int) -> (Duration, Duration, Duration, Int) {
  summary = @results.servers[server]
  (summary.estimate.smoothed, summary.estimate.variance, summary.estimate.wait, summary.failures)
}

pub fn Run.found_all(self) -> Bool {
  @results.lookups.all(lookup => lookup.verdict is :answer(:record(_, _, _)))
}

// How the first name ended, at which server, and which servers had answered 404 for it.
pub fn Run.verdict(self) -> (Verdict, Text, List<Int>) {
  lookup = @results.lookups[0]
  (lookup.verdict, lookup.server, lookup.missing_at)
}

pub fn Run.requests(self) -> List<Int> { @results.servers.map(summary => summary.requests) }

pub fn Run.failures(self) -> List<Int> { @results.servers.map(summary => summary.failures) }

fn most_in_a_second(times_ms: [Int]) -> Int {
  times_ms.map(start => times_ms.count(time => start <= time < start + 1000)).max() else 0
}

// The most requests that reached this server in any one second.
pub fn Run.peak_rate(self, server: Int) -> Int {
  attempts = @arrivals.filter(each => each.server == server).map(each => each.at_ms)
  most_in_a_second(attempts + @hops.filter(each => each.server == server).map(each => each.at_ms))
}

// The most that were sent to it. That's the same, unless some were held up on their way.
pub fn Run.peak_sent(self, server: Int) -> Int {
  most_in_a_second(@departures.filter(each => each.server == server).map(each => each.at_ms))
}
