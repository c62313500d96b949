// What the tests' generated batches are made of.
import fake_net
import ../quorum { Quorum }
import ./fake_servers { Fake, Leg, Milliseconds, Reaction, after, further_off, moved }
import ./runs { timing }

pub type SmallRate = Int where 1 <= it <= 4
pub type Few = Int where 1 <= it <= 3
pub type BatchSize = Int where 0 <= it <= 8

pub type Pause = Int where 0 <= it <= 1000

// Three are one too many for the generated batches.
pub type Pauses = List<Pause> where it.size <= 3

pub type DeadCount = Int where 1 <= it <= 17
pub type CacheSize = Int where 1 <= it <= 18

pub type Crowd = Int where 1 <= it <= 8

pub type Short = Int where 1 <= it <= 1000
pub type Position = Int where 0 <= it <= 7

pub type Prompt = Int where 0 <= it < timing.floor.ms()

// Where a redirect leads, among three servers and the hosts that aren't listed.
pub type Target = Int where further_off <= it <= 2

// Three of these are less than the floor.
pub type Quick = Int where 0 <= it <= 66

// A server that may do anything, though it only redirects to a host that isn't listed.
pub data Drawn {
  script: List<Reaction>,
  last: Reaction,
  rate: SmallRate,
  connect_ms: List<Milliseconds>,
  trips: List<Pauses>,
}

pub fn Drawn.fake(self) -> Fake {
  dials = @connect_ms.map(delay => fake_net.ConnectOutcome.delay(delay))
  trips = @trips.map(pauses => pauses.map(pause => after(pause)))
  Fake { script: @script + [@last], rate: @rate, dials, trips: trips + [[]] }
}

pub data DrawnQuorum { size: Few, is_origin: [Bool; 3] }

pub fn DrawnQuorum.among(self, server_count: Few) -> Quorum {
  servers = List.filled_by(server_count, server => server)
  Quorum { size: min(@size, server_count), origins: Set.of(servers.filter(at => @is_origin[at])) }
}

// A server that gives every record within the floor, after up to two redirects.
pub data Relay { rate: SmallRate, requests: Few, each_ms: Quick, targets: [Target; 2] }

pub fn Relay.fake(self) -> Fake {
  legs = @targets[..@requests - 1].map(to => Leg { after_ms: @each_ms, to })
  moved(legs, :reply(@each_ms), @rate)
}
