// A model of which answers settle a name. It's written from README.md, and not from the code.
import ../batch { Lookup }
import ../quorum { Quorum }
import ./fake_servers { Arrival }
import ./runs { Run, ceiling_ms }

// README.md's rule, for the answers to one name that have counted so far.
pub fn is_settled(heard: [Arrival], quorum: Quorum, listed: Int) -> Bool {
  heard.any(answer => answer.has_record() or quorum.origins.has(answer.server))
    or Set.of(heard.map(answer => answer.source())).size >= quorum.size
    or Set.of(heard.map(answer => answer.server)).size == listed
}

// Returns those of one name's requests whose answers count, in the order that those come.
pub fn answers_heard(requests: [Arrival], quorum: Quorum, listed: Int) -> List<Arrival> {
  var heard = List<Arrival>()
  in_time = requests.filter(request => request.delay_ms() is some(delay) and delay < ceiling_ms)
  for request in in_time.sorted_by(each => each.answered_at_ms() else 0) {
    if is_settled(heard, quorum, listed) { break }
    if heard.all(earlier => earlier.server != request.server) { heard.push(request) }
  }

  heard
}

// Each server in `missing_at` counts for one of its 404s, and this doesn't need to know which.
pub fn expect_missing_just_if_settled(run: Run, lookup: Lookup, quorum: Quorum) {
  var ways: List<List<Arrival>> = [[]]
  for server in lookup.missing_at {
    denials = run.arrivals.filter(
      each => each.name == lookup.name and each.server == server and each.is_denial()
    )
    ways = ways.flat_map(way => denials.map(denial => way + [denial]))
  }

  is_missing = lookup.verdict is :answer(:no_such_record)
  expect ways.any(way => is_settled(way, quorum, run.results.servers.size) == is_missing)
}

// True if two of these are answered in the same millisecond, or one is just at the ceiling.
pub fn has_tie(requests: [Arrival]) -> Bool {
  times = requests.filter_map(request => request.answered_at_ms())
  Set.of(times).size < times.size or requests.any(request => request.delay_ms() == ceiling_ms)
}
