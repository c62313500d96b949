// The estimates of the most recently used servers. A server is known by its place in the
// operator's list.
import lru
import ./estimate { Estimate, Event, Timing }

pub type Capacity = Int where it >= 1

pub type Cache {
  pub readonly timing: Timing,
  pub readonly capacity: Capacity,
  recent: lru.Lru<Int, Estimate>,
}
  claim @recent.entries.size <= @capacity
  claim every entry in @recent.entries { @timing.allows(entry.value.wait) }
  claim lru.is_well_formed(@recent) and lru.is_within_limits(@recent)
  claim @recent.max_entries == @capacity and @recent.max_weight == 0

pub fn Cache.new(timing: Timing, capacity: Capacity) -> Cache {
  claim result.timing == timing and result.capacity == capacity
  claim every server: Int { not result.has(server) }

  Cache { timing, capacity, recent: lru.Lru.new(max_entries: capacity, max_weight: 0) }
}

pub fn Cache.has(self, server: Int) -> Bool { @recent.peek_index(server) is not none }

pub fn Cache.is_full(self) -> Bool { @recent.size() >= @capacity }

// Looking at a server doesn't count as using it.
pub fn Cache.estimate(self, server: Int) -> Estimate {
  claim @timing.allows(result.wait)
  claim if not @has(server) { result == Estimate.initial(@timing) }

  index = @recent.peek_index(server) else return Estimate.initial(@timing)
  @recent.entries[index].value
}

// True if every server but `used` has the estimate that it had in `before`, or has been dropped.
pub spec fn Cache.keeps_or_drops_others(self, before: Cache, used: Int) -> Bool {
  every other: Int {
    other == used or not @has(other) or @estimate(other) == before.estimate(other)
  }
}

// Makes this the most recently used server, which may drop the least recently used one.
pub fn Cache.mark_used(edit self, server: Int) {
  claim @timing == old @timing and @capacity == old @capacity
  claim @has(server) and @estimate(server) == (old self).estimate(server)
  claim @keeps_or_drops_others(old self, server)

  _ = @recent.put(server, @estimate(server), weight: 0)
}

// Applies the end of a request, which also counts as a use.
pub fn Cache.record(edit self, server: Int, event: Event) {
  claim @timing == old @timing and @capacity == old @capacity
  claim @has(server) and @estimate(server) == (old self).estimate(server).after(event, @timing)
  claim @keeps_or_drops_others(old self, server)

  _ = @recent.put(server, @estimate(server).after(event, @timing), weight: 0)
}
