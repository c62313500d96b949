// The estimates of the most recently used servers. A server is known by its place in the
// operator's list.
import lru
import ./estimate { Estimate, Observation, Timing }

pub type Capacity = Int where it >= 1

// Uses of the cache are numbered from 0, and `last_use` is this server's latest.
data Kept { estimate: Estimate, last_use: Int }

pub type Cache {
  pub readonly timing: Timing,
  pub readonly capacity: Capacity,
  recent: lru.Lru<Int, Kept>,
  uses: Int = 0,
}
  claim @recent.entries.size <= @capacity
  claim every entry in @recent.entries { @timing.allows(entry.value.estimate.wait) }
  claim every entry in @recent.entries { entry.value.last_use < @uses and lru.never_expires(entry) }
  claim lru.is_well_formed(@recent) and lru.is_within_limits(@recent)
  claim @recent.max_entries == @capacity and @recent.max_weight == 0

pub fn Cache.new(timing: Timing, capacity: Capacity) -> Cache {
  claim result.timing == timing and result.capacity == capacity
  claim result.size() == 0 and every server: Int { not result.has(server) }

  Cache { timing, capacity, recent: lru.Lru.new(max_entries: capacity, max_weight: 0) }
}

pub fn Cache.has(self, server: Int) -> Bool { @recent.peek_index(server) is not none }

pub spec fn Cache.size(self) -> Int { @recent.entries.size }

pub fn Cache.is_full(self) -> Bool { @recent.size() >= @capacity }

// Looking at a server doesn't count as using it.
pub fn Cache.estimate(self, server: Int) -> Estimate {
  claim @timing.allows(result.wait)
  claim if not @has(server) { result == Estimate.initial(@timing) }

  index = @recent.peek_index(server) else return Estimate.initial(@timing)
  @recent.entries[index].value.estimate
}

spec fn Cache.last_use(self, server: Int) -> Int { lru.value_of(@recent, server)?.last_use else -1 }

// True if every other server in the cache has been used since this one was.
spec fn Cache.is_oldest(self, server: Int) -> Bool {
  every other: Int {
    if other != server and @has(other) { @last_use(server) < @last_use(other) }
  }
}

// True if this server's estimate and last use are as in `before`, or it's in neither cache.
spec fn Cache.keeps(self, before: Cache, server: Int) -> Bool {
  lru.value_of(@recent, server) == lru.value_of(before.recent, server)
}

// True if this is `before` after one use of the server `used`, whatever that did to its estimate.
// It's now the most recently used. Every other is left alone, except that the least recently used
// one is dropped if a new server needs its room.
pub spec fn Cache.is_after_use(self, before: Cache, used: Int) -> Bool {
  needs_room = not before.has(used) and before.size() == before.capacity
  @timing == before.timing
    and @capacity == before.capacity
    and @has(used)
    and @size() == before.size() + (if before.has(used) or needs_room { 0 } else { 1 })
    and (every other: Int {
      if other != used and @has(other) { @last_use(other) < @last_use(used) }
    })
    and every other: Int {
      other == used
        or @keeps(before, other)
        or (needs_room and before.is_oldest(other) and not @has(other))
    }
}

// Makes this the most recently used server, which may drop the least recently used one.
pub fn Cache.mark_used(edit self, server: Int) {
  claim @is_after_use(old self, server) and @estimate(server) == (old self).estimate(server)

  @store(server, @estimate(server))
}

// This also counts as a use.
pub fn Cache.record(edit self, server: Int, observation: Observation) {
  claim @is_after_use(old self, server)
  claim @estimate(server) == (old self).estimate(server).after(observation, @timing)

  @store(server, @estimate(server).after(observation, @timing))
}

// `put` alone would do, but it only promises to keep the other entries if the key is new and fits.
fn Cache.store(edit self, server: Int, estimate: Estimate) {
  proved require @timing.allows(estimate.wait)
  claim @is_after_use(old self, server) and @estimate(server) == estimate

  if @has(server) { @forget(server) } else if @is_full() { @drop_oldest() }
  @add(server, estimate)
}

fn Cache.add(edit self, server: Int, estimate: Estimate) {
  proved require @timing.allows(estimate.wait) and not @has(server) and @size() < @capacity
  claim @timing == old @timing and @capacity == old @capacity
  claim @size() == (old self).size() + 1 and @has(server) and @estimate(server) == estimate
  claim every other: Int { other == server or @keeps(old self, other) }
  claim every other: Int {
    if other != server and @has(other) { @last_use(other) < @last_use(server) }
  }

  _ = @recent.put(server, Kept { estimate, last_use: @uses }, weight: 0)
  @uses += 1
}

fn Cache.forget(edit self, server: Int) {
  proved require @has(server)
  claim @timing == old @timing and @capacity == old @capacity
  claim @size() == (old self).size() - 1 and not @has(server)
  claim every other: Int { other == server or @keeps(old self, other) }

  @recent.remove(server)
}

fn Cache.drop_oldest(edit self) {
  claim @timing == old @timing and @capacity == old @capacity
  claim @size() == (old self).size() - 1
  claim every server: Int {
    @keeps(old self, server) or ((old self).is_oldest(server) and not @has(server))
  }

  (_, dropped) = @recent.pop_oldest() else panic("a full cache has an entry")

  // lru's order of use isn't proved, so its choice is checked.
  if @recent.entries.any(entry => entry.value.last_use <= dropped.last_use) {
    panic("lru drops the least recently used entry")
  }
}
