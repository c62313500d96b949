// Whose word it takes for a name to be missing. A server is known by its place in the operator's
// list.
import ./identity { Source }

pub type Count = Int where it >= 1

// It takes a 404 from `size` different sources, or through any one of `origins`, or through every
// server.
pub data Quorum { size: Count = 1, origins: Set<Int> = Set() }

// `missing_at` has each server that has answered 404, once, and `sources` is where those came from.
pub fn Quorum.is_met_by(self, missing_at: [Int], sources: Set<Source>, server_count: Int) -> Bool {
  claim result
    == (sources.size >= @size
      or missing_at.size == server_count
      or any server in missing_at { @origins.has(server) })

  sources.size >= @size
    or missing_at.size == server_count
    or missing_at.any(server => @origins.has(server))
}
