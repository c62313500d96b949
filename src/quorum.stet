// Whose word it takes for a name to be missing. A server is known by its place in the operator's
// list.

pub type Count = Int where it >= 1

// It takes a 404 from `size` different servers, or from any one of `origins`.
pub data Quorum { size: Count = 1, origins: Set<Int> = Set() }

// `missing_at` has each server that has answered 404, once.
pub fn Quorum.is_met_by(self, missing_at: [Int]) -> Bool {
  claim result == (missing_at.size >= @size or any server in missing_at { @origins.has(server) })

  missing_at.size >= @size or missing_at.any(server => @origins.has(server))
}
