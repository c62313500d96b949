import net { ProcessCounters }

test "requests leave some files for the runtime, and half of them for TLS if any server is https" {
  (max_files, plain, secure) = each((1024, 1008, 496), (36, 20, 2), (34, 18, 1), (10, 1, 1))
  Process.resource_limit.answer_next(:ok(max_files, max_files))
  expect max_open([web.site("http://other")]) == plain

  Process.resource_limit.answer_next(:ok(max_files, max_files))
  expect max_open([web.site("http://other"), web.site("https://mirror")]) == secure
}

type FileCount = Int where 0 <= it <= 2000

// A handshake can need two files. A process has 8 open by itself.
test "requests fit in the files that are free, however many were inherited" (
  inherited: FileCount,
  free: FileCount,
  has_tls: Bool,
) {
  (open, files_each) = (8 + inherited, if has_tls { 2 } else { 1 })
  Process.resource_limit.answer_next(:ok(open + free, open + free))
  ProcessCounters.measure.answer_next(open)
  requests = max_open([web.site(if has_tls { "https://mirror" } else { "http://mirror" })])
  expect requests == 1 or requests * files_each <= free - 8
  expect requests >= free / files_each - 16
}

test "the first redirect to https takes room away, and later ones don't" {
  var room = Room.new(5, 2)
  for _ in 0..3 { room.occupy() }
  expect room.is_left() and not room.allow_for_tls()

  room.vacate()
  expect room.allow_for_tls() and not room.is_left()

  room.vacate()
  expect room.allow_for_tls() and room.is_left()
}
