test "requests leave some files for the runtime, and half of them for TLS if any server is https" {
  (max_files, plain, secure) = each((1024, 1008, 496), (36, 20, 2), (34, 18, 1), (10, 1, 1))
  Process.resource_limit.answer_next(:ok(max_files, max_files))
  expect max_open([web.site("http://other")]) == plain

  Process.resource_limit.answer_next(:ok(max_files, max_files))
  expect max_open([web.site("http://other"), web.site("https://mirror")]) == secure
}
