import ./estimate { Estimate, Timing }
import ./outcome { Verdict }

fn line_for(verdict: Verdict) -> Text {
  line = name_line(Lookup { name: "a", server: "s", verdict })
  line.strip_suffix("\n") else panic("a line ends with a newline")
}

test "each verdict has its line" {
  expect line_for(:answer(:record(copy "v=1\n".bytes, false, none)))
    == `{"name":"a","status":"found","server":"s","record":"v=1\n"}`
  expect line_for(:answer(:record([], true, none)))
    == `{"name":"a","status":"found","server":"s","record":"","may_be_cut_short":true}`
  expect line_for(:answer(:record([0xff, 0], false, none)))
    == `{"name":"a","status":"found","server":"s","record_base64":"/wA="}`
  expect line_for(:answer(:no_such_record)) == `{"name":"a","status":"missing","server":"s"}`
  expect line_for(:unconfirmed) == `{"name":"a","status":"unconfirmed","server":"s"}`
  expect line_for(:unanswered(:timeout))
    == `{"name":"a","status":"unanswered","server":"s","error":"the wait ran out"}`
  expect line_for(:unanswered(each(:error("why"), :rejection("why"))))
    == `{"name":"a","status":"unanswered","server":"s","error":"why"}`
}

test "a record that came by a redirect has its address, after its server" {
  expect line_for(:answer(:record(copy "v=2".bytes, false, "http://cdn/blob/7")))
    == `{"name":"a","status":"found","server":"s",`
      + `"fetched_from":"http://cdn/blob/7","record":"v=2"}`
}

test "the servers that lacked a record end its line" {
  lookup = Lookup { name: "a", server: "s", verdict: :answer(:record([], true, none)) }
  expect name_line(lookup, ["t", "u"])
    .ends_with(`"may_be_cut_short":true,"missing_at":["t","u"]}` + "\n")
}

test "any record stays on its line, and reads back exactly" (body: List<u8>) {
  text = line_for(:answer(:record(body, false, none)))
  expect text.bytes.all(byte => byte >= ' ')

  line = json.decode<NameLine>(text)
  if line.record is some(record) {
    expect record.bytes == body
  } else {
    expect codec.from_base64(line.record_base64 else panic("there's no record")) == body
  }
}

test "a server's times are in milliseconds" {
  timing = Timing { initial: 300ms, floor: 200ms, ceiling: 5s }
  estimate = Estimate.initial(timing).after(:sample(12_346us), timing)
  expect server_line("s", Summary { estimate, is_cached: true, requests: 3, failures: 1 })
    == `{"server":"s","estimate_ms":12.346,"variance_ms":6.173,"wait_ms":200,`
      + `"failures":1,"requests":3,"cached":true}`
      + "\n"
}
