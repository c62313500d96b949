// These tests run the real main on a simulated machine, against two fake mirrors.
import json
import server/scenarios {
  CommandResult, FakeResponse, PeerRequest, Peers, peer_address, run_command, set_peer,
  start_command, write_file,
}

with scenarios

// `asked` has the mirror and the name of each request. Neither has "nothing", and only the near one
// has "new". A name such as "via3" is redirected that many times, to the host "cdn". The paths /a
// and /b redirect to /store, which has no records.
shared type Mirrors { asked: List<Text> = [] }

Mirrors is Peers {
  fn respond(edit self, request: PeerRequest) -> FakeResponse {
    if request.route is ["GET", "store", _] { return FakeResponse { status: 404 } }
    if request.route is ["GET", "a" | "b", moved] {
      return FakeResponse { status: 302, headers: [("location", "/store/{moved}")] }
    }

    ["GET", "records", name] = request.route else return FakeResponse { status: 400 }
    @asked.push("{request.peer} {name}")
    if name.strip_prefix("via")?.to_int() is some(left) and left > 0 {
      location: Text = "{url_of("cdn")}/via{left - 1}"
      return FakeResponse { status: 302, headers: [("location", location)] }
    }

    delay_ms = if request.peer == "far" { 250 } else { 20 }
    is_lacking = name == "nothing" or (name == "new" and request.peer == "far")
    FakeResponse { status: if is_lacking { 404 } else { 200 }, body: "about {name}", delay_ms }
  }
}

with Peers = Mirrors {}

fn url_of(peer: Str) -> Text { "{peer_address(peer)}/records" }

fn entry_at(url: Str, limit: Int) -> Text {
  json.object().put("url", url).put("max_per_second", limit).finish()
}

fn entry(peer: Str) -> Text { entry_at(url_of(peer), 10) }

// An entry whose `origin` is this JSON.
fn entry_with_origin(peer: Str, origin: Str) -> Text {
  "{entry(peer).trim_suffix("}")},\"origin\":{origin}}"
}

fn with_tool(scene: fn()) {
  servers = "[{entry("far")}, {entry("near")}]"
  scenarios.run(
    main,
    autostart: false,
    files: [("servers", servers), ("names", "a\nb\nc\n")],
    scene,
  )
}

// Returns one field of each line that has it, as JSON.
fn column(result: CommandResult, field: Str) -> List<Text> {
  result.stdout.lines().filter_map(line => {
    tree = json.decode<Map<Text, json.RawJson>>(line) catch e { panic("a line isn't JSON: {e}") }
    copy (try tree.get(field)).text()
  })
}

fn refusal(arguments: Str, input: [u8] = []) -> Text {
  result = run_command(arguments, input)
  expect result.exit_code == 2 and result.stdout == "" and Peers.asked.is_empty()
  copy result.stderr.lines()[0]
}

test "it prints each record and who gave it, and then each server" {
  with_tool(() => {
    result = run_command("servers names --parallel 1")
    expect result.exit_code == 0 and result.stderr == ""
    expect Peers.asked == ["far a", "near b", "near c"]
    expect column(result, "record") == [`"about a"`, `"about b"`, `"about c"`]
    expect column(result, "server")
      == ["far", "near", "near", "far", "near"].map(peer => json.quote(url_of(peer)))
    expect column(result, "requests") == ["1", "2"] and column(result, "failures") == ["0", "0"]
  })
}

test "names can come from standard input, and a missing one exits with 1" {
  with_tool(() => {
    result = run_command(each("servers", "servers -"), input: "a\nnothing\na\n")
    expect result.exit_code == 1 and column(result, "status") == [`"found"`, `"missing"`]
    expect Peers.asked.size == 2
  })
}

test "the options set the estimate, the floor and the cache" {
  with_tool(() => {
    result = run_command("servers --initial-estimate 50ms --floor 1s")
    expect result.exit_code == 0 and column(result, "estimate_ms") == ["50", "50"]
    expect column(result, "wait_ms") == ["1000", "1000"]
    expect column(run_command("servers names --cache-size 1"), "cached") == ["true", "false"]
  })
}

test "when no server answers, the report says why" {
  with_tool(() => {
    set_peer("far", :stall)
    set_peer("near", :status(503))
    result = run_command("servers --attempts 2 --ceiling 3s", input: "a")
    expect result.exit_code == 1 and result.stderr == ""
    expect column(result, "status") == [`"unanswered"`] and column(result, "error").size == 1
    expect column(result, "failures") == ["2", "2"] and column(result, "wait_ms") == ["3000", "900"]
  })
}

test "one working mirror is enough" {
  with_tool(() => {
    set_peer("near", :flaky(60))
    result = simulate(only: [], () => run_command("servers names"))
    expect result.exit_code == 0
    expect column(result, "record") == [`"about a"`, `"about b"`, `"about c"`]
  })
}

test "one 404 is final, unless --confirm or an origin asks for more" {
  (origin, option, status) = each(
    ("false", "", "missing"),
    ("false", "--confirm 1", "missing"),
    ("false", "--confirm 2", "found"),
    ("false", "--confirm all", "found"),
    ("true", "", "found"),
    ("true", "--confirm 1", "missing"),
  )

  with_tool(() => {
    write_file("servers", "[{entry("far")}, {entry_with_origin("near", origin)}]")
    result = run_command("servers {option}", input: "new")
    expect column(result, "status") == [json.quote(status)]
    expect result.exit_code == if status == "found" { 0 } else { 1 }
  })
}

test "with --confirm or an origin, the report says which servers lacked which names" {
  (origin, option) = each(("false", "--confirm 2"), ("true", ""))
  with_tool(() => {
    write_file("servers", "[{entry("far")}, {entry_with_origin("near", origin)}]")
    result = run_command("servers --parallel 1 {option}", input: "new\na\nnothing")
    (far, near) = (url_of("far"), url_of("near"))
    expect column(result, "status") == [`"found"`, `"found"`, `"missing"`]
    expect column(result, "lacked") == ["1", "0"]

    // The near one is asked first for the last name, which settles it if that's an origin.
    last: List<Text> = if origin == "true" { [near] } else { [far, near] }
    expect column(result, "missing_at") == [json.encode([far]), json.encode(last)]
  })
}

test "by default the report doesn't say who lacked a name, and with --confirm 1 it does" {
  with_tool(() => {
    plain = run_command("servers", input: "new")
    expect column(plain, "missing_at").is_empty() and column(plain, "lacked").is_empty()

    confirmed = run_command("servers --confirm 1", input: "new")
    expect column(confirmed, "missing_at") == [json.encode([url_of("far")])]
    expect column(confirmed, "lacked") == ["0", "0"]
  })
}

test "two servers on one host are two sources, even if both redirect to one path there" {
  with_tool(() => {
    pair: List<Text> = ["{peer_address("far")}/a", "{peer_address("far")}/b"]
    entries = (pair + [url_of("near")]).map(url => entry_at(url, 100))
    write_file("servers", "[{entries.join(", ")}]")
    result = run_command("servers --confirm 2", input: "alpha")
    expect result.exit_code == 1 and column(result, "status") == [`"missing"`]
    expect column(result, "server")[0] == json.quote(pair[1])
    expect column(result, "missing_at") == [json.encode(pair)]
    expect column(result, "requests") == ["1", "1", "0"] and Peers.asked.is_empty()
  })
}

test "a name that's unconfirmed has no error, and exits with 1" {
  with_tool(() => {
    set_peer("near", :stall)
    result = run_command("servers --confirm 2 --attempts 2 --ceiling 1s", input: "new")
    expect result.exit_code == 1 and column(result, "status") == [`"unconfirmed"`]
    expect column(result, "server")[0] == json.quote(url_of("far"))
    expect column(result, "error").is_empty()
  })
}

test "a bad number of confirmations or a bad origin is refused" {
  with_tool(() => {
    expect refusal("servers names --confirm {each("0", "3", "-1", "some")}")
      == "regquery: --confirm has to be all, or from 1 to the number of servers, which is 2"

    write_file("servers", "[{entry_with_origin("far", each(`"true"`, "1", "null", "[]"))}]")
    expect refusal("servers names").contains("origin")
  })
}

test "five redirects are followed, unless --redirects says otherwise" {
  (option, allowed) = each(("", 5), ("--redirects 1", 1), ("--redirects 10", 10))
  with_tool(() => {
    result =
      run_command("servers --attempts 1 {option}", input: "via{allowed}\nvia{allowed + 1}\na")
    expect column(result, "status") == [`"found"`, `"unanswered"`, `"found"`]
    expect column(result, "server")[0] == json.quote(url_of("far"))
    expect column(result, "fetched_from") == [json.quote("{url_of("cdn")}/via0")]
    expect column(result, "error") == [`"it gave one redirect too many"`]
    expect column(result, "requests").size == 2
  })
}

test "with --redirects 0, a redirect is a status like any other" {
  with_tool(() => {
    result = run_command("servers --attempts 1 --redirects 0", input: "via1")
    expect column(result, "error") == [`"it responded with status 302"`]
    expect Peers.asked == ["far via1", "near via1"]
  })
}

test "a bad number of redirects is refused" {
  with_tool(() => {
    count = each("11", "-1", "all", "1.5", "99999999999999999999")
    expect refusal("servers names --redirects {count}").contains("--redirects")
  })
}

test "a bad option is refused" {
  with_tool(() => {
    expect refusal("servers names --floor 11s")
      == "regquery: --floor is above --ceiling (see --help)"
    expect refusal("servers names --floor 0s")
      == "regquery: --floor: has to be at least 1ms (see --help)"
    option = each("--cache-size", "--attempts", "--parallel")
    expect refusal("servers names {option} 0").contains(option)
  })
}

test "bad input is refused before anything is sent" {
  with_tool(() => {
    expect refusal("servers absent") == `regquery: "absent": no such file or folder`
    expect refusal("servers", input: [0xff]) == "regquery: the names aren't UTF-8"
    expect refusal("servers", input: "a\n..").starts_with("regquery: line 2 of the names")
    expect refusal("absent names").contains("absent")

    write_file("servers", "[{entry("far")}, {entry("far")}]")
    expect refusal("servers names") == "regquery: server 2 is the same as server 1"

    write_file("servers", "[]")
    expect refusal("servers names") == "regquery: no servers are listed"

    write_file("servers", `[{"url": "ftp://a", "max_per_second": 1}]`)
    expect refusal("servers names").starts_with("regquery: server 1 needs an http or https URL")

    write_file(
      "servers",
      each(`[{"url": "http://a"}]`, `[{"url": "http://a", "max_per_second": 0}]`),
    )
    expect refusal("servers names").contains("max_per_second")
  })
}

test "a name that can't be sent isn't blamed on the servers" {
  with_tool(() => {
    name = each("%2e%2e", "%252e", "a%2F..%2Fb", "..?", "a%00", "x%C0", "a\u{0}b")
    expect refusal("servers", input: "a\n{name}").starts_with("regquery: line 2 of the names")
  })
}

test "a reader that goes away ends the tool with 141" {
  with_tool(() => {
    process = start_command("servers names")
    process.close_output()
    expect process.wait_for_exit(1m) == 141
  })
}
