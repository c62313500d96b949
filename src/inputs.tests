fn listed(urls: [system.Setting]) -> List<Text> {
  mirrors(urls.map(url => Entry { url, max_per_second: 1 })).map(mirror => mirror.url)
}

test "servers differ by host, port or path" {
  expect listed(["http://a", "http://b", "https://a", "http://a:81", "http://a/eu"])
    == ["http://a", "http://b", "https://a", "http://a:81", "http://a/eu"]
}

test "a server can't be listed twice, however it's spelled" {
  expect listed(["http://a/x", "http://b", "http://a/x"]) fails :repeated_server(3, 1)
  expect listed(["http://a", "http://A:80/"]) fails :repeated_server(2, 1)
  expect listed(["https://a:443/x/", "https://a/x?key=1"]) fails :repeated_server(2, 1)
}

// Each row is one server.
const spellings: List<List<system.Setting>> = [
  ["http://a.example/~b", "http://a.example/%7Eb", "http://A.example./%7e%62/"],
  ["http://a.example/~B"],
  ["http://a.example/b%2fc", "http://a.example/b%2Fc"],
  ["http://a.example/b/c"],
  ["http://[::1]", "http://[0::1]:80", "http://[0:0:0:0:0:0:0.0.0.1]/"],
  ["http://[1::]"],
]

test "two URLs are refused just when they spell the same server" {
  (one, other) = (each(0..spellings.size), each(0..spellings.size))
  urls = [each(spellings[one]), each(spellings[other])]
  if one == other {
    expect listed(urls) fails :repeated_server(2, 1)
  } else {
    expect listed(urls).size == 2
  }
}

test "there has to be a server, and each needs a URL" {
  expect listed([]) fails :no_servers
  expect listed(["http://a", "a:80"]) fails :bad_url(2)
  expect listed(["ftp://a"]) fails :bad_url(1)
  expect listed(["http://ann:secret@a"]) fails :bad_url(1)
  expect listed(["http://a/../b"]) fails :bad_url(1)
}

fn quorum_for(origins: [Bool], confirm: Str?) -> Quorum? {
  read_quorum(origins.map(origin => Entry { url: "http://a", max_per_second: 1, origin }), confirm)
}

test "the option sets the quorum, and an origin without it means all" {
  expect quorum_for([false, false], none) is none
  expect quorum_for([false, false], "1") == Quorum { size: 1 }
  expect quorum_for([false, false], each("2", "all")) == Quorum { size: 2 }
  expect quorum_for([true, false, true], none) == Quorum { size: 3, origins: Set.of([0, 2]) }
  expect quorum_for([false, true, false], "2") == Quorum { size: 2, origins: Set.of([1]) }
}

test "the option is refused unless it's all, or from 1 to the number of servers" {
  confirm = each("0", "3", "-1", "+1", "1.0", " 1", "", "ALL", "two", "99999999999999999999")
  expect quorum_for([false, each(false, true)], confirm) fails :bad_confirm(2)
}

test "names are trimmed, and blank lines and repeats are dropped" {
  expect names("\u{feff}b\r\n\n  a c \nb\nB") == ["b", "a c", "B"]
  expect names("").is_empty()
}

test "a name that can't be sent is refused" { expect names("a\n\n../b\n") fails :bad_name(3) }
