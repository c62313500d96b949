// Which listed server an address stands for.

// The host, port and path of a URL, spelled one way.
pub fn of(url: Str) -> Text? {
  parts = try Url.raw_parts(url)
  host = match Url.host_kind(try parts.host) {
    some(:v6(high, low)) => "[{high}:{low}]"
    else => (try parts.host).trim_suffix(".").lower_ascii()
  }

  port = parts.port else if (try parts.scheme).equals_no_case_ascii("https") { 443 } else { 80 }
  segments = parts.path.trim_suffix("/").split('/').map(segment => {
    (segment.bytes.percent_decode() else copy segment.bytes).percent_encode()
  })

  "{host}:{port}{segments.join("/")}"
}

// Who answers at an address: the listed server whose limit covers it, or else its host and port.
pub type Source = listed(Int) | unlisted(Text)

// `listed` has the identity of each server. Of several at the address's host and port, it's the one
// with the longest path that covers it, or else the one that was `asked` and redirected it, or else
// the first.
pub fn source_of(address: Str, listed: [Str], asked: Int) -> Source {
  target = of(address) else panic("an address that can be sent has a scheme and a host")
  host = target.cut('/').0
  var ranks = List<(Int, Bool, Int)>()
  for server, own in listed {
    if own.cut('/').0 != host { continue }
    covered = if "{target}/".starts_with("{own}/") { own.size } else { 0 }
    ranks.push((-covered, server != asked, server))
  }

  if ranks.min() is some(best) { :listed(best.2) } else { :unlisted(host) }
}
