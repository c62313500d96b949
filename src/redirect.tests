import ./identity

const base = "http://a/r/alpha"

test "a location is resolved against the address that gave it" {
  (location, address) = each(
    ("https://cdn:8443/blob/7?v=2", "https://cdn:8443/blob/7?v=2"),
    ("//cdn/blob/", "http://cdn/blob/"),
    ("HTTP://Cdn.:80/Blob", "http://cdn/Blob"),
    ("/blob/7", "http://a/blob/7"),
    ("beta", "http://a/r/beta"),
    ("../s/./alpha", "http://a/s/alpha"),
    ("?v=2", "http://a/r/alpha?v=2"),
    ("/a b/é#top", "http://a/a%20b/%C3%A9"),
    ("/%7e%2F?sig=a|b%2b&&sig=", "http://a/%7e%2F?sig=a|b%2b&&sig="),
  )

  expect resolve(base, location) == address
}

test "the query of the address that gave it isn't carried over" {
  expect resolve("{base}?key=1", "beta") == "http://a/r/beta"
}

test "only an http or https address that can be sent is usable" {
  location = each(
    "",
    "ftp://cdn/7",
    "ws://cdn/7",
    "file:///etc/passwd",
    "mailto:ann@a",
    "http:beta",
    "http://",
    "http://cdn:99999/",
    "http://ann:secret@cdn/",
    "\\\\cdn/7",
    "/7\r\nx: y",
  )

  expect resolve(base, location) is none
}

test "whatever a location holds, it can't break out of a request's line" (location: List<u8>) {
  address = resolve(base, location) else return
  expect address.bytes.all(byte => ' ' < byte < 127 and byte != '#')
}

// What has a meaning in an address.
const pieces: List<Text> = [
  "http:", "https:", "ws:", "//", "/", "a", "A.", "[::1]", ":", "80", "@", "..", "%2e", "%", "?",
  "#", "\\", " ", "é",
]

type Piece = Int where 0 <= it < pieces.size
type Spelling = List<Piece> where it.size <= 7

test "a usable address is whole, and is the one that's dialed" (spelling: Spelling) {
  location = each("", "//", "https://a") + spelling.map(piece => pieces[piece]).join("")
  address = resolve(base, location) else return
  expect resolve("https://other/", address) == address and identity.of(address) is not none

  site = web.any_address_site(address)
  expect site.destination()?.tls == address.starts_with("https://")
}
