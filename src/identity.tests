fn source(address: Str, asked: Int = 0) -> Source {
  urls = ["http://a/r", "http://b/r?key=1", "http://b/r/eu/", "http://b/s", "https://c"]
  listed = urls.map(url => of(url) else panic("it's a URL"))
  source_of(address, listed.map(own => own[..]), asked)
}

fn owner(address: Str, asked: Int = 0) -> Int? {
  if source(address, asked) is :listed(server) { server } else { none }
}

test "an address at a listed host and port belongs to that server, however it's spelled" {
  expect owner(each("http://a/r/7", "http://A.:80/%72?x", "http://a/store/7", "http://a"), 1) == 0
  expect owner("https://c:443/7") == 4
}

test "an address at a host or port that isn't listed belongs to no server" {
  expect owner(each("http://cdn/r/7", "http://a:81/r/7", "https://a/r/7", "http://a.example/r"))
    is none
}

test "a source that isn't listed is its host and port, however it's spelled" {
  expect source(each("http://cdn/6", "http://CDN.:80/r/7?x"), each(0, 1)) == :unlisted("cdn:80")
  expect source("https://cdn/6") == :unlisted("cdn:443")
}

test "of several servers at one host, the longest path that covers it wins" {
  asked = each(0..5)
  expect owner("http://b/r/7", asked) == 1 and owner("http://b/r/europe", asked) == 1
  expect owner("http://b/r/eu/7", asked) == 2 and owner("http://b/%73", asked) == 3
}

test "an address that no listed path covers belongs to the server asked, or else the first there" {
  expect owner("http://b/store/7", 3) == 3 and owner("http://b/store/7", 0) == 1
}
