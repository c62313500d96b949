// What the operator gives: the list of servers, what it takes to confirm a 404, and the batch of
// names.
import json { Json }
import settings
import system
import web
import ./batch { Mirror }
import ./identity
import ./pace { Rate }
import ./quorum { Quorum }
import ./registry

// One entry in the file of servers.
pub data Entry is Json { url: system.Setting, max_per_second: Rate, origin: Bool = false }

// Servers and lines are numbered from 1.
pub type Problem =
  | no_servers
  | bad_url(server: Int)
  | repeated_server(server: Int, first: Int)
  | bad_confirm(listed: Int)
  | names_not_utf8
  | bad_name(line: Int)

pub Problem is Shown {
  fn text(self) -> LogLine {
    match self {
      :no_servers => "no servers are listed"
      :bad_url(server) =>
        "server {server} needs an http or https URL, with no user name or fragment"
      :repeated_server(server, first) => "server {server} is the same as server {first}"
      :bad_confirm(listed) =>
        "--confirm has to be all, or from 1 to the number of servers, which is {listed}"
      :names_not_utf8 => "the names aren't UTF-8"
      :bad_name(line) => "line {line} of the names can't be sent: it has a NUL, %00, %C0 or %C1, or . or .. as a part"
    }
  }
}

// A server that's listed twice is refused, since it would get its limit twice over.
pub fn mirrors(entries: [Entry]) -> List<Mirror> {
  if entries.is_empty() { fail Problem.no_servers }

  var found = List<Mirror>(), numbers = Map<Text, Int>()
  for at, entry in entries {
    number = at + 1
    url = settings.parse_url(entry.url) else fail Problem.bad_url(number)
    site = web.site(url) catch _ { fail Problem.bad_url(number) }
    own = identity.of(url) else fail Problem.bad_url(number)
    first = numbers.get_or_insert(own, number)
    if first != number { fail Problem.repeated_server(number, first) }
    found.push(Mirror { url: copy Str(entry.url), identity: own, site, rate: entry.max_per_second })
  }

  found
}

// `confirm` is the option's value. Returns none if there's no option and no origin.
pub fn read_quorum(entries: [Entry], confirm: Str?) -> Quorum? {
  var origins = Set<Int>()
  for server, entry in entries {
    if entry.origin { origins.add(server) }
  }

  if confirm is none and origins.is_empty() { return none }
  word = confirm else "all"
  size = if word == "all" { some(entries.size) } else { word.parse_digits(10) }
  if size is not some(count) or not 1 <= count <= entries.size {
    fail Problem.bad_confirm(entries.size)
  }

  Quorum { size: count, origins }
}

// Reads one name from each line that isn't blank, and keeps the first of any that's repeated.
pub fn names(contents: [u8]) -> List<Text> {
  text = contents.utf8() else fail Problem.names_not_utf8
  var found = Set<Text>()
  for at, line in text.trim_prefix("\u{feff}").lines() {
    name = line.trim()
    if name.is_empty() { continue }
    if not registry.can_ask_for(name) { fail Problem.bad_name(at + 1) }
    found.add(name)
  }

  found.keys()
}
