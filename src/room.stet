// How many requests may be open at once, given how many more files the process may open.
import runtime
import tasks
import unix { Process }
import web
import ./registry

pub type MaxOpen = Int where it >= 1

// The runtime's own files, with some to spare.
const spare_files = 16

// How many of those it starts with, counting the standard streams. Any more were inherited.
const files_at_start = 8

// TLS loads its roots again and again. If it finds no file descriptor for that, it fails just as if
// there were no roots, so a request can't tell that it should wait and try again. So with an https
// server, requests never take all of the descriptors. A handshake can need two.
fn max_open_if(has_tls: Bool) -> MaxOpen {
  :ok(max_files, _) = Process.resource_limit(:files) else return tasks.unlimited
  inherited = if runtime.read(:handles_open) is some(open) {
    max(open - files_at_start, 0)
  } else {
    0
  }

  usable = max_files - inherited
  max((if has_tls { usable / 2 } else { usable }) - spare_files, 1)
}

fn max_open(sites: [web.Site]) -> MaxOpen {
  max_open_if(sites.any(site => registry.is_https(site)))
}

// How many more requests may be opened. `for_tls` of those are lost at the first redirect to https.
pub type Room { free: Int, for_tls: Int }

pub fn Room.new(max_open: MaxOpen, max_with_tls: MaxOpen) -> Room {
  Room { free: max_open, for_tls: max(max_open - max_with_tls, 0) }
}

pub fn for_sites(sites: [web.Site]) -> Room {
  Room.new(max_open(sites), max_open_if(has_tls: true))
}

pub fn Room.is_left(self) -> Bool { @free > 0 }

pub fn Room.occupy(edit self) {
  require @free > 0

  @free -= 1
}

pub fn Room.vacate(edit self) { @free += 1 }

// Makes room for TLS from now on, and returns whether the requests that are open still fit.
pub fn Room.allow_for_tls(edit self) -> Bool {
  @free -= replace(edit @for_tls, 0)
  @free >= 0
}

// A request has no socket while it waits to follow a redirect, so it can lend its room meanwhile.
pub fn Room.lend(edit self) { @free += 1 }

pub fn Room.can_take_back(self) -> Bool { @free > 0 }

// A request that's dropped takes it back regardless, only to vacate it.
pub fn Room.take_back(edit self) { @free -= 1 }
