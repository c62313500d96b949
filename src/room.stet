// How many requests may be open at once, given how many more files the process may open.
import runtime
import tasks
import unix { Process }
import web
import ./registry

pub type MaxOpen = Int where it >= 1

// The runtime's own files, with some to spare.
const spare_files = 16

// How many of those it starts with, counting the standard streams. Any more were inherited.
const files_at_start = 8

// TLS loads its roots again and again. If it finds no file descriptor for that, it fails just as if
// there were no roots, so a request can't tell that it should wait and try again. So with an https
// server, requests never take all of the descriptors. A handshake can need two.
pub fn max_open(sites: [web.Site]) -> MaxOpen {
  :ok(max_files, _) = Process.resource_limit(:files) else return tasks.unlimited
  inherited = if runtime.read(:handles_open) is some(open) {
    max(open - files_at_start, 0)
  } else {
    0
  }

  usable = max_files - inherited
  has_tls = sites.any(site => registry.is_https(site))
  max((if has_tls { usable / 2 } else { usable }) - spare_files, 1)
}

// How many more requests may be opened.
pub type Room { free: Int }

pub fn Room.new(max_open: MaxOpen) -> Room { Room { free: max_open } }

pub fn Room.is_left(self) -> Bool { @free > 0 }

pub fn Room.occupy(edit self) {
  require @free > 0

  @free -= 1
}

pub fn Room.vacate(edit self) { @free += 1 }
