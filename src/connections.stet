// Counts the requests that have a connection or are making one, so that a request which finds no
// socket can wait for another to close. `Room` plans for the process's own limit on open files, and
// this is for when sockets run out all the same, as when the whole machine has none left.
import tasks

type Counter { value: Int = 0 }

fn Counter.get(self) -> Int { @value }

fn Counter.add(edit self, change: Int) { @value += change }

shared port Connections = Counter { get, add }

default Connections = Counter {}

const connection_closed = tasks.Notify.new()

pub fn count() -> Int { Connections.get() }

pub fn add() { Connections.add(1) }

pub fn remove() {
  Connections.add(-1)
  connection_closed.wake_all()
}

// Waits until there are fewer than now, or none. Returns false if the task is canceled first.
pub fn wait_for_fewer() -> Bool {
  before = count()
  connection_closed.wait_until(() => count() < max(before, 1))
}
