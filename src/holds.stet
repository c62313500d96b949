// A request's gate, and what the request waits for while it's held. It's held after each redirect,
// and when it's put off because its server has begun to send the record.
part of batch

type RequestGate { mirrors: [Mirror], server: Int, number: Int }

RequestGate is Gate {
  fn is_duplicate(self) -> Bool { Requests.is_duplicate(@number) }

  fn may_leave(self) -> Bool {
    claim last Requests.may_leave(number) returned allowed
      and number == @number
      and allowed == result

    Requests.may_leave(@number)
  }

  fn mark_sent(self) { Requests.mark_sent(@number) }

  fn mark_receiving(self) { Requests.mark_receiving(@number) }

  fn hold(self) { release(Requests.hold(@number, Clock.monotonic())) }

  fn wait_to_resume(self, next: Redirect?) -> Gate.wait_to_resume {
    claim before end_hold(_, held, source) {
      held == @number
        and if next is some(redirect) {
          last identity.source_of(target, _, _) returned source and target == redirect.address
        }
    }

    claim (result is :go) == end_hold returned true
    claim if result is :go { Requests.is_held returned true }

    if not Requests.is_held(@number) { return :stop }
    has_files = next?.is_https != true or wait_for_tls_room()
    may_go = has_files and end_hold(@server, @number, @destination(next))

    // However the hold ended, any names that were behind it can go on.
    schedule_changed.wake_all()
    if may_go { :go } else { :stop }
  }
}

fn RequestGate.destination(self, next: Redirect?) -> Source {
  redirect = next else return Requests.source(@number)
  identity.source_of(redirect.address, @mirrors.map(mirror => mirror.identity[..]), @server)
}

// Lets a held request go to `source` once it may. Returns false if it's dropped first.
fn end_hold(asked: Int, number: Int, source: Source) -> Bool {
  // It only goes to a listed server with a place in that server's limit.
  claim before Requests.resume(resumed, target, place, _) {
    resumed == number
      and target == source
      and if source is :listed(server) {
        place is not none and any wait_for_place(_, to) returned given {
          to == server and given?.server == place?.server
        }
      }
  }

  claim result == Requests.resume called

  var place: Place? = none
  if source is :listed(server) { place = wait_for_place(asked, server) else return false }
  Requests.resume(number, source, place, Clock.monotonic())
  true
}

// Returns false if the task is canceled first.
fn wait_for_tls_room() -> Bool {
  claim Sockets.lend.calls.size == Sockets.take_back.calls.size

  if Sockets.allow_for_tls() { return true }
  Sockets.lend()
  has_room = socket_freed.wait_until(() => Sockets.can_take_back())
  Sockets.take_back()
  has_room
}

// Returns none if the task is canceled first.
fn wait_for_place(from: Int, to: Int) -> Place? {
  claim result is none
    or any Schedule.place_to_resume(_, _) returned given { given?.server == result?.server }
  claim before Schedule.place_to_resume(server, now) {
    server == to and last Clock.monotonic returned now
  }

  // A name's held requests take turns at a server, so that they don't spend its limit on copies.
  claim before Schedule.place_to_resume(_, _) {
    last Requests.is_asking(server) returned false and server == to
  }

  claim Schedule.enqueue.calls.size == Schedule.dequeue.calls.size

  while not tasks.is_canceled() {
    if Requests.is_asking(to) {
      schedule_changed.wake_all()  // It's out of the queue meanwhile, so other names can go on.
      _ = Requests.changed().wait_until(() => not Requests.is_asking(to))
      continue
    }

    now = Clock.monotonic()
    if Schedule.place_to_resume(to, now) is some(place) { return place }
    queued = Schedule.enqueue(from, to)
    _ = schedule_changed.wait(Schedule.time_until_room(to, now))
    Schedule.dequeue(queued)
  }

  none
}
