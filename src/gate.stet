// How a request asks for leave to be written, and tells how far it has got. The HTTP client offers
// neither, so this stands between that client and the network. It's a part of `registry`
// because no other module may use the network.
part of registry

pub data Redirect { address: Text, is_https: Bool }

pub port Gate {
  // These two are asked once a request has its connection, just before it's written. It's a
  // duplicate if its server is already sending the record.
  is_duplicate() -> Bool
  may_leave() -> Bool

  // A write can stall, so a request hasn't left until this is called.
  mark_sent()

  // The request's record has begun to come.
  mark_receiving()

  // A request that's held gives up its place in the limit, and can't leave until it has resumed.
  // No claim names `hold`, since the prover would have to follow it through the HTTP client.
  hold()

  // Waits until a held request may follow `next`, or with none, go where it was going. It says
  // `stop` if the request isn't held, or is dropped first.
  wait_to_resume(next: Redirect?) within forever -> go | stop
}

// The status of the response that begins with these bytes, once they show it. An interim one, such
// as a 103, doesn't count.
fn status_in(received: [u8]) -> Int? {
  var is_first_line = true
  for line in received.split('\n') {
    if is_first_line {
      status = try (try line.slice(9, 12)).to_int()  // It follows "HTTP/1.1 ".
      if status >= 200 { return status }
    }

    is_first_line = line.trim().is_empty()
  }

  none
}

// `web.Client.send` doesn't say when it has connected, or when a response has begun, so this
// watches its writes and reads. `received` has all that it has read, until that shows a status.
//
// `web.Client.open` would show a record's beginning with no need to read raw bytes. That was tried,
// and the claims on `batch.ask` could no longer be proved, with no reason given.
type GatedNet { received: List<u8>? = [] }

fn GatedNet.watch(edit self, bytes: [u8]) {
  edit received = @received else return
  received.extend(bytes)
  status = status_in(received) else return
  @received = none
  if status == 200 { Gate.mark_receiving() }
}

GatedNet is Net {
  fn read(edit self, conn: net.Conn, edit into: List<u8>, max_bytes: Int) -> Net.read {
    start = into.size
    got = Net.read(conn, edit into, max_bytes)
    @watch(into[start..])
    got
  }

  fn write(self, conn: net.Conn, bytes: [u8]) -> Net.write {
    // Nothing is written without leave, and a request has left just when its write has finished.
    claim before Net.write(_, _) { last Gate.may_leave returned true }
    claim before Gate.mark_sent() { Net.write returned :sent }
    claim if result is :sent { Gate.mark_sent called }

    // It may be the name's last chance at that server, so it's put off and not dropped.
    if Gate.is_duplicate() { Gate.hold() }
    if not Gate.may_leave() { return :closed }
    written = Net.write(conn, bytes)
    match written {
      :sent => Gate.mark_sent()
      :closed | :timed_out | :canceled | :malformed => {}
    }

    written
  }

  forward listen,
    listen_as,
    accept,
    connect,
    connect_public,
    write_pieces,
    write_counted,
    read_some,
    peek,
    write_some,
    wait_for_any,
    wait_for_close,
    bytes_written,
    unacked_bytes,
    peer_key,
    cancel_on_close,
    shutdown,
    cancel_holder,
    close,
    reset_on_close,
    is_open,
    keep_open,
    attach_to_task
}
