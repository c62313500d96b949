// One request to a registry server: GET URL/NAME.
import client
import net
import tasks
import web

// A record is `may_be_cut_short` if its server gave no length, and just closed the connection.
pub type Answer = record(body: List<u8>, may_be_cut_short: Bool) | no_such_record

// An `error` holds its description for the operator.
pub type Outcome = answer(Answer) | timeout | error(Text)

fn path_of(name: Str) -> Url { "/{name}" }

// False for a name such as "..", which would ask for something other than a record.
pub fn can_ask_for(name: Str) -> Bool { path_of(name).is_valid() }

// Asked once a request has its connection, just before any of it is written.
pub port Gate {
  pass() -> Bool
}

// Sends one request, and abandons it if the whole reply hasn't come within `limit`.
pub fn ask(site: web.Site, name: Str, limit: Duration) -> Outcome {
  // Each request has a connection of its own. On a pooled one, the HTTP client may resend a GET
  // unseen by the rate limit and by Karn's rule, and only some samples would include connecting.
  request = web.Request { timeout: limit, headers: [("connection", "close")] }

  // Without `connect_timeout`, a TLS handshake would get 10 s however long the limit is.
  api = web.Client { site, network: web.Network { connect_timeout: limit } }

  // Failures go in the report, and not in the log.
  with Net = GatedNet {}, Http = client.new_pool(quiet: true) {
    // The deadline holds even if the client gets stuck somewhere that its timeout doesn't cover.
    :whole(sent) = tasks.within(limit, () => api.send(path_of(name), request)) else return :timeout
    outcome_of(sent)
  }
}

// The HTTP client doesn't say when it has connected, so this watches for its writes.
type GatedNet {}

GatedNet is Net {
  fn write(self, conn: net.Conn, bytes: [u8]) -> Net.write {
    if Gate.pass() { Net.write(conn, bytes) } else { :closed }
  }

  forward listen,
    listen_as,
    accept,
    connect,
    connect_public,
    read,
    write_pieces,
    write_counted,
    read_some,
    peek,
    write_some,
    wait_for_any,
    wait_for_close,
    bytes_written,
    unacked_bytes,
    peer_key,
    cancel_on_close,
    shutdown,
    cancel_holder,
    close,
    reset_on_close,
    is_open,
    keep_open,
    attach_to_task
}

fn outcome_of(take sent: web.SendResult) -> Outcome {
  match take sent {
    :response(response) => match response.status {
      200 => :answer(:record(take response.body, response.maybe_truncated))
      404 => :answer(:no_such_record)
      else => :error("it responded with status {response.status}")
    }
    :timed_out | :not_sent(:timed_out) | :truncated(_, :timed_out | :stalled | :out_of_time) =>
      :timeout
    other => :error(other.describe())
  }
}
