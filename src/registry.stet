// One request to a registry server: GET URL/NAME.
import client
import tasks
import web

// A record is `may_be_cut_short` if its server gave no length, and just closed the connection.
pub type Answer = record(body: List<u8>, may_be_cut_short: Bool) | no_such_record

// An `error` holds its description for the operator.
pub type Outcome = answer(Answer) | timeout | error(Text)

fn path_of(name: Str) -> Url { "/{name}" }

// False for a name such as "..", which would ask for something other than a record.
pub fn can_ask_for(name: Str) -> Bool { path_of(name).is_valid() }

// Sends one request, and abandons it if the whole reply hasn't come within `wait`.
pub fn ask(site: web.Site, name: Str, wait: Duration) -> Outcome {
  // Each request has a connection of its own. On a pooled one, the HTTP client may resend a GET
  // unseen by the rate limit and by Karn's rule, and only some samples would include connecting.
  request = web.Request { timeout: wait, headers: [("connection", "close")] }
  api = web.Client { site }

  // Failures go in the report, and not in the log.
  with Http = client.new_pool(quiet: true) {
    // The deadline holds even if the client gets stuck somewhere that its timeout doesn't cover.
    :whole(sent) = tasks.within(wait, () => api.send(path_of(name), request)) else return :timeout
    outcome_of(sent)
  }
}

fn outcome_of(take sent: web.SendResult) -> Outcome {
  match take sent {
    :response(response) => match response.status {
      200 => :answer(:record(take response.body, response.maybe_truncated))
      404 => :answer(:no_such_record)
      else => :error("it responded with status {response.status}")
    }
    :timed_out | :not_sent(:timed_out) | :truncated(_, :timed_out | :stalled | :out_of_time) =>
      :timeout
    other => :error(other.describe())
  }
}
