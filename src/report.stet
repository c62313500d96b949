// The report: a line of JSON for each name, and then one for each server.
import codec
import json { Json }
import ./batch { Lookup }
import ./scheduler { Summary }

type Status = found | missing | unconfirmed | unanswered

data NameLine is Json {
  name: Text,
  status: Status,
  server: Text,
  fetched_from: Text? = none,
  record: Text? = none,
  record_base64: Text? = none,  // in place of a record that isn't UTF-8
  may_be_cut_short: Bool? = none,
  error: Text? = none,
  missing_at: List<Text>? = none,
}

data ServerLine is Json {
  server: Text,
  estimate_ms: F64,
  variance_ms: F64,
  wait_ms: F64,
  failures: Int,
  requests: Int,
  cached: Bool,
  lacked: Int? = none,
}

// `missing_at` has the URLs to list, if there are any.
pub fn name_line(lookup: Lookup, take missing_at: List<Text> = []) -> Text {
  var line = NameLine { name: lookup.name, status: :unanswered, server: lookup.server }
  match lookup.verdict {
    :answer(:record(body, may_be_cut_short, fetched_from)) => {
      line.status = :found
      line.fetched_from = fetched_from
      if body.utf8() is some(text) {
        line.record = text
      } else {
        line.record_base64 = codec.base64(body)
      }

      if may_be_cut_short { line.may_be_cut_short = true }
    }
    :answer(:no_such_record) => line.status = :missing
    :unconfirmed => line.status = :unconfirmed
    :unanswered(:timeout) => line.error = "the wait ran out"
    :unanswered(:error(reason) | :rejection(reason)) => line.error = reason
  }

  if not missing_at.is_empty() { line.missing_at = missing_at }
  json.encode(line) + "\n"
}

pub fn server_line(url: Str, summary: Summary, lacked: Int? = none) -> Text {
  line = ServerLine {
    server: url,
    estimate_ms: milliseconds(summary.estimate.smoothed),
    variance_ms: milliseconds(summary.estimate.variance),
    wait_ms: milliseconds(summary.estimate.wait),
    failures: summary.failures,
    requests: summary.requests,
    cached: summary.is_cached,
    lacked,
  }

  json.encode(line) + "\n"
}

fn milliseconds(duration: Duration) -> F64 { F64(duration.micros()) / 1000.0 }
