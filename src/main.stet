// regquery SERVERS [NAMES]
//
// Reads the servers and the names, runs the batch, and prints the report.
import cli
import io
import settings
import ./batch { Mirror, Results }
import ./cache
import ./estimate { Timing }
import ./inputs
import ./quorum { Quorum }
import ./redirect { MaxRedirects }
import ./report
import ./room
import ./scheduler { Policy }

type Span = Duration where it >= 1ms, "has to be at least 1ms"

// Looks up records on the most promising of several mirror registry servers.
data Options {
  servers: cli.File,                 // JSON: [{"url": URL, "max_per_second": N, "origin": BOOL}]
  names: cli.FileOrDash?,            // a record name on each line, or else standard input
  floor: Span = 200ms,               // the shortest wait for a reply
  ceiling: Span = 10s,               // the longest wait for a reply
  initial_estimate: Span = 300ms,    // the round trip of a server that hasn't been measured
  cache_size: cache.Capacity = 16,   // how many servers' estimates to keep
  attempts: scheduler.Attempts = 4,  // the most times to send one name to each server
  parallel: batch.Parallel = 8,      // how many names to look up at once
  redirects: MaxRedirects = 5,       // the most redirects that one attempt follows
  confirm: Text?,                    // how many sources' 404s make a name missing, or all
} where floor <= ceiling, "--floor is above --ceiling"

Options is cli.Cli {
  servers as "SERVERS", names as "NAMES", confirm as "--confirm N"
}

fn Options.policy(self, quorum: Quorum) -> Policy {
  timing = Timing { initial: @initial_estimate, floor: @floor, ceiling: @ceiling }
  Policy { timing, cache_size: @cache_size, attempts: @attempts, quorum, redirects: @redirects }
}

fn read_servers(confirm: Str?) -> (List<Mirror>, Quorum?) {
  entries = settings.load(() => {
    settings.read_json<List<inputs.Entry>>(cli.given<Options>().servers.path())
  })

  (inputs.mirrors(entries), inputs.read_quorum(entries, confirm))
}

fn read_names(file: Path?) -> List<Text> { inputs.names(io.reader_or_stdin(file).read_all()) }

fn print_report(mirrors: [Mirror], results: Results, shows_lag: Bool) {
  io.with_stdout(add => {
    for lookup in results.lookups {
      missing_at: List<Int> = if shows_lag { lookup.missing_at.sorted() } else { [] }
      add(report.name_line(lookup, missing_at.map(at => mirrors[at].url)))
    }

    for at, summary in results.servers {
      lacked: Int? = if shows_lag { results.lacked(at) } else { none }
      add(report.server_line(mirrors[at].url, summary, lacked))
    }
  })
}

fn main() -> u8 {
  options = cli.read<Options>("regquery") catch e { return cli.report(e) }
  (mirrors, quorum) = read_servers(options.confirm) catch e { return io.report(2, "regquery: {e}") }
  names = read_names(options.names?.path()) catch e { return io.report(2, "regquery: {e}") }

  sockets = room.for_sites(mirrors.map(mirror => mirror.site))
  policy = options.policy(quorum else Quorum {})
  results = batch.run(mirrors, names, policy, options.parallel, sockets)
  print_report(mirrors, results, shows_lag: quorum is not none) catch e {
    return io.report(3, "regquery: output was lost: {e}")
  }

  if results.lookups.all(lookup => lookup.is_found()) { 0 } else { 1 }
}
