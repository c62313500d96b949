// One attempt at a registry server: GET URL/NAME, and then wherever that redirects to.
part gate

import client
import net
import tasks
import web
import ./connections
import ./outcome { Outcome }
import ./redirect { MaxRedirects, Refusal, is_redirect }

fn path_of(name: Str) -> Url { "/{name}" }

// False for a name that the HTTP client won't send to any host, such as ".." or "%2e%2e", which a
// server could take for something other than a record.
pub fn can_ask_for(name: Str) -> Bool {
  path = path_of(name)
  client.validate_url("http://mirror{Str(path)}") catch _ { return false }
  path.is_valid()
}

spec fn is_answer(sent: web.SendResult) -> Bool {
  sent is :response(response) and response.status is 200 | 404
}

// True if `outcome` is the answer that's in this response.
spec fn reports(outcome: Outcome, sent: web.SendResult) -> Bool {
  sent is :response(response) and match outcome {
    :answer(:record(body, _, _)) => response.status == 200 and body == response.body
    :answer(:no_such_record) => response.status == 404
    :failed(_) => false
  }
}

// Makes one attempt, and abandons it if its requests have taken `limit` between them.
pub fn ask(mirror: web.Site, name: Str, limit: Duration, max_redirects: MaxRedirects) -> Outcome {
  // It starts at the mirror, and follows no more redirects than it may.
  claim before send_timed(to, asked, given) {
    send_timed called or (identical(to, mirror) and asked == path_of(name) and given == limit)
  }

  claim send_timed.calls.size <= 1 + max_redirects

  // It never goes from https to http.
  claim before send_timed(to, _, _) {
    every send_timed(earlier, _, _) returned _ { not is_https(earlier) or is_https(to) }
  }

  // Each redirect waits for leave to go to its own address.
  claim before send_timed(to, _, _) {
    if send_timed called {
      last Gate.wait_to_resume(given) returned :go
        and given is some(allowed)
        and last web.any_address_site(named) returned made
        and named == allowed.address
        and identical(to, made)
        and allowed.is_https == is_https(to)
        and after send_timed(_, _, _) returned _ { Gate.wait_to_resume called }
    }
  }

  // An answer is never lost or made up.
  claim every send_timed(_, _, _) returned got {
    not is_answer(got.sent) or reports(result, got.sent)
  }

  claim if result is :answer(_) { last send_timed returned got and reports(result, got.sent) }

  // A record has an address just if it came by a redirect, and that's the one that gave it.
  claim if result is :answer(:record(_, _, fetched_from)) {
    match fetched_from {
      none => send_timed.calls.size == 1
      some(reported) => send_timed.calls.size > 1
        and (last web.any_address_site(named) returned made
          and named == reported
          and (last send_timed(to, asked, _) returned _ and identical(to, made) and asked == "/"))
    }
  }

  var site = mirror, path = path_of(name), address: Text? = none, left = limit, followed = 0
  loop {
    invariant followed == send_timed.calls.size and (address is none) == (followed == 0)
    invariant if address is some(reported) {
      last web.any_address_site(named) returned made
        and named == reported
        and identical(site, made)
        and path == "/"
    }

    Timed { sent, took } = send_timed(site, path, left)
    if max_redirects == 0 or sent is not :response(response) or not is_redirect(response.status) {
      return outcome_of(sent, address)
    }

    if followed == max_redirects { return refused(:too_many) }
    base = address else mirror.address_of(path) else panic("it has just been asked")
    next = redirect.resolve(base, response.headers.bytes("location") else [])
      else return refused(:no_address)
    next_site = web.any_address_site(next) catch _ { return refused(:no_address) }
    if is_https(site) and not is_https(next_site) { return refused(:downgrade) }

    left -= took
    if left <= 0s { return :failed(:timeout) }

    // Two redirects that each kept their place while they waited for the other's would never go.
    Gate.hold()
    leave = Gate.wait_to_resume(Redirect { address: next, is_https: is_https(next_site) })
    if leave is not :go { return :failed(:timeout) }
    site = next_site
    path = "/"  // This adds nothing to the site's address.
    address = next
    followed += 1
  }
}

fn refused(refusal: Refusal) -> Outcome { :failed(:error(refusal.message)) }

pub fn is_https(site: web.Site) -> Bool { site.destination()?.tls == true }

data Timed { sent: web.SendResult, took: Duration }

// Sends one request, and abandons it if the whole response hasn't come within `limit`. If the gate
// puts it off, it connects again once it may, and is timed afresh.
fn send_timed(site: web.Site, path: Url, limit: Duration) -> Timed {
  // It's tried again only if it was put off, so it leaves at most once.
  claim before send_with_socket(to, asked, given) {
    identical(to, site)
      and asked == path
      and given == limit
      and after send_with_socket(_, _, _) returned _ { Gate.wait_to_resume(none) returned :go }
  }

  // A response is never lost or made up.
  claim every send_with_socket(_, _, _) returned got {
    got.sent is not :response(_) or identical(result.sent, got.sent)
  }

  claim last send_with_socket returned got and identical(result.sent, got.sent)

  loop {
    timed = send_with_socket(site, path, limit)
    if timed.sent is :response(_) or Gate.wait_to_resume(none) is not :go { return timed }
  }
}

// If the request finds no socket, it's tried again once another has closed. With no other to wait
// for, that's an error.
fn send_with_socket(site: web.Site, path: Url, limit: Duration) -> Timed {
  // It's tried again only if it found no socket, so it leaves at most once.
  claim before send_once(to, asked, given) {
    identical(to, site)
      and asked == path
      and given == limit
      and after send_once(_, _, _) returned earlier { earlier is :not_sent(:too_many) }
  }

  // A response is never lost or made up.
  claim every send_once(_, _, _) returned sent {
    sent is not :response(_) or identical(result.sent, sent)
  }

  claim if result.sent is :response(_) {
    any send_once(_, _, _) returned sent { identical(result.sent, sent) }
  }

  loop {
    others_before = connections.count()
    connections.add()
    start = Clock.monotonic()
    sent = send_once(site, path, limit)
    took = Clock.monotonic() - start
    connections.remove()

    was_alone = others_before + connections.count() == 0
    if sent is not :not_sent(:too_many) or was_alone { return Timed { sent, took } }
    if not connections.wait_for_fewer() { return Timed { sent: :timed_out, took } }
  }
}

fn send_once(site: web.Site, path: Url, limit: Duration) -> web.SendResult {
  // The gate only sees `Net.write` and `Net.read`, so the HTTP client mustn't use any other way.
  claim never uses Net.write except [Net.write]
  claim never uses Net.read except [Net.read]

  // Failures go in the report, and not in the log.
  with Net = GatedNet {}, Http = client.new_pool(quiet: true) {
    // The deadline holds even if the client gets stuck somewhere that its timeout doesn't cover.
    :whole(sent) = tasks.within(limit, () => get(site, path, limit)) else return :timed_out
    sent
  }
}

fn get(site: web.Site, path: Url, limit: Duration) -> web.SendResult {
  // The client's own retry or redirect would be a request that the rate limit hadn't counted.
  claim Http.send.calls.size <= 1
  claim before web.Client.send(_, _, given) { given.max_redirects == 0 and given.timeout == limit }

  // It asks this site for this path, and returns just what came of that.
  claim before web.Client.send(api, asked, _) { identical(api.site, site) and asked == path }
  claim web.Client.send returned result

  // Each request has a connection of its own. On a pooled one, the HTTP client may resend a GET
  // unseen by the rate limit and by Karn's rule, and only some samples would include connecting.
  call = web.Request { timeout: limit, headers: [("connection", "close")] }

  // Without `connect_timeout`, a TLS handshake would get 10 s however long the limit is.
  api = web.Client { site, network: web.Network { connect_timeout: limit } }
  api.send(path, call)
}

fn outcome_of(take sent: web.SendResult, take fetched_from: Text?) -> Outcome {
  match take sent {
    :response(response) => match response.status {
      200 => :answer(:record(take response.body, response.maybe_truncated, fetched_from))
      404 => :answer(:no_such_record)
      status => {
        reason: Text = "it responded with status {status}"

        // A 408 or a 429 is about the server's load, whatever the name.
        is_rejection = status is 400..=499 and status is not 408 | 429
        :failed(if is_rejection { :rejection(reason) } else { :error(reason) })
      }
    }
    :timed_out | :not_sent(:timed_out) | :truncated(_, :timed_out | :stalled | :out_of_time) =>
      :failed(:timeout)
    other => :failed(:error(other.describe()))
  }
}
