# Notes

README.md explains the terms that are used here.

## Rules that must always hold
1. However late an answer comes, it changes no estimate or variance if its name has already had a timeout or an error, at any server. Only a send that follows one of those is a resend, so moving on after a 404, or from a held request, isn't one.
2. Every wait lies between the floor and the ceiling. Each timeout doubles that server's wait, up to the ceiling, and only an answer to a request that was sent once brings it back to the computed value.
3. No more estimates are kept than the cache holds, and a server that was dropped starts again from the initial estimate, variance and wait.
4. No server is sent more requests in any one second than its limit, even if it was dropped from the cache meanwhile. That includes the requests that redirects lead to it.
5. A server whose last request failed is treated as failing, whether or not it's in the cache. A rejection counts for that only once the name is found or missing, and only if the server has answered nothing since.
6. Every name is reported once. A record is reported with the server that really gave it, and if it came by a redirect, with the address that really did.
7. No name is given up before every server has been asked for it, so passing a server over never loses a name that it would have answered.
8. If some server answers every request for a name in less than the ceiling, counting its redirects' requests together, the name is never unanswered. If that server gives the record, the name is found, unless rule 9's 404s come first. A record over 16 MiB isn't an answer, and nor is one behind a TLS handshake of over 25 s.
9. A name is missing only after a real 404 through an origin, from N different sources, or through every listed server. N is the number given to `--confirm`. Without the option it's every server if an origin is listed, and otherwise 1.
10. No attempt follows more redirects than allowed, or goes from https to http.
11. No server is asked again for a record that it's still sending, even by a redirect.

## Other rules

### Inputs and the report
- A list that has the same host, port and path twice is refused, whatever their escapes and queries, and with or without a last dot or slash. So is a URL with a user name or a fragment, and an `origin` that isn't `true` or `false`, even null. URLs are printed whole, with any query.
- Names are trimmed, blank lines are skipped, and a repeated name is looked up and reported once. One name that the HTTP client won't send refuses the whole batch before anything is sent. That's one with `.` or `..` as a whole part, even spelled as `%2e`, or with a NUL, `%00`, `%C0` or `%C1`.
- A number for `--confirm` is written in digits alone. Even `--confirm 1` adds `missing_at` and `lacked` to the report. An `unconfirmed` name has no `error`.
- A failure count covers the whole run, even if its server is dropped from the cache. It has no say in which server is chosen.

### Estimates and waits
- The computed wait is the estimate plus four variances, or plus half the estimate if that's more. A server's first timed answer, or *sample*, replaces the initial estimate. Later ones move the estimate by an eighth of the difference, and the variance by a quarter.
- Each request has a new connection, so a sample, a wait and the ceiling cover connecting, TLS and the whole body.
- A 404 is a sample just as a record is, and never a failure. A record over 16 MiB is an error.
- An answer that comes after its wait counts for the name as any other does, and an error that does only closes the request. Neither changes the server's estimate, wait or counts, or ends its failing.
- For the cache, a server is used when a request to it begins, or that request's wait ends. One that's dropped with a request in flight has that request's ending applied to the initial estimate.

### Choosing a server
- An unmeasured server gets one name first, if it's in the cache or the cache has room. A tie between estimates goes to the fewest requests in flight, and then to the first in the list.
- Every send but a name's first prefers the servers that have had that name the fewest times. Origins come before the rest for all of its sends after a 404, and are ranked among themselves in the same way.
- A name waits for a working server's limit rather than go to one that's passed over.
- After an error, a name may go to another server at once, but not to the same one until that request's wait has run out, counted from its beginning.
- A rest is counted from the server's latest failure, or after a rejection, from when that name is found or missing. Until then a rejection neither ends a server's failing nor lengthens its rest. Any answer within its wait ends the failing, even to a request that began before the failure.
- The number that are failing, and which of them answered most recently, are judged afresh for each send. A 404 or a late answer, to any name, counts as answering. So a rest grows as others fail and shrinks as they answer, and a name that's waiting for one failing server turns to another that answers, or whose rest ends.
- Of the servers that are passed over, have never answered and could take a name now, the lowest penalty wins, and then the one that has had it the fewest times.

### Closing requests
- A request that's still connecting when its wait runs out is closed, unless it's the name's last attempt at that server, or has been redirected or put off. Connecting includes writing the request, and the TLS handshake.
- The answer that settles a name closes its other requests at once. A 404 that isn't enough closes just those at its own server, and the name moves on at once if no wait is running. A request that's closed within its wait counts as a request but not as a failure, and what a server says to a closed request doesn't count.
- A name that has used all of its attempts is given up as soon as none of its requests is open. It counts toward `--parallel` while it only waits for a late answer, so a batch that nobody answers takes one more ceiling for every `--parallel` names.

### Rate limits and open files
- A request is *in flight* from its beginning until its wait ends, and counts against its server's limit until a second after that, so a slow server gets well under its limit. One that's redirected stops counting a second after the redirect, but stays in flight.
- A request that's still connecting when its wait ends, and isn't closed then, stays in flight and goes on counting until a second after it closes. So with a limit of one and a server that takes no connections, 8 names take over 5 minutes to be given up.
- The limit counts requests as they leave. One that's still on its way when its wait ends can reach the server less than a second before a later one.
- The files that the process inherits are taken off its limit on open files. Open requests may take what's left less 16, or half of it less 16 if any server is https, since TLS needs the rest. Otherwise the first redirect to https halves it for the rest of the run, and such a redirect is held until it fits. There's always room for one.
- When requests have taken all of those files, names wait for one to close, which can take up to the ceiling. That time isn't part of any wait or sample. If sockets run out sooner, as when the whole machine has none left, a request waits for one, and that counts as connecting, but not toward the ceiling.

### Redirects
- A redirect is followed with a GET for its `Location`, and neither the name nor the server's query is added. Spaces and non-ASCII bytes are escaped, the host is put in lowercase, and dot segments, a fragment, a default port and a host's last dot are removed. `fetched_from` has the result, with its query.
- An address is unusable if it's missing or empty, isn't http or https, has a user name, or is one that the HTTP client won't send. Unless `--redirects` is 0, the error for a redirect that isn't followed has the word "redirect".
- If several servers are listed at a redirect's host and port, it counts against the one with the longest path that the address is at or below, or else the one that was asked, or else the first.
- While a request is held for a server's limit, no new attempt goes to that server or to the one that was asked. If it then goes ahead, its wait goes on from where it stood, so a name can have several running.
- A redirect to a listed server is also held while the same name has another request there whose wait is running. Neither that, nor being held for a record that the server is sending, keeps any other name from either server.
- A server is still asked for a name after it has been the source of another server's 404 for it. A 404 whose source is an origin isn't enough by itself, unless that origin was the server asked.

### Records that are being sent
- A server is *sending* a record from when the status of a 200 has come until that request closes. After a redirect, so are both the server that was asked and the listed one whose limit covers the address. Meanwhile the name goes to the servers that it has left, even if they're passed over. Requests that had already left stay open, and a host that isn't listed may be sent several.
- A request that's still connecting when its server begins sending the record is *put off*. It's held as a redirect is, and connects again if that record fails to arrive. It counts as one request either way.
