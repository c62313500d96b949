# Notes

## Rules that must always hold
1. However late a reply comes, it changes no estimate or variance if its name has already had a timeout or an error. Only a send that follows one of those is a resend, so moving on after a 404, or from a held redirect, isn't one.
2. Every wait lies between the floor and the ceiling.
3. Each timeout doubles that server's wait, up to the ceiling, and only a reply to a request that was sent once brings it back to the computed value.
4. No more estimates are kept than the cache holds, and a server that was dropped starts again from the initial estimate, variance and wait.
5. No server is sent more requests in any one second than its limit, even if it was dropped from the cache meanwhile. That includes the requests that redirects lead to it.
6. Every name is reported once, a record with the server that really gave it, and no name is given up before every server has been asked for it.
7. A name is never unanswered if some server answers every request for it in less than the ceiling, counting its redirects' requests together. A record over 16 MiB isn't an answer, and nor is one behind a TLS handshake of over 25 s.
8. A server whose last request failed is treated as failing, whether or not it's in the cache. A rejection counts for that only once the name has its answer, and only if the server has answered nothing since.
9. Passing a server over never loses a name that it would have answered.
10. A name is missing only after a real 404 through an origin, from N different sources, or through every listed mirror. N is the number given to `--confirm`. Without the option it's every mirror if an origin is listed, and otherwise 1.
11. A record is found if some mirror serves every request for it within the ceiling, unless rule 10's 404s come first. Rule 7's exceptions apply.
12. A record that came by a redirect is reported with the address that really gave it.
13. No attempt follows more redirects than allowed, or goes from https to http.
14. No mirror is asked again for a record that it's still sending, even by a redirect.

## Other rules
- A record is asked for as `GET URL/NAME`, where 200 carries the record and 404 says that there's none.
- `--confirm` takes `all`, or digits that give a number from 1 to the number of mirrors. An entry's `origin` is `true` or `false`, and not null. Anything else is refused with exit 2.
- After a 404 that isn't enough, that mirror isn't asked for the name again, and its other requests for the name are closed. Requests and waits at other mirrors go on. If no wait is running, the name moves on at once, to a mirror that's chosen as for any retry.
- A mirror is still asked for a name after it has been the source of another mirror's 404 for it. A 404 whose source is an origin isn't enough by itself, unless that origin was the mirror asked.
- For all of a name's sends after its first 404, an origin comes first if it isn't passed over and could take the name now. Several such origins are ranked as for any retry.
- A 404 is a reply, and never a failure. A late one counts too. A mirror gives a name at most one, and what it says to a request that has been closed doesn't count.
- A name that has some 404s but not enough is `unconfirmed`, once every other mirror has had all of its attempts and no request is open. Its `server` gave the latest 404, it has no `error`, and the exit is 1.
- With `--confirm`, even of 1, or with an origin, a name that had any 404 has `missing_at`, in the list's order, and every server has `lacked`, which counts only names that were found. Otherwise the report has neither.
- A name that has moved to another server after a timeout or an error has been resent. So a server learns nothing from the retries that it answers, even if a 404 came in between.
- A failure count covers the whole run, even if its server is dropped from the cache. It has no say in which server is chosen.
- The computed wait is the estimate plus four variances, or plus half the estimate if that's more. A server's first sample replaces the initial estimate. Later ones move the estimate by an eighth of the difference, and the variance by a quarter.
- Each request has a new connection, so a sample and a wait cover connecting, TLS and the whole body.
- A request whose wait runs out is a timeout and a failure, and stays open until the ceiling, counted from its beginning. A late reply counts for the name as any other does, and a late error only closes the request. Neither changes the server's estimate, wait, counts or rest, so a late reply is never a sample, even if its name was sent just once.
- A request that's still connecting when its wait runs out is closed, unless it's the name's last attempt at that server. Connecting includes writing the request, and the TLS handshake, which never gets more than 25 s.
- A mirror is *sending* a record from when the status of a 200 has come until that request closes. After a redirect, so are both the mirror that was asked and the listed one whose limit covers the address. Meanwhile the name goes to the mirrors that it has left, even if they're passed over. Requests that had already left stay open, and a host that isn't listed may be sent several.
- A request that's still connecting when its mirror begins sending the record is put off, like a held redirect, and connects again if that record fails to arrive. It counts as one request either way.
- The first record to come, or the 404 that's enough, is the one that's reported, and the name's other requests are closed at once. A request that a reply closes while it's still within its wait counts as a request, but not as a failure.
- A name that has used all of its attempts is given up as soon as none of its requests is open. It counts toward `--parallel` while it only waits for a late reply, so a batch that nobody answers takes one more ceiling for every `--parallel` names.
- The files that the process inherits are taken off its limit on open files. Open requests may take what's left less 16, or half of it less 16 if any server is https, since TLS needs the rest. Otherwise the first redirect to https halves it for the rest of the run, and such a redirect waits until it fits. There's always room for one. When they've taken it all, names wait for one to close, which can take up to the ceiling. That time isn't part of any wait or sample. If sockets run out sooner, as when the whole machine has none left, a request waits for one, and that counts as connecting, but not toward the ceiling.
- Only a 200 or a 404 is a reply. Any other status, a redirect that isn't followed, a broken connection or a record over 16 MiB is a failure that leaves the estimate and the wait alone. Retry-After isn't read. No compression is asked for, and a body that comes compressed anyway is reported as it came.
- A rejection is an error everywhere in these notes, except for making a server failing. That takes a record for the name or a 404 that's enough, and the rest is counted from then. Until then a server that's already failing stays so, and its rest isn't lengthened.
- A 301, 302, 303, 307 or 308 is followed with a GET for its `Location`, up to `--redirects` times in one attempt. Neither the name nor the mirror's query is added, and nothing is remembered for later attempts. With `--redirects 0` it's a status like any other.
- One redirect too many is an error with the word "redirect", and so is one from https to http, or with no usable address. An address is unusable if it's missing or empty, isn't http or https, has a user name, or is one that the HTTP client won't send. Spaces and non-ASCII bytes are escaped, the host is put in lowercase, and dot segments, a fragment, a default port and a host's last dot are removed. `fetched_from` has the result, with its query.
- An attempt and its redirects are one request in these notes and in the report, except for the limits. Whatever comes at the end belongs to the mirror that was asked, and no other mirror's line changes. The wait, the ceiling and the sample cover the time that its requests take together. Once the mirror has redirected it, it has left, so it stays open after its wait even if it's connecting to the next host.
- A redirect to a listed mirror's host and port takes a place in that mirror's limit, whatever its path. If several are listed there, it's the one with the longest path that the address is at or below, or else the one that was asked, or else the first. A host that isn't listed has no limit.
- A redirect that finds that limit full waits for a place, and that time isn't part of the wait, the ceiling or the sample. Meanwhile no new attempt goes to that mirror, or to the one that was asked: both count as being at their limits.
- As soon as a redirect has to wait, its name may go to another mirror that isn't passed over, chosen as for any retry. The held request stays open, and if it's followed its wait goes on, so a name can have several running. The name isn't sent again while any of them is.
- A redirect to a listed mirror also waits while the same name has another request there whose wait is running, or that mirror is sending its record. That keeps no other name from either mirror.
- An unmeasured server gets one name first, if it's in the cache or the cache has room. Otherwise the lowest estimate wins, then the fewest requests in flight, then the first in the list. A retry prefers the servers that have had that name the fewest times.
- When all that a name has left are passed over, it uses up its attempts at whichever of them answered most recently, and waits for that one if need be. A 404 or a late reply, to any name, counts as answering. That's judged afresh for each send, so the name turns to another that answers meanwhile, or whose rest ends. Mirrors that have never answered come last: of those that could take the name now, the lowest penalty wins, and then the one that has had it the fewest times.
- README.md gives the rule for passing over a failing server. Its rest is counted from its latest failure, by how many servers are failing now, so it grows as others fail and shrinks as they reply. Which of them has the short rest is judged afresh in the same way, and a late answer counts for that. Any reply within its wait ends its failing, even to a request that began before the failure.
- When the best server is at its limit, the name goes to the next best that isn't failing, or else waits.
- After an error, a name may go to another server at once, but not to the same one until that request's wait has run out, counted from its beginning.
- A request counts against its server's limit from its beginning until a second after its wait ends, so a slow server gets well under its limit. For as long as it counts, less that second, it's *in flight*. One that's redirected gives up its place then, as if its wait had ended, but stays in flight until that does. Each run counts for itself.
- A last attempt that's still connecting when its wait ends keeps its place in the limit until a second after it closes. Other names wait for that place, so with a limit of one and a server that takes no connections, 8 names take over 5 minutes to be given up. A redirect's request keeps its place in the same way, if it hasn't left when the wait ends.
- The limit counts requests as they leave. One that's still on its way when its wait ends can reach the server less than a second before a later one.
- A server is used when a request to it begins, or that request's wait ends. One that's dropped with a request in flight has that request's ending applied to the initial estimate.
- A list that has the same host, port and path twice is refused, whatever their escapes, and with or without a last dot or slash. Two host names for one machine count as two servers. URLs are printed whole, with any query.
- Names are trimmed, blank lines are skipped, and a repeated name is looked up and reported once. One name that the HTTP client won't send refuses the whole batch before anything is sent. That's one with `.` or `..` as a whole part, even spelled as `%2e`, or with a NUL, `%00`, `%C0` or `%C1`.
- Records are held in memory until the end, and a run that's interrupted prints nothing.
