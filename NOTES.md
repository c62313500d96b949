# Notes

## Open questions about the spec
None.

## Rules that must always hold
1. A reply to a request that was sent more than once never changes a server's estimate or its variance.
2. Every wait lies between the floor and the ceiling.
3. Each timeout doubles that server's wait, up to the ceiling, and only a reply to a request that was sent once brings it back to the computed value.
4. No more estimates are kept than the cache holds, and a server that was dropped starts again from the initial estimate.
5. No server is sent more requests in any one second than its limit, even if it was dropped from the cache meanwhile.
6. Every name is reported once, a record with the server that really gave it, and no name is given up before every server has been asked for it.

## Other rules
- A record is asked for as `GET URL/NAME`, where 200 carries the record and 404 says that there's none.
- One mirror's 404 is final, so a mirror that lags behind can hide a record. The report names the server that said it.
- A name that has moved to another server has been sent more than once. So a server learns nothing from the retries that it answers.
- A failure count covers the whole run, even if its server is dropped from the cache. It has no say in which server is chosen.
- The computed wait is the estimate plus four variances, or plus half the estimate if that's more. A server's first sample replaces the initial estimate. Later ones move the estimate by an eighth of the difference, and the variance by a quarter.
- Each request has a new connection, so a sample and a wait cover connecting, TLS and the whole body. A request that times out is closed, and its late reply is never read.
- Only a 200 or a 404 is a reply. Any other status, a broken connection or a record over 16 MiB is a failure that leaves the estimate and the wait alone. Redirects aren't followed, and Retry-After isn't read.
- An unmeasured server gets one name first, if it's in the cache or the cache has room. Otherwise the lowest estimate wins, then the fewest requests in flight, then the first in the list. A retry prefers the servers that have had that name the fewest times.
- After a failure, a server is passed over for four of its waits, and then gets one request at a time until it replies. It's still used for a name that has no other server left.
- When the best server is at its limit, the name goes to the next best that isn't failing, or else waits.
- After an error, a name may go to another server at once, but not to the same one until that request's wait has run out.
- A request counts against its server's limit from its beginning until a second after its end, so a slow server gets well under its limit. Each run counts for itself.
- A server is used when a request to it begins or ends. One that's dropped with a request in flight has that request's ending applied to the initial estimate.
- A list that has the same host, port and path twice is refused. Two host names for one machine count as two servers. URLs are printed whole, with any query.
- Names are trimmed, blank lines are skipped, and a repeated name is looked up and reported once. A name with `.` or `..` as a whole part refuses the batch before anything is sent.
- Records are held in memory until the end, and a run that's interrupted prints nothing.
