# Notes

## Open questions about the spec
- **Has a query that moves to another server been "sent more than once"?** Taken as yes. Only a reply to a name's very first send is measured, which keeps Karn's rule under either reading. The price is that a server learns nothing from the retries that it answers.
- **What do the servers speak?** The spec only says HTTP. Taken as `GET URL/NAME`, where 200 carries the record and 404 says that there's none.
- **Is one mirror's 404 final?** Taken as yes, since mirrors hold the same records. A mirror that lags behind can so hide a record, and the report names the server that said it.
- **Is a failure count forgotten with the estimate?** Taken as no. It covers the whole run, and has no say in which server is chosen.

## Rules that must always hold
1. A reply to a request that was sent more than once never changes a server's estimate or its variance.
2. Every wait lies between the floor and the ceiling.
3. Each timeout doubles that server's wait, up to the ceiling, and only a reply to a request that was sent once brings it back to the computed value.
4. No more estimates are kept than the cache holds, and a server that was dropped starts again from the initial estimate.
5. No server is sent more requests in any one second than its limit, even if it was dropped from the cache meanwhile.
6. Every name is reported once, a record with the server that really gave it, and no name is given up before every server has been asked for it.
