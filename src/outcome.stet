// What a request can come to.

// A 200 or a 404. A record is `may_be_cut_short` if its server gave no length, and just closed the
// connection. If it came by a redirect, `fetched_from` is the address that gave it.
pub type Answer =
  | record(body: List<u8>, may_be_cut_short: Bool, fetched_from: Text?)
  | no_such_record

// Each of these counts as one failure of its server. Only a `timeout` doubles that server's wait. A
// `rejection` is an error that may be the name's fault, so by itself it doesn't make the server
// failing. The text is for the operator.
pub type Failure = timeout | error(Text) | rejection(Text)

// How a request closed.
pub type Outcome = answer(Answer) | failed(Failure)
