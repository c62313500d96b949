// How things end. A request has an `Outcome` when it closes. Its wait has an `Ending`, which may
// come sooner, and is all that its server is judged by. A name has a `Verdict` once all of its
// requests have closed.

// A 200 or a 404. A record is `may_be_cut_short` if its server gave no length, and just closed the
// connection. If it came by a redirect, `fetched_from` is the address that gave it.
pub type Answer =
  | record(body: List<u8>, may_be_cut_short: Bool, fetched_from: Text?)
  | no_such_record

// Each of these counts as one failure of its server. Only a `timeout` doubles that server's wait. A
// `rejection` is an error that may be the name's fault, so by itself it doesn't make the server
// failing. The text is for the operator.
pub type Failure = timeout | error(Text) | rejection(Text)

pub type Outcome = answer(Answer) | failed(Failure)

// A wait that runs out is a timeout, though its request may yet be answered. A request is
// `overtaken` if another's answer has made it pointless, which is no failure.
pub type Ending = answered | failed(Failure) | overtaken

// A name is `unconfirmed` if it had some 404s, but not enough to be missing. With no answer at all,
// it has its last failure.
pub type Verdict = answer(Answer) | unconfirmed | unanswered(Failure)
