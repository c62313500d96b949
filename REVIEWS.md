# Reviews

## 2027-01-07, of d8a997a

One bug was found. Everything here was seen with the built program, against mirrors on real sockets.

### Bug: names wait minutes behind a redirect while a healthy mirror stands idle

**Input.** 200 names, `--parallel 128`, and three mirrors, listed in this order:

| Mirror | Limit | What it does |
|-|-|-|
| A | 100 | Has moved. After 10 ms, it gives a 301 to the same path on B |
| B | 1 | Varies, as below |
| C | 100 | Gives every record in 50 ms |

**The right answer** is all 200 found in a few seconds, since C alone can serve them in about one. SPEC.md says to stop waiting for a slow reply and retry elsewhere, with no wait above the ceiling, which is 10 s here. README.md says that dead mirrors needn't be pruned from the list. B's limit is a reason to hold back requests to B, but not to keep those names from C.

**What it did.** It found all 200, but 64 of them were kept at A and let through one at a time, while C had room. With B silent, the last of them was first sent to C after 121 s, though A and B had both been failing since the first seconds.

| B | The run took | With `--redirects 0` | With B left off the list |
|-|-|-|-|
| Gives the record in 20 ms | 65 s | 1.1 s | 0.1 s |
| Refuses connections | 64 s | 1.1 s | 1.1 s |
| Accepts, and never replies | 121 s | 1.2 s | 1.2 s |

In the first row, A's line shows an estimate of 47 ms and no failure, so the report doesn't say where the time went. With a limit of 5 for B, the three runs took 13, 13 and 25 s. With default options, 40 names and a silent B took 8.5 s, against 1 s with `--redirects 0`. README.md and NOTES.md do say that a redirect can keep a name for longer than the ceiling, but not that it can make a batch 100 times slower than ignoring the redirect would.

### For the owner to decide

README.md or NOTES.md allows each of these, but they could hurt a user. The worst come first.

1. **One mirror's 404 can confirm itself.** A redirects to B, which is listed and lags. C has every record, and takes 80 ms. With `--confirm 2`, 48 of 100 names were `missing` at A and B, though only B ever gave a 404, and C wasn't asked for them. With `--redirects 0`, all 100 were found. The line has no sign of the redirect. This is the first open question in NOTES.md.
2. **A redirect to a sign-in page counts as a record.** A sends every name to `/login`, which gives a 200, and C is healthy. 36 of 40 names were `found` with that page as their record, and the exit was 0. Only `fetched_from` shows it.
3. **A redirect under another host name escapes a mirror's limit.** B is listed by its IP address with a limit of 2, and A redirects to it by name. B got 100 requests in one second. A redirect to another port, such as from http to https, isn't limited either.
4. **A mirror can have the tool read from this machine.** A redirect to an unlisted port on the loopback address was followed, and the reply was printed. That's the default.
5. **A record that may be cut short still exits with 0.** A reply with no length was `found`, and only `may_be_cut_short` warns of it.
6. **Each run has its own limit, and Retry-After isn't read.** Four short runs in a row sent 20 requests in one second to a mirror whose limit is 5. A mirror that gave 429 with `Retry-After: 60` got 32 requests for 8 names in under 3 s.
7. **Giving up can take minutes.** 8 names took 325 s at one mirror that has a limit of 1 and takes no connections. With `--confirm 2`, one live mirror and one silent one, 16 missing names took 71 s.
8. **The fastest mirror may never be tried.** With the default cache, a 5 ms mirror listed after 16 that take 200 ms got none of 800 names.

### What else was tried, with nothing wrong

- The ticket's four live cases, and about 70 odd `Location`s: relative ones, dot segments, escapes, empty queries, other spellings of a host, and very long ones. `fetched_from` was always the address that the server was asked for.
- Redirects and records that are cut short, chunked, compressed, empty or of 16 MiB. Redirects from http to https and back, and https with 512 names at once or as few as 30 open files.
- Odd names and mirror URLs, options at and past their bounds, damaged lists of servers, input through pipes and links, and a full disk for the report.
- 120 random batches, on mirrors that redirect to each other, fail, stall and lag. None panicked or hung, went over a limit, or gave a record with the wrong address.
- Up to 10,000 names on 500 mirrors, and 100 mirrors that redirect to one. Each ran at about the rate that the limits allow.

## 2027-01-07, second review, of 785f318

The code is the same as in the review above, so its bug is still there. This one left redirects alone, and looked at healthy mirrors that have a bad moment, bad names among good ones, and narrow links. Three more bugs were found, all with the built program, real sockets and default options.

### Bug 1: a stall of 0.4 s puts the best mirror out of use for minutes

**Input.** 1,000 names, and these mirrors, listed in this order:

| Mirror | Limit | What it does |
|-|-|-|
| A | 1000 | Gives every record in 20 ms. Just once, from 1.0 s to 1.4 s into the run, it stalls, and then answers all that it was asked meanwhile |
| B | 2 | Gives every record in 100 ms |
| Five more | 100 | Refuse connections |

**The right answer** is all found in about 4 s. A lost no request, and was never more than about 0.2 s later than its wait. SPEC.md says to pick fast servers. README.md says that there's no need to prune the list, and that dead mirrors together cost about what one does.

**What it did.** It found all 1,000 in 242 s. A was sent nothing for 240 s, while names queued for B. A's line ends with a wait of 200 ms and 8 failures, so the report doesn't say where the time went.

| Change to the input | The run took |
|-|-|
| None | 242 s |
| No stall | 3.3 s |
| B left off the list | 3.6 s |
| The dead mirrors left off the list | 43 s |
| Ten dead mirrors, and 2,000 names | 444 s |
| B has a limit of 1000 and takes 800 ms, and 3,000 names | 244 s, against 9.4 s with no stall |

This does follow from README.md's formula for a rest. But its only figures are for dead mirrors, at 7.2 s for one, and nothing warns that adding a healthy backup can make a batch over 60 times slower.

### Bug 2: the tool's own resends lose a record that a healthy mirror serves in a third of the ceiling

**Input.** One mirror, with a limit of 100, behind a link of 1 MB/s that its connections share equally. There are 20 names whose records are 100 bytes, and then `big`, whose record is 3.5 MB. The mirror starts every reply at once, and never fails or stalls.

**The right answer** is `big` found, with exit 0. It takes 3.5 s to fetch, the ceiling is 10 s, and the record is well under 16 MiB. With `--attempts 1` it's found in 3.7 s, and allowing retries shouldn't lose a record that one try gets. SPEC.md says to retry without flooding anyone.

**What it did.** It asked for `big` four times in 1.4 s, while the first reply was arriving, and downloaded all four copies at once. None finished within the ceiling. After 11.5 s and 11 MB, `big` was `unanswered` with "the wait ran out", and the exit was 1. That happened in four runs out of four, on two separately written servers, so running it again doesn't help. Rules 7 and 11 in NOTES.md are kept only in the letter, since it's the tool that makes the mirror too slow.

The same happens with small records, at a mirror that serves one request at a time and takes 1 s for each. Of 40 names, 8 were `unanswered` after 72 s and 72 requests. With `--attempts 1`, all 40 were found in 40 s.

### Bug 3: a few refused names hold up all of the good ones

**Input.** 16 healthy mirrors, each with a limit of 5, that reply in 100 ms. There are 1,000 names. Every mirror answers 403 for ten of them, which are the 51st, the 151st and so on, as for private records.

**The right answer** is 990 found and 10 `unanswered` in about 25 s. With 404 in place of 403 the run takes 14 s, and all of the ten names' attempts come to 640 more requests, which is 9 s more at that rate. No mirror ever failed on any other name.

**What it did.** The statuses were right, but it took 96 s and 108 s in two runs, and 107 s with 410. Good names were still waiting to be sent after 99 s. Over the run it sent 15 to 17 requests a second, where the limits allow 80. A single such name took the run from 14 s to 26 s. With four mirrors that have a limit of 20, the ten took it from 14 s to 40 s.

### For the owner to decide

The docs allow each of these, but they could hurt a user. The numbers go on from the list above.

9. **A restart of 3 s loses names.** The only mirror answered 503 for 3 s in the middle of 1,000 names, and 32 were `unanswered`. An error doesn't lengthen the wait, so a name uses up its four attempts in about 0.6 s, far short of the ceiling. When the mirror that restarted was the origin, beside one that lacked every name, 32 were `unconfirmed`.
10. **A 410 isn't "missing", and a 203 isn't a record.** Both are errors, so the name is `unanswered`, after all of its attempts at every mirror.
11. **Names that hang at every mirror can take most of the run.** With bug 3's input, but no reply at all for the ten names, the run was stopped after 560 s. A run that's stopped prints nothing, so the records that it had were lost.

### What else was tried, with nothing wrong

- A mirror that dies or slows down in mid-batch, one that loses 2% of requests, one whose first reply is slow, a resend that's answered, a cache of one, and 1,000 dead mirrors beside a live one. No mirror was sent more than its limit in any of these runs, or in those of bugs 1 and 3.
- 26 odd replies, with interim responses, bare line feeds, folded and huge headers, trailers, bytes after the body, a 404 that's cut short, and records with control characters or a byte order mark.
- https with 145 roots and 512 names at once, an untrusted certificate, the TLS helper killed in mid-batch or missing, and the program run through a link.
- SIGINT, SIGTERM and SIGHUP, a pause of 2 s, huge values for the times, the cache and the attempts, and misspelled or repeated keys in the list of servers.
- 200,000 names, which took 22 s and 80 MB, and 300 records of 1 MiB, which took 316 MB.
