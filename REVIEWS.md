# Reviews

## 2027-01-07, of d8a997a

One bug was found. Everything here was seen with the built program, against mirrors on real sockets.

### Bug: names wait minutes behind a redirect while a healthy mirror stands idle

**Input.** 200 names, `--parallel 128`, and three mirrors, listed in this order:

| Mirror | Limit | What it does |
|-|-|-|
| A | 100 | Has moved. After 10 ms, it gives a 301 to the same path on B |
| B | 1 | Varies, as below |
| C | 100 | Gives every record in 50 ms |

**The right answer** is all 200 found in a few seconds, since C alone can serve them in about one. SPEC.md says to stop waiting for a slow reply and retry elsewhere, with no wait above the ceiling, which is 10 s here. README.md says that dead mirrors needn't be pruned from the list. B's limit is a reason to hold back requests to B, but not to keep those names from C.

**What it did.** It found all 200, but 64 of them were kept at A and let through one at a time, while C had room. With B silent, the last of them was first sent to C after 121 s, though A and B had both been failing since the first seconds.

| B | The run took | With `--redirects 0` | With B left off the list |
|-|-|-|-|
| Gives the record in 20 ms | 65 s | 1.1 s | 0.1 s |
| Refuses connections | 64 s | 1.1 s | 1.1 s |
| Accepts, and never replies | 121 s | 1.2 s | 1.2 s |

In the first row, A's line shows an estimate of 47 ms and no failure, so the report doesn't say where the time went. With a limit of 5 for B, the three runs took 13, 13 and 25 s. With default options, 40 names and a silent B took 8.5 s, against 1 s with `--redirects 0`. README.md and NOTES.md do say that a redirect can keep a name for longer than the ceiling, but not that it can make a batch 100 times slower than ignoring the redirect would.

### For the owner to decide

README.md or NOTES.md allows each of these, but they could hurt a user. The worst come first.

1. **One mirror's 404 can confirm itself.** A redirects to B, which is listed and lags. C has every record, and takes 80 ms. With `--confirm 2`, 48 of 100 names were `missing` at A and B, though only B ever gave a 404, and C wasn't asked for them. With `--redirects 0`, all 100 were found. The line has no sign of the redirect. This is the first open question in NOTES.md.
2. **A redirect to a sign-in page counts as a record.** A sends every name to `/login`, which gives a 200, and C is healthy. 36 of 40 names were `found` with that page as their record, and the exit was 0. Only `fetched_from` shows it.
3. **A redirect under another host name escapes a mirror's limit.** B is listed by its IP address with a limit of 2, and A redirects to it by name. B got 100 requests in one second. A redirect to another port, such as from http to https, isn't limited either.
4. **A mirror can have the tool read from this machine.** A redirect to an unlisted port on the loopback address was followed, and the reply was printed. That's the default.
5. **A record that may be cut short still exits with 0.** A reply with no length was `found`, and only `may_be_cut_short` warns of it.
6. **Each run has its own limit, and Retry-After isn't read.** Four short runs in a row sent 20 requests in one second to a mirror whose limit is 5. A mirror that gave 429 with `Retry-After: 60` got 32 requests for 8 names in under 3 s.
7. **Giving up can take minutes.** 8 names took 325 s at one mirror that has a limit of 1 and takes no connections. With `--confirm 2`, one live mirror and one silent one, 16 missing names took 71 s.
8. **The fastest mirror may never be tried.** With the default cache, a 5 ms mirror listed after 16 that take 200 ms got none of 800 names.

### What else was tried, with nothing wrong

- The ticket's four live cases, and about 70 odd `Location`s: relative ones, dot segments, escapes, empty queries, other spellings of a host, and very long ones. `fetched_from` was always the address that the server was asked for.
- Redirects and records that are cut short, chunked, compressed, empty or of 16 MiB. Redirects from http to https and back, and https with 512 names at once or as few as 30 open files.
- Odd names and mirror URLs, options at and past their bounds, damaged lists of servers, input through pipes and links, and a full disk for the report.
- 120 random batches, on mirrors that redirect to each other, fail, stall and lag. None panicked or hung, went over a limit, or gave a record with the wrong address.
- Up to 10,000 names on 500 mirrors, and 100 mirrors that redirect to one. Each ran at about the rate that the limits allow.
