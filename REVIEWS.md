# Reviews

## 2027-01-07, after `EXTEND` was added (f8d0eb0)
**No bug found.** These were tried on the built server:
- 100,000 random requests against a model written for this review, with kills, trims, keys that are prefixes of each other, non-ASCII and 1,024-byte keys, and open ranges. Every reply agreed.
- 16 connections racing writes against `RESERVE` and `EXTEND`, through 20 kills. All 21,871 jobs committed, nobody wrote a key that a job had added, and none of the 111,367 commits was lost or doubled.
- The largest `EXTEND` that there's room for, with 192 MB and 600 MB, four shapes of key, and short and long names, each followed by a kill. It was either kept or got `ERR full`. The slowest request of the review took 10 seconds, to reserve a range over 1.9 million keys of an ended reservation.
- The largest ids, malformed and unfinished lines, and 300 idle connections that had each sent and fetched about 1 MB.
- A write that the disk refuses, a damaged or missing log, a folder replaced while in use, and a second server on the same folder through a link.

Setting the machine's clock wasn't tried, nor a wrong token. src/main.tests simulates both.

### For the owner to decide
Each of these was seen, and could hurt a user, but breaks no stated rule.

1. **Certifying from a position that `EXTEND` has moved can hide a stale read.** This bears on the first open question in NOTES.md. Here east reads `rate` at position 0 without reserving it:

       east> RESERVE 1 60000 KEY order/1        RESERVED 0
       west> CERTIFY 1 0 WRITE rate DATA 2      COMMITTED 1
       west> CERTIFY 2 1 WRITE stock/7          COMMITTED 2
       east> EXTEND 1 KEY stock/7               RESERVED 2
       east> CERTIFY 1 2 READ order/1 READ rate READ stock/7 WRITE stock/7
                                                COMMITTED 3

   That's right for snapshot 2, but the job used the old rate. README.md says to "certify from there", and doesn't warn that whatever was read before it was reserved has to be read again. Should it?
2. **Sending a `RESERVE` again after it has run out drops the added keys, and the reply can be the same.** `RESERVE 2 300 KEY c` and `EXTEND 2 KEY d` each get `RESERVED 0`. After 0.4 seconds the same `RESERVE` gets `RESERVED 0` again, but it's a new reservation, and another replica's write to `d` commits. Should a client be able to tell a repeat from a fresh start?
3. **Two jobs can block each other for up to a minute.** With `a` reserved by east and `b` by west, east's `EXTEND 1 KEY b` and west's `EXTEND 1 KEY a` each get `BLOCKED`. README.md says that a blocked request has to be sent again, which can't help until one of them ends. Should it say who gives way, by `RELEASE`?
4. **One large `EXTEND` can use up other jobs' time.** While a range took in a million of its own keys, other changes waited 6 seconds, as README.md's Limits says. Another replica's `EXTEND`, sent 0.3 seconds into a reservation of 2,000 ms, got `ERR not_reserved` after that wait.
5. **A reservation keeps no room for its own transaction.** Once another replica had filled the memory, the holder's `CERTIFY 1 0 READ order/1 WRITE order/1` got `ERR full`. Rule 8 allows that, but the job's work is lost if no room is made in time.
6. **A log that's cut short after a crash loses commits, and their numbers are given out again.** After 100 commits and a kill, the log was cut to 30% of its length. The server started at head 22, logging only that it had removed 112 bytes, and a repeat of transaction 100 got `COMMITTED 23`. After a clean stop it refuses the same cut. The store can't tell this from a torn write, so a bad copy of a crashed server's folder goes unnoticed.

### What's called proved
In a scratch copy, `stet prove` still passed with three slips in src/talk.stet: `ERR bad` for a valid transaction with over 50 reads, `ERR not_reserved` after a large `EXTEND` had been decided, and an `EXTEND` made on a copy of the state, so that `RESERVED` saved nothing (that one drew a warning). The committed code has none of them. README.md now says that errors, and that a decision is what gets saved, are only tested.

## 2027-01-07, a second look at the same code (4d29d1b)
**No bug found.** These were tried on the built server, where the review above hadn't looked. The clock and the disk's faults were faked for that one process.
- Setting the clock forward and back, by a second to 100 years, both while it ran and while it was down. Reservations ended when README.md says, and none came back. (The runtime stops at a date 300 years on, which Linux can't be set to.)
- Wrong and nearly right tokens, odd values of `TOKENS`, and 8,000 wrong tries from one address. No stranger got in, and no replica was locked out.
- 12 connections adding to counters, half of them by `RESERVE` and `EXTEND`, through failed syncs, spells of a full disk, 30 kills, 43 clean stops and 7 rewrites of the log. None of the 189,316 commits was lost, doubled or changed, and no request that was turned down had committed.
- Filling 192 MB with small commits, with 1 KB payloads, and with rejections alone (1.6 million), and then a kill, a full fetch, `ACK` and `FORGET`. It took transactions again each time.
- Large requests that arrive together, 200,000 reservations ended by one `LEAVE`, and large requests just after a large reservation has ended. The slowest was an `EXTEND` that took in 3 million of its own keys, in 19 seconds.
- 900 waiting fetches, a whole `WAIT 60000`, five idle minutes, and lines that end in CRLF.

### For the owner to decide
Each of these was seen, and breaks no stated rule.

1. **Once the disk is full, catching up may not cure it, and can stop `FORGET` and `LEAVE` too.** On a 40 MB disk, east and west joined at 0, and east sent transactions of three new keys each until it got `ERR full`. Then both caught up:

       east> ACK 161285                        OK
       west> ACK 161285                        OK
       (5 seconds later)
       east> FORGET 161300                     ERR full
       east> STATUS                            STATUS 2 161285 161285
       east> CERTIFY 161301 161285 WRITE a     ERR full

   No history was retained, but both requests still got `ERR full` after five minutes, and after a restart, until the disk was made larger. With 1,000 keys in each transaction on a 100 MB disk, `JOIN` and `LEAVE` got it too. NOTES.md only promises those "for as long as the store's small reserve lasts", but removing the trimmed history used that up within seconds of the `ACK`. A disk that was filled by 100 KB payloads recovered by itself in a minute. README.md says "Try again later", and nothing of how much disk to allow. Should it recover, or should README.md say that someone has to make room?
2. **A line that takes over 30 seconds to arrive loses its connection, with no reply.** A `CERTIFY` of 1 MB, sent steadily at 25 KB a second, was cut off at 30 seconds. Sending it again, as README.md says to, can't help on such a link. Neither README.md nor NOTES.md gives this limit. Should they?
3. **Very large transactions can outrun the removal of trimmed history.** With 192 MB, a lone member wrote 50,000 new keys in each transaction, and sent `ACK` and `FORGET` after every commit. In 40 seconds it had 135 commits, and got `ERR full` 187 times between them with no history retained. With 10,000 keys in each, it never did.
4. **One `ACK` can hold up everyone for seconds.** After one that trimmed 2,000 commits of 104,000 keys each (8.5 GB of memory), another replica's one-key transaction waited 7.8 seconds. That's longer than many a reservation, and README.md's Limits doesn't list it.
