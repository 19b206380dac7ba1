# Reviews

## 2027-01-07, after `EXTEND` was added (f8d0eb0)
**No bug found.** These were tried on the built server:
- 100,000 random requests against a model written for this review, with kills, trims, keys that are prefixes of each other, non-ASCII and 1,024-byte keys, and open ranges. Every reply agreed.
- 16 connections racing writes against `RESERVE` and `EXTEND`, through 20 kills. All 21,871 jobs committed, nobody wrote a key that a job had added, and none of the 111,367 commits was lost or doubled.
- The largest `EXTEND` that there's room for, with 192 MB and 600 MB, four shapes of key, and short and long names, each followed by a kill. It was either kept or got `ERR full`. The slowest request of the review took 10 seconds, to reserve a range over 1.9 million keys of an ended reservation.
- The largest ids, malformed and unfinished lines, and 300 idle connections that had each sent and fetched about 1 MB.
- A write that the disk refuses, a damaged or missing log, a folder replaced while in use, and a second server on the same folder through a link.

Setting the machine's clock wasn't tried, nor a wrong token. src/main.tests simulates both.

### For the owner to decide
Each of these was seen, and could hurt a user, but breaks no stated rule.

1. **Certifying from a position that `EXTEND` has moved can hide a stale read.** This bears on the first open question in NOTES.md. Here east reads `rate` at position 0 without reserving it:

       east> RESERVE 1 60000 KEY order/1        RESERVED 0
       west> CERTIFY 1 0 WRITE rate DATA 2      COMMITTED 1
       west> CERTIFY 2 1 WRITE stock/7          COMMITTED 2
       east> EXTEND 1 KEY stock/7               RESERVED 2
       east> CERTIFY 1 2 READ order/1 READ rate READ stock/7 WRITE stock/7
                                                COMMITTED 3

   That's right for snapshot 2, but the job used the old rate. README.md says to "certify from there", and doesn't warn that whatever was read before it was reserved has to be read again. Should it?
2. **Sending a `RESERVE` again after it has run out drops the added keys, and the reply can be the same.** `RESERVE 2 300 KEY c` and `EXTEND 2 KEY d` each get `RESERVED 0`. After 0.4 seconds the same `RESERVE` gets `RESERVED 0` again, but it's a new reservation, and another replica's write to `d` commits. Should a client be able to tell a repeat from a fresh start?
3. **Two jobs can block each other for up to a minute.** With `a` reserved by east and `b` by west, east's `EXTEND 1 KEY b` and west's `EXTEND 1 KEY a` each get `BLOCKED`. README.md says that a blocked request has to be sent again, which can't help until one of them ends. Should it say who gives way, by `RELEASE`?
4. **One large `EXTEND` can use up other jobs' time.** While a range took in a million of its own keys, other changes waited 6 seconds, as README.md's Limits says. Another replica's `EXTEND`, sent 0.3 seconds into a reservation of 2,000 ms, got `ERR not_reserved` after that wait.
5. **A reservation keeps no room for its own transaction.** Once another replica had filled the memory, the holder's `CERTIFY 1 0 READ order/1 WRITE order/1` got `ERR full`. Rule 8 allows that, but the job's work is lost if no room is made in time.
6. **A log that's cut short after a crash loses commits, and their numbers are given out again.** After 100 commits and a kill, the log was cut to 30% of its length. The server started at head 22, logging only that it had removed 112 bytes, and a repeat of transaction 100 got `COMMITTED 23`. After a clean stop it refuses the same cut. The store can't tell this from a torn write, so a bad copy of a crashed server's folder goes unnoticed.

### What's called proved
In a scratch copy, `stet prove` still passed with three slips in src/talk.stet: `ERR bad` for a valid transaction with over 50 reads, `ERR not_reserved` after a large `EXTEND` had been decided, and an `EXTEND` made on a copy of the state, so that `RESERVED` saved nothing (that one drew a warning). The committed code has none of them. README.md now says that errors, and that a decision is what gets saved, are only tested.
