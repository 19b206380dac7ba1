# Write Conflict Certifier
When several replicas of a database all accept writes, something has to decide which of their transactions can stand. This TCP server does that. A replica tells it what a transaction read and wrote, and it either gives the transaction the next number in one shared order, or rejects it for having read stale data. Every replica then fetches the same commits in that order, with hints for applying them in parallel. Every change is on disk before anyone hears of it.

## What a replica does
Commits are numbered from 1. A *position* n means every commit up to n, so 0 is the empty database, and a transaction's *snapshot* is the position that it read from. The *head* is the latest commit. The server trims the commits that no replica needs any more, and the *floor* is the latest that it has trimmed.

1. **It joins.** It signs in with its token, and sends `JOIN` with the position that it has reached. That makes it a *member*, for which the later commits are kept. A new cluster's replicas should all join before any acknowledges, and one that comes later starts from a copy of another's data.
2. **It certifies each transaction.** It gives the transaction an *id* of its own, from 1 up, and sends `CERTIFY` with the id, the snapshot and the keys. The answer is a *verdict*, which is final. If that's lost, the same request gets it again. To run a rejected transaction again, the replica gives it a new snapshot and a new id.
3. **It fetches** everyone's commits by `FETCH`, and applies them.
4. **It acknowledges** by `ACK` how far it has applied them, so that the history can be trimmed.
5. **It forgets** by `FORGET` the ids that it won't ask about again. Their verdicts are kept until then, however far the history is trimmed.

## Running it
Build the server with `stet build`. Then start it, giving each replica a name and a token of 16 to 16,384 random bytes.

```sh
TOKENS=east:east-0123456789abcdef,west:west-0123456789abcdef \
  tmp/main --listen 127.0.0.1:7400 --data data
```

In another terminal, these commands for bash connect as east, take it through those five steps, and print the replies. Run them while the folder `data` is new.

```sh
exec 3<>/dev/tcp/127.0.0.1/7400
cat >&3 <<END
HELLO east-0123456789abcdef
JOIN 0
CERTIFY 1 0 RANGE room/a room/b WRITE room/a7 DATA ann
CERTIFY 2 0 RANGE room/a room/b WRITE room/a9 DATA bo
CERTIFY 3 0 READ seat/4 WRITE seat/4 DATA cy
FETCH 0
ACK 2
FORGET 3
END
head -n 10 <&3
```

```text
OK east
OK
COMMITTED 1
CONFLICT 1 east 1 room/a7
COMMITTED 2
COMMITS 2 2
1 east 1 AFTER 0 WRITE room/a7 DATA ann
2 east 3 AFTER 0 WRITE seat/4 DATA cy
OK
OK
```

Transactions 1 and 2 both read the keys from `room/a` up to `room/b` at snapshot 0, and each books a room among them. The first becomes commit 1. The second is rejected, because commit 1, which was east's transaction 1, has since written `room/a7`. Transaction 3 uses another key, and becomes commit 2. The fetch returns two commits and says that the head is 2. Each is marked `AFTER 0`, so neither has to wait for the other.

## What's proved, in short
The proofs cover what the server decides, and the replies that report it. A transaction never commits if a write after its snapshot touched anything that it read. Asking again never gets a different verdict, and a snapshot that's too old is refused. Of two retained commits that write one key, the later is marked to wait. History that a member needs is never trimmed, and nobody else writes a key while it's reserved.

It's only tested that those decisions are saved and survive a crash, that the `ERR` replies are right, and that the server recovers from a full memory or disk. The detail is at the end of this page.

## The protocol
A request is a line of UTF-8 of up to 1 MiB, with single spaces between its words. All of it has to arrive within 30 seconds of its first byte, so the longest needs 35 KB a second. A slower line changes nothing, and its connection is closed with no reply. Each connection's requests are done one at a time, so open several for more throughput. One that's silent for five minutes is closed.

| Request | Reply | |
|-|-|-|
| `HELLO token` | `OK name` | Every connection begins with this. |
| `JOIN position` | `OK` | It can be sent again after a restart. |
| `CERTIFY id snapshot clause…` | a verdict, or `BLOCKED replica id` | Only a reservation can block it. |
| `FETCH position [WAIT ms]` | `COMMITS count head`, and a line for each | Gets the commits after the position, at most 1,000 or about 256 KB at a time. If there are none, `WAIT` waits up to 60,000 ms for one. |
| `ACK position` | `OK` | Also promises that the replica has no open transaction with an older snapshot. History is trimmed up to the slowest member. |
| `FORGET id` | `OK` | Forgets the replica's ids up to this one. |
| `LEAVE` | `OK` | Stops keeping history for the replica. Its verdicts still take room, so for one that's gone for good, send this and `FORGET` with its token. |
| `STATUS` | `STATUS count floor head`, and `name position` for each member | Shows who is holding the history back. |
| `RESERVE id ms clause…` | `RESERVED position`, or `BLOCKED replica id` | Keeps others from writing some keys for 1 to 60,000 ms, so that the transaction with that id can commit. |
| `EXTEND id clause…` | the same | Adds keys to the replica's reservation for that id. |
| `RELEASE id` | `OK` | Ends that reservation, if there is one. |

**A transaction's clauses** are any number of `READ key`, `RANGE start end` and `WRITE key`, and then optionally `DATA word`, a payload that's passed on to those who fetch the commit. A key is a word of up to 1,024 bytes other than `*`, with no ASCII control character, and keys are compared byte by byte. Send binary keys in hex, which keeps their order. A range includes its start but not its end, and `*` leaves either open. List a key that was looked up and not found as read, and one that was deleted as written.

| Verdict | |
|-|-|
| `COMMITTED number` | Nothing that it read has been written since its snapshot. |
| `CONFLICT number replica id key` | That commit came after its snapshot, and wrote that key, which it read. |
| `REFUSED too_old floor` | Its snapshot is before the floor. |
| `REFUSED too_new head` | Its snapshot is past the head. |

**A fetched commit** is `number replica id AFTER n`, followed by its `WRITE` and `DATA` clauses. It can be applied as soon as every commit up to n has been, alongside any others that are ready. The commits in between write none of its keys. Only give readers a snapshot that has no gaps.

**Errors** aren't verdicts. After `ERR unsure` or a lost connection, the request may have been saved, so send it again. With any other error, that request changed nothing.

| `ERR` | |
|-|-|
| `bad` | An argument is malformed or out of range, or a range is empty. |
| `not_joined` | Only a member can do that. |
| `not_reserved` | The id has no reservation that lasts. |
| `too_old`, `too_new` | The position is before the floor, or past the head. |
| `id_reused`, `forgotten` | The id belongs to a different transaction or reservation, or has been forgotten. |
| `full` | There's no room in memory or on disk. Have the replicas catch up and forget their ids, and try again. If there was none for the connection or its reply, it's closed. |
| `denied`, `unknown`, `too_long` | The token is wrong, there's no such command, or the line is too long. The connection is closed. |

## Reservations
On a busy cluster, a slow job would always find that something it read had been written. So it first reserves all that it may read or write, by one or more clauses `KEY key` and `RANGE start end`. It then fetches as far as the position in the reply, does its work, and certifies as usual under the same id. If it learns of more keys as it goes, it adds them by `EXTEND`. Here east reserves an order, and then finds that it needs a stock row too.

    east> RESERVE 1 5000 KEY order/1
          RESERVED 0
    west> CERTIFY 1 0 WRITE stock/7 DATA 12
          COMMITTED 1
    east> EXTEND 1 KEY stock/7
          RESERVED 1
    west> CERTIFY 2 1 WRITE stock/7 DATA 11
          BLOCKED east 1
    east> FETCH 0
          COMMITS 1 1
          1 west 1 AFTER 0 WRITE stock/7 DATA 12
    east> CERTIFY 1 1 READ order/1 READ stock/7 WRITE stock/7 DATA 9
          COMMITTED 2
    west> CERTIFY 2 1 WRITE stock/7 DATA 11
          COMMITTED 3

**A transaction is blocked** if it would otherwise commit, but writes a key in a reservation other than its own, even one of the same replica's. `BLOCKED` names one such reservation. It isn't a verdict and changes nothing, so the request can be sent again under the same id. Reading a reserved key blocks nothing, and a reservation excuses its own transaction from no check.

**A well-formed `RESERVE`** gets the first of these that fits:
1. `ERR forgotten` if its id is forgotten.
2. `ERR id_reused` if its id has a verdict, or a reservation of other keys.
3. `RESERVED` and its current position, changing nothing, if its id has a reservation of just these keys, in any order and counting any that were added.
4. `ERR not_joined` or `ERR full`, as a new transaction would.
5. `BLOCKED` if it overlaps another reservation. Nothing is reserved.
6. `RESERVED` and the head.

**A well-formed `EXTEND`** may overlap what its reservation has, and adds no time. It gets the first of these that fits, and adds nothing unless that's the last:
1. `ERR not_reserved` if its id has no reservation that lasts.
2. `RESERVED` and its current position if the reservation already has all of those keys, so it's safe to send again.
3. `ERR full`, as a new `RESERVE` would, or if there's no room to replace the keys that its ranges take in.
4. `BLOCKED` if it overlaps another reservation.
5. `RESERVED` and a position. That doesn't follow the head. It only moves if a retained commit after it wrote an added key, and then to the last such commit, as it does for `stock/7` above. Fetch that far before you read the added keys, and certify from there.

**Before certifying from a later position, read again whatever hasn't been reserved without a break since it was read.** The server takes all of your reads to be from the snapshot that you give. Say that east reads `rate` at position 0 without reserving it, west then writes it, and an `EXTEND` moves east's position to 2. If east certifies from 2 without reading `rate` again, it commits work that was done with the old rate. The same goes for a key that was read before it was reserved, or under a reservation that ended and was made afresh.

**Two jobs can block each other,** and reservations have no queue, so sending their requests again can't help until one runs out. So all jobs follow one rule, which the server doesn't enforce: **a job that's blocked by a reservation which sorts before its own, by replica name and then id, sends `RELEASE` and starts again. Otherwise it waits,** and sends its request again. Names are compared byte by byte, and ids as numbers, so west gives way to east. A replica that keeps reserving the same keys can still keep others from them.

**A reservation ends,** with all of its keys, when its transaction gets any verdict, when its ms have passed, or when its replica leaves, forgets that id or releases it. A closed connection or a crash doesn't end it. Its id can then be reserved afresh, if it's still unused.

**Its time runs by the server's clock,** even while the server is down.
- Setting that clock forward takes as much off every reservation. One that ends early protects nothing more, so its transaction may get a conflict.
- Setting it back can lengthen a reservation, but none then has more than its whole ms to run again, counted from within a second of the change, or of the next start if the server is down.
- Setting it back revives no reservation whose end was saved. Running out is saved within about a second, and with any new verdict or reservation, so before anyone can take its keys. If the clock is set back before that, the reservation counts as not having run out, even if an `EXTEND` has been told that it had.

## Disk space
**Allow three times the most data that the server has to keep, plus 2 MB, and at least 40 MB.** That data is the commits which the slowest member hasn't acknowledged, the verdicts that aren't forgotten, and the reservations.

| | Counts as about this many bytes |
|-|-|
| A commit | 100, its replica's name and its payload. For each key that it writes, 16 and twice the key |
| A verdict | 100 and its replica's name. For a conflict, also 50, the key and the other replica's name |
| A reservation | 320. For each range, 64, its replica's name and both bounds. A key is both bounds of its range |

So 40 MB holds about 40,000 transactions of three short keys each. The rest of the disk is for the log, which grows with every change, and for the second copy of the data that it takes to rewrite the log. Whatever else is on the disk doesn't count as the server's.

**If the server's own data fills such a disk, it recovers by itself.** New transactions and reservations get `ERR full` once the data would take over a third of it. Repeats still get their answers, and the other requests keep working. Once every member has acknowledged the head and the ids have been forgotten, new transactions commit again within two minutes, with or without a restart. On a disk that's nearly full, changes may wait while the log is rewritten, and the store may warn that it has no room for a copy of its journal, which is harmless then.

**If something else fills the disk, or an earlier version of the server already has, someone may have to make room.** Until then any change can get `ERR full`. Free as much as the data folder takes, and have the replicas catch up and forget their ids. Don't remove anything from that folder. The server goes by the free space that the file system reports, so a quota that doesn't show there counts as something else filling the disk.

## Limits
- There's one certifier, with no standby. If its folder is lost or restored from a backup, the replicas have to be brought back in line by hand.
- A log that's cut short after a crash, as by a bad copy of the folder, looks like a write that the crash interrupted. The server starts from what's left, without the later commits and verdicts, and gives out their numbers again. **A replica that gets `ERR too_new` for a position that it has applied must stop.** That sign is lost once new commits reach that position, so after copying a folder, have every replica `JOIN` at its position before any certifies.
- Nothing is encrypted, including tokens, so keep it on a private network or behind a TLS tunnel.
- All of the data is also held in memory. `STET_MEMORY` sets the limit, which should be 192 MB or more. Let replicas catch up before you lower it, since a server that starts with about 70% of it in use answers large fetches with `ERR full`, and a fuller one may not take any request. Raising the limit again cures that.
- There can be two connections for each MB of that limit. Beyond that, a new one takes the place of one that hasn't signed in, or gets `ERR full`.
- A long line takes memory while it waits its turn. If more arrive at once than fit, which is about 35 of 1 MiB on a full server with 192 MB, the rest lose their connections and have to be sent again.
- Checking a range holds up other changes. It's slow only if the range has many retained keys, and many others have been written since the snapshot: two million of each take about a second.
- Reserve a range in place of many keys where you can. The longest `RESERVE`, of 130,000 keys, holds up other changes for half a second to a second, and needs 75 MB free, or 335 MB if its replica has the longest name.
- The same goes for `EXTEND`, where a range also counts as naming each of the reservation's own keys and ranges that it takes in. One that takes in a million short keys holds up other changes for several seconds, and needs 600 MB free. So do 90,000 of the longest.

## What's proved, in detail
These hold for any series of requests from an empty store, as far as "Where the proofs stop" allows.

**Requests and replies**
- A line is taken as a request exactly when it has one of the forms above. The request has every key and range that the line lists, byte for byte, and no others. src/grammar.stet says what a line means.
- A request is decided as its line asks, for the replica that signed in on that connection.
- A verdict, `RESERVED` or `BLOCKED` says what was decided. It's sent only after the store has reported success, and so is the `OK` for a change.
- Only requests and the sweeper read or change the saved data. The sweeper removes what's trimmed, forgotten or ended.

**Transactions**
- If there's room, a member's new transaction gets the first of these that fits:
  1. It's refused if its snapshot is too old or too new.
  2. It's told of a real conflict if a later commit wrote a key that it read, or any key inside one of its ranges.
  3. It's blocked if it writes a key that's reserved for another. That changes nothing.
  4. It commits.
- Asking again changes nothing, and never gets a different verdict. An id never commits twice, even after it's forgotten.
- `FORGET` retires just that replica's ids, up to the one that it names.

**The history**
- Commits are numbered without gaps, and none is changed, or removed before it's trimmed.
- A fetch returns the next commits in order, each with its replica, id, hint, writes and payload.
- Of two retained commits that write the same key, the later is marked to wait for the earlier. None waits for more than the last commit that wrote one of its keys, or the floor.
- `JOIN`, `ACK` and `LEAVE` record what they're told, and move no other member.
- History is trimmed to exactly the slowest member, so every commit after a member's position is still there.

**Reservations**
- While a reservation lasts, no other transaction commits a write to any key in it, and no other reservation has one of its keys.
- Its own transaction commits if it keeps to those keys, from a retained snapshot at or after its position, while the reservation lasts and there's room.
- It starts at the head, with just the keys that were named and all of its ms. A repeated `RESERVE` changes nothing.
- An `EXTEND` is granted only while the reservation lasts. It adds just the keys that it names, and no time. It moves the position only forward, to a commit that wrote one of those keys.
- An `EXTEND` that's blocked, or finds no reservation or no room, leaves every reservation as it was.
- `BLOCKED` names another reservation, which hasn't ended and overlaps what the request would write or reserve.
- A verdict, `RELEASE`, `FORGET` and `LEAVE` end the reservations that they should. No request or sweep changes any other's keys, position or time left.
- Once a reservation's end is saved, it stays ended, however the clock is set.

**The disk,** if the server has 8 MB of it or more
- The check for room passes only if enough would be left to rewrite the log. If that much is free, and data that's within its third fails the check, a rewrite is enough for it to pass. This is arithmetic on the sizes that the check is given. Measuring them, and making the rewrite, are only tested.

**Where the proofs stop**
- They don't cover that a decision is what gets saved, or the `ERR` replies. So they don't rule out an error in place of the right answer, or an error for a request that did change something.
- They don't rule out a panic, or running out of memory or time.
- They take the word of the libraries for the store, the connection and the check of a token.
- To them, "the same transaction" means one with the same SHA-256 fingerprint.
- They don't cover a data folder that something else has edited, and nothing checks it against these rules at startup.

**Three of the proved rules are also checked on every change,** which isn't saved if it breaks one: a commit stays as it is until it's trimmed, a verdict stays as it is until it's forgotten, and no member's history is trimmed.

## What's only tested
- That every request gets a reply, the wording of `OK` and `STATUS`, and reading the token from `HELLO`. So is that tokens are never logged, saved or sent back.
- That a different transaction has a different fingerprint, and a reordered one has the same. It's only proved that the text for the hash leaves nothing out.
- That applying commits in any order that the hints allow gives the same data, and that trimmed history, forgotten verdicts and ended reservations are in fact removed.
- That a repeated `RESERVE` or `EXTEND` is recognized, and that one whose keys are free is granted in the end, however many ended ones have to be cleared first. So is that reservations are given the machine's time, and how much setting its clock adds.
- That verdicts, commits, reservations and memberships survive crashes, power failures and disk faults, that nobody hears of one before it's on disk, and that replicas which race get consistent answers. These are simulated.
- When the server counts as full, that replicas can still fetch and report their progress then, and that it recovers and loses nothing in making room. It's only proved that those changes and the sweeper's check the disk first and ask for the store's reserve, that a fetch asks for memory first, and that `CERTIFY`, `RESERVE` and `EXTEND`, and nothing else, take turns. The amounts of memory and disk come from measurements.
- `WAIT`, the timeouts, and the limits on lines and pages.

The tests in src/scenes/ run the whole server on a simulated network, disk and clock, and src/model.tests compares it with a plain model. The scripts in test/ run the built server, with real kills, the largest requests, a full memory, a small disk that they fake, older data and the example under "Running it". `stet test --thorough --scripts` runs them all. slow/full_disk.py has longer cases, and is run by hand.
