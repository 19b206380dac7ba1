# Notes

## Rules that must always hold
1. My transaction never commits if a commit after my snapshot wrote anything that I read, even a new key inside a range. It's rejected for a conflict only if there is one, and I'm told which.
2. Until I forget its id, asking again gets the same verdict, even after a crash, a trim or making room on the disk. My transaction never commits twice.
3. If my snapshot is older than the retained history, I'm refused and told so.
4. Every replica fetches the same commits in the same order, with no gaps, and a commit that anyone was told about is never lost or changed.
5. If I apply commits in parallel as the hints allow, I get the same data as by applying them in order.
6. While I'm a member, history that I still need is kept, even after a crash, and even if it fills the server's memory or disk.
7. While my reservation lasts, no other transaction commits a write to any key in it, and no other reservation has one. That includes the keys that I've added, and holds after a crash or making room on the disk.
8. If I certify while it lasts, from a retained snapshot at or after its position, and read and write only its keys, I commit, provided there's room.
9. Once it has ended, it blocks nobody, and never comes back.
10. An `EXTEND` that's turned down adds nothing, and I keep what I had.
11. If the server's own data fills its disk, catching up and forgetting are enough to get it taking transactions again.

## Other rules
**Transactions**
- Two writes of one key don't conflict if neither transaction read it. A replica that wants the first writer to win lists the key as read too.
- A transaction that writes nothing is checked like any other, and takes a commit number.
- If several commits conflict with a transaction, any one of them may be named.
- A repeat may list its keys and ranges in another order. It gets its verdict even if its replica has left, or memory is full.

**Members**
- An `ACK` or a `FORGET` that's behind an earlier one changes nothing. A `JOIN` can move a position back, as far as the floor.
- `FORGET` also retires the ids below it that were never used, and it can't be undone.
- While there are no members, nothing is trimmed.
- Removing a replica's token doesn't make it leave.
- A `FETCH` stops waiting as soon as another request arrives on its connection, or its client finishes sending.

**Reservations**
- A reservation's ms count from when it's granted, which is before it's saved and the reply is sent. A transaction is checked against the reservations when its turn comes, and not when it arrives.
- Clauses are compared as the ranges that they merge into. So a repeat may split a range in two, or list a key inside it too. Ranges that overlap count as sharing a key, even `RANGE * !`, though no key comes before `!`.

**Memory and taking turns**
- New transactions and reservations get `ERR full` while there's still memory to answer fetches, so that replicas can catch up. One that writes or names many keys needs more room, so it gets that sooner.
- When memory is short, a large `FETCH` waits for it, for up to a minute before `ERR full`. A client that then stops reading its reply for 2 seconds may be disconnected.
- Transactions of 16 KB or more are saved up to 1 MiB at a time, and shorter ones up to 256 KB at a time. Each waits its turn behind its own kind, and gets `ERR full` after 30 seconds, even if it's a repeat. A `RESERVE` or an `EXTEND` takes its turn with them, and counts as 1.3 to 6.3 times its length, by how long its replica's name is.
- Each range that an `EXTEND` replaces also needs memory for six times the length of its start. `EXTEND`s take a second turn by the memory for what they replace, 8 MB at a time, and may wait another 30 seconds for that.

**The disk**
- A request is checked against the disk's room after it's decided. So on a full disk a blocked one still gets `BLOCKED`, one that would be rejected needs room for its verdict, and a small one may fit where a large one didn't. With full memory, `ERR full` comes before `BLOCKED`.
- A transaction or reservation may wait 30 seconds for room to be made before `ERR full`, and longer if the log is being rewritten.
- When something else has filled the disk, `JOIN`, `ACK`, `LEAVE`, `FORGET` and `RELEASE` work for as long as the store's small reserve lasts, and removing trimmed history uses that too.
- If the disk's free space can't be read, it counts as full. A file system that reports no size counts as having no limit.
