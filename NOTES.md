# Notes

## Open questions
- **What if the verdicts of a replica that has left fill the disk?** The ticket says that new transactions commit again once every member has caught up and forgotten its ids. But `LEAVE` keeps a replica's verdicts, and rule 14 doesn't let them be dropped. So that room only comes back when someone sends `FORGET` with its token.

## Rules that must always hold
1. My transaction never commits if a commit after my snapshot wrote anything that I read, even a new key inside a range. It's rejected for a conflict only if there is one, and I'm told which.
2. Asking again gets the same verdict, even after a crash or a trim, and never commits my transaction twice.
3. If my snapshot is older than the retained history, I'm refused and told so.
4. Every replica fetches the same commits in the same order, with no gaps, and a commit that anyone was told about is never lost or changed.
5. If I apply commits in parallel as the hints allow, I get the same data as by applying them in order.
6. History that I still need is never trimmed while I'm a member.
7. While my reservation lasts, no other transaction commits a write to any key in it, even after a crash.
8. If I certify while it lasts, from a retained snapshot at or after its position, and read and write only its keys, I commit, provided there's room.
9. Once it has ended, it blocks nobody, and never comes back.
10. No two reservations share a key.
11. Once I've added a key, no other transaction commits a write to it while my reservation lasts, even after a crash.
12. An `EXTEND` that's turned down adds nothing, and I keep what I had.
13. If the server's own data fills its disk, catching up and forgetting are enough to get it taking transactions again.
14. Making room never loses history that a member still needs, a verdict that isn't forgotten, or a reservation that lasts, even after a crash.

## Other rules
- Two writes of one key don't conflict if neither transaction read it. Both commit, and the later is marked to be applied after the earlier. A replica that wants the first writer to win lists the key as read too.
- A verdict is kept until its own replica says to forget it, however far the history is trimmed.
- A member that never catches up has its history kept until it leaves, even if that fills the server's memory.
- A replica only holds history back once it has joined, so a new cluster's replicas should all join before any acknowledges. One that comes later starts from a copy of another's data.
- A transaction that writes nothing is checked like any other, and takes a commit number.
- If several commits conflict with a transaction, any one of them may be named.
- A repeat may list its keys and ranges in another order, and still counts as the same transaction.
- A repeat gets its verdict even if its replica has left, or the server has no room for new ones.
- An `ACK` or a `FORGET` that's behind an earlier one changes nothing. A `JOIN` can move a position back, as far as the floor.
- `FORGET` also retires the ids below it that were never used, and it can't be undone.
- While there are no members, nothing is trimmed.
- Removing a replica's token doesn't make it leave.
- A `FETCH` stops waiting as soon as another request arrives on its connection, or its client finishes sending.
- New transactions get `ERR full` while there's still memory to answer fetches, so that replicas can catch up. One that writes many keys needs more room, so it gets that sooner.
- When memory is short, a large `FETCH` waits for it, for up to a minute before `ERR full`. A client that then stops reading its reply for 2 seconds may be disconnected.
- When something else has filled the disk, `JOIN`, `ACK`, `LEAVE`, `FORGET` and `RELEASE` only work for as long as the store's small reserve lasts, and removing trimmed history uses that too.
- On a full disk, a small transaction may still fit where a large one didn't. One that would be rejected needs room for its verdict.
- A transaction or reservation may wait 30 seconds for room to be made on the disk before `ERR full`, and longer if the log is being rewritten.
- If the disk's free space can't be read, it counts as full. A file system that reports no size counts as having no limit.
- Transactions of 16 KB or more are saved up to 1 MiB at a time, and shorter ones up to 256 KB at a time. Each waits its turn behind its own kind, and gets `ERR full` after 30 seconds, even if it's a repeat.
- A `RESERVE` or an `EXTEND` takes its turn with the transactions, and like them needs more room if it names many keys. It counts as 1.3 to 6.3 times its length, by how long its replica's name is.
- Each range that an `EXTEND` replaces needs as much memory as one that it names, plus six times the length of its start.
- `EXTEND`s also take turns by the memory for what they replace, 8 MB at a time, and may wait another 30 seconds for that.
- A reservation's ms count from when it's granted, which is before it's saved and the reply is sent. A transaction is checked against the reservations when its turn comes, and not when it arrives.
- A `RESERVE` is a repeat if its clauses merge into the ranges that the reservation now has, as when one is split in two, or a key inside it is listed too. An `EXTEND` is one if they lie inside those ranges. Either gets the position as it is now.
- A request is checked against the disk's room after it's decided, so on a full disk a blocked one still gets `BLOCKED`. With full memory, `ERR full` comes first.
- Setting the clock back revives a reservation whose running out hasn't been saved yet, even if an `EXTEND` has just got `ERR not_reserved`. No other transaction can have written its keys in between.
- Ranges that overlap count as sharing a key. That includes `RANGE * !`, though no key comes before `!`.
