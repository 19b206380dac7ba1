# Notes

## Open questions
- **Is a `RESERVE` a repeat if it names the same keys by other clauses?** The ticket only covers the same clauses, and other keys. It counts as a repeat if the clauses merge into the same ranges, as when one is split in two, or a key inside it is listed too.
- **Should a full disk come before `BLOCKED`?** The ticket puts `ERR full` first, and for memory it is. But the server only finds that the disk is full by writing to it, and a blocked request writes nothing, so it gets `BLOCKED`.
- **May setting the clock back revive a reservation that has only just run out?** The ticket says that time runs by the server's clock, and that an ended reservation never comes back. The server can't tell that the clock passed a deadline unless it looked, which it does each second, and with each new verdict or reservation. So one that it hasn't seen run out, as while it's down, still lasts. No other transaction can have written its keys in between.

## Rules that must always hold
1. My transaction never commits if a commit after my snapshot wrote anything that I read, even a new key inside a range. It's rejected for a conflict only if there is one, and I'm told which.
2. Asking again gets the same verdict, even after a crash or a trim, and never commits my transaction twice.
3. If my snapshot is older than the retained history, I'm refused and told so.
4. Every replica fetches the same commits in the same order, with no gaps, and a commit that anyone was told about is never lost or changed.
5. If I apply commits in parallel as the hints allow, I get the same data as by applying them in order.
6. History that I still need is never trimmed while I'm a member.
7. While my reservation lasts, no other transaction commits a write to any key in it, even after a crash.
8. If I certify while it lasts, from a retained snapshot at or after its position, and read and write only its keys, I commit, provided there's room.
9. Once it has ended, it blocks nobody, and never comes back.
10. No two reservations share a key.

## Other rules
- Two writes of one key don't conflict if neither transaction read it. Both commit, and the later is marked to be applied after the earlier. A replica that wants the first writer to win lists the key as read too.
- A verdict is kept until its own replica says to forget it, however far the history is trimmed.
- A member that never catches up has its history kept until it leaves, even if that fills the server's memory.
- A replica only holds history back once it has joined, so a new cluster's replicas should all join before any acknowledges. One that comes later starts from a copy of another's data.
- A transaction that writes nothing is checked like any other, and takes a commit number.
- If several commits conflict with a transaction, any one of them may be named.
- A repeat may list its keys and ranges in another order, and still counts as the same transaction.
- A repeat gets its verdict even if its replica has left, or the server has no room for new ones.
- An `ACK` or a `FORGET` that's behind an earlier one changes nothing. A `JOIN` can move a position back, as far as the floor.
- `FORGET` also retires the ids below it that were never used, and it can't be undone.
- While there are no members, nothing is trimmed.
- Removing a replica's token doesn't make it leave.
- A `FETCH` stops waiting as soon as another request arrives on its connection, or its client finishes sending.
- New transactions get `ERR full` while there's still memory to answer fetches, so that replicas can catch up. One that writes many keys needs more room, so it gets that sooner.
- When memory is short, a large `FETCH` waits for it, for up to a minute before `ERR full`. A client that then stops reading its reply for 2 seconds may be disconnected.
- When the disk is full, `JOIN`, `ACK`, `LEAVE`, `FORGET` and `RELEASE` still work, for as long as the store's small reserve lasts.
- Transactions of 16 KB or more are saved up to 1 MiB at a time, and shorter ones up to 256 KB at a time. Each waits its turn behind its own kind, and gets `ERR full` after 30 seconds, even if it's a repeat.
- A `RESERVE` takes its turn with the transactions, and like them needs more room if it names many keys. It counts as 1.3 to 6.3 times its length, by how long its replica's name is.
- A reservation's ms count from when it's granted, which is before it's saved and the reply is sent. A transaction is checked against the reservations when its turn comes, and not when it arrives.
- Ranges that overlap count as sharing a key. That includes `RANGE * !`, though no key comes before `!`.
