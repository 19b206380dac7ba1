# Notes

## Open questions
- **Should two writes of one key conflict, if neither transaction read it?** SPEC.md only rejects stale reads, so both commit, and the later one is marked to be applied after the earlier. A replica that wants the first writer to win lists the key as read too.
- **How long is "asking again returns the same verdict" good for?** If verdicts were trimmed with the history, a late retry of a committed transaction would be told that it's too old, and might be run twice. So a verdict is kept until its own replica says to forget it, and that id is refused from then on.
- **What if a replica never catches up?** Its history is kept until it leaves, even if that fills the server's memory and new transactions have to wait.
- **Should long lines that don't fit in memory wait, instead of losing their connections?** They could take turns at being read, but then a few slow senders would hold up everyone's long transactions. So they're all read at once, and those that are cut off are safe to send again.
- **Should the server refuse to start with too little memory to answer a large fetch?** It starts, since small fetches and `ACK` may still free enough. Otherwise it needs a higher `STET_MEMORY`.

## Rules that must always hold
1. My transaction never commits if a commit after my snapshot wrote anything that I read, even a new key inside a range. It's rejected for a conflict only if there is one, and I'm told which.
2. Asking again gets the same verdict, even after a crash or a trim, and never commits my transaction twice.
3. If my snapshot is older than the retained history, I'm refused and told so.
4. Every replica fetches the same commits in the same order, with no gaps, and a commit that anyone was told about is never lost or changed.
5. If I apply commits in parallel as the hints allow, I get the same data as by applying them in order.
6. History that I still need is never trimmed while I'm a member.

## Other rules
- A replica only holds history back once it has joined, so a new cluster's replicas should all join before any acknowledges. One that comes later starts from a copy of another's data.
- A transaction that writes nothing is checked like any other, and takes a commit number.
- If several commits conflict with a transaction, any one of them may be named.
- A repeat may list its keys and ranges in another order, and still counts as the same transaction.
- A repeat gets its verdict even if its replica has left, or the server has no room for new ones.
- An `ACK` or a `FORGET` that's behind an earlier one changes nothing. A `JOIN` can move a position back, as far as the floor.
- `FORGET` also retires the ids below it that were never used, and it can't be undone.
- While there are no members, nothing is trimmed.
- Removing a replica's token doesn't make it leave.
- A `FETCH` stops waiting as soon as another request arrives on its connection, or its client finishes sending.
- New transactions get `ERR full` while there's still memory to answer fetches, so that replicas can catch up. One that writes many keys needs more room, so it gets that sooner.
- When memory is short, a large `FETCH` waits for it, for up to a minute before `ERR full`. A client that then stops reading its reply for 2 seconds may be disconnected.
- When the disk is full, `JOIN`, `ACK`, `LEAVE` and `FORGET` still work, for as long as the store's small reserve lasts.
- Transactions of 16 KB or more are saved up to 1 MiB at a time, and shorter ones up to 256 KB at a time. Each waits its turn behind its own kind, and gets `ERR full` after 30 seconds, even if it's a repeat.
