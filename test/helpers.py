"""Requests and steps that any scenario can use."""
import os
import tarfile
import threading
import time
from concurrent.futures import ThreadPoolExecutor
from contextlib import contextmanager

from harness import EAST, WEST, Client, Replica

MAX_LINE = 1 << 20


def fill_line(start, clause):
    """Returns a request that has as many clauses as the longest line can hold."""
    count = (MAX_LINE - len(start)) // len(clause(0))
    return start + "".join(clause(i) for i in range(count))


def short_key(number, size):
    return "".join(chr(ord("0") + (number >> 6 * place) % 64) for place in range(size))


# No transaction takes more memory to save or to fetch than one with this many keys.
MOST_WRITES = "".join(f" WRITE {short_key(i, 3)}" for i in range(104_000))


def writing(key_count):
    """Returns a function that gives the request for commit n, which writes this many new keys."""
    return lambda n: f"CERTIFY {n} {n - 1}" + "".join(f" WRITE {n}/{i}" for i in range(key_count))


def join_both():
    clients = Client(EAST), Client(WEST)
    for client in clients:
        client.expect("JOIN 0", "OK")
    return clients


def commit_until_full(client, request, head=0):
    """Sends `request(n)` for each commit n after this head, until ERR full. Returns the head."""
    while (reply := client.ask(request(head + 1))) != "ERR full":
        head += 1
        assert reply == f"COMMITTED {head}", reply
    return head


def expect_once_there_is_room(client, request, expected, seconds=30):
    """Sends the request again for as long as it gets ERR full."""
    deadline = time.monotonic() + seconds
    while (reply := client.ask(request)) == "ERR full" and time.monotonic() < deadline:
        time.sleep(0.2)
    assert reply == expected, f"{request[:60]} gave {reply[:60]}, and not {expected}"


def expect_disk_to_recover(client, head, clauses=" WRITE a"):
    """README.md allows two minutes for the next transaction to commit."""
    request = f"CERTIFY {head + 1} {head}{clauses}"
    expect_once_there_is_room(client, request, f"COMMITTED {head + 1}", seconds=120)


@contextmanager
def busy_writers(names, pick_key, job):
    """Has these replicas write keys throughout a `with` block, and only the job may block them.

    It gives a list, which gets each BLOCKED reply.
    """
    def write_until_done(replica):
        while not done.is_set():
            replica.last_id += 1
            request = f"CERTIFY {replica.last_id} 0 WRITE {pick_key()}"
            reply = replica.retry(lambda client: client.ask(request))
            if not reply.startswith("COMMITTED"):
                assert reply.startswith(f"BLOCKED {job.name} "), reply
                blocks.append(reply)

    replicas, done, blocks = [Replica(name) for name in names], threading.Event(), []
    with ThreadPoolExecutor(len(names)) as pool:
        writers = [pool.submit(write_until_done, replica) for replica in replicas]
        try:
            yield blocks
        finally:
            done.set()
        for each in writers:
            each.result()


def unpack_old_data(archive_name):
    """Each archive in data/ is a folder that an older build left."""
    with tarfile.open(os.path.join(os.path.dirname(__file__), "data", archive_name)) as archive:
        archive.extractall()
