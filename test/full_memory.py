#!/usr/bin/env python3
"""Fills the built server's memory, and crowds it with writers, slow readers and strangers."""
import resource
import signal
import socket
import time
from concurrent.futures import ThreadPoolExecutor
from contextlib import ExitStack, suppress

from harness import LEAST_MEMORY, NAMES, PORT, Client, Server
from helpers import MOST_WRITES, commit_until_full, expect_once_there_is_room, short_key

PAYLOAD = " DATA " + "x" * 1_000_000


def a_full_server_recovers_when_its_replicas_catch_up(data, clauses):
    def submit(client, id):
        return client.ask(f"CERTIFY {id} 0 {clauses(id)}")

    def fill(first_id):
        client = Client(NAMES[0])
        for id in range(first_id, first_id + 1_000):
            reply = submit(client, id)
            if not reply.startswith("COMMITTED"):
                return reply

    with Server(data, STET_MEMORY=LEAST_MEMORY) as server, ThreadPoolExecutor(8) as pool:
        client = Client(NAMES[0])
        client.expect("JOIN 0", "OK")
        assert submit(client, 1) == "COMMITTED 1"
        replies = list(pool.map(fill, range(1_000, 9_000, 1_000)))
        assert replies == ["ERR full"] * 8, replies
        commits = client.fetch(0)

        server.kill_and_restart()
        client = Client(NAMES[0])
        assert submit(client, 1) == "COMMITTED 1"
        assert client.fetch(0) == commits
        head = len(commits)
        client.expect(f"ACK {head}", "OK")
        expect_once_there_is_room(client, f"CERTIFY 2 {head} {clauses(2)}", f"COMMITTED {head + 1}")


def a_server_that_starts_with_too_little_memory_recovers_when_its_replicas_catch_up():
    with Server("lowered", STET_MEMORY=str(400 << 20)):
        client = Client(NAMES[0])
        client.expect("JOIN 0", "OK")
        for id in range(1, 201):
            client.expect(f"CERTIFY {id} 0{PAYLOAD}", f"COMMITTED {id}")

    with Server("lowered", STET_MEMORY=str(250 << 20)):
        client = Client(NAMES[0])
        client.expect("CERTIFY 201 200", "ERR full")
        client.expect("ACK 200", "OK")
        expect_once_there_is_room(client, "CERTIFY 201 200", "COMMITTED 201")


def a_transaction_that_doesnt_fit_is_told_so():
    def writes(first, count, key):
        return "".join(f" WRITE {key(first + i)}" for i in range(count))

    for name, clauses in {
        "same-short": lambda _: MOST_WRITES,
        "new-short": lambda head: writes(head * 95_000, 95_000, lambda i: short_key(i, 4)),
        "same-long": lambda _: writes(0, 1_000, lambda i: f"{i:01024}"),
        "new-long": lambda head: writes(head * 1_000, 1_000, lambda i: f"{i:01024}"),
    }.items():
        with Server(name, STET_MEMORY=LEAST_MEMORY):
            client = Client(NAMES[0])
            client.expect("JOIN 0", "OK")
            head = commit_until_full(client, lambda n: f"CERTIFY {n} {n - 1}{clauses(n - 1)}")
            assert head >= 3 and len(client.fetch(0)) == head, name


def with_payload(n):
    return f"CERTIFY {n} {n - 1}{PAYLOAD}"


def fill_around_largest_commit():
    """Fills the server with payloads, apart from commit 11. Returns a client, and the head."""
    client = Client(NAMES[0])
    client.expect("JOIN 0", "OK")
    for id, clauses in enumerate([PAYLOAD] * 10 + [MOST_WRITES], start=1):
        client.expect(f"CERTIFY {id} 0{clauses}", f"COMMITTED {id}")
    return client, commit_until_full(client, with_payload, head=11)


def transactions_that_arrive_together_leave_room_to_fetch():
    with Server("together", STET_MEMORY=str(512 << 20)) as server:
        crowd = [Client(NAMES[0]) for _ in range(900)]
        client, head = fill_around_largest_commit()

        # This makes a little room, once it's swept.
        client.expect("ACK 10", "OK")
        head += 1
        expect_once_there_is_room(client, with_payload(head), f"COMMITTED {head}")

        server.process.send_signal(signal.SIGSTOP)
        for at, each in enumerate(crowd):
            writes = "".join(f" WRITE {short_key(at * 1_480 + i, 4)}" for i in range(1_480))
            each.send(f"CERTIFY {1_000 + at} {head}{writes}")
        server.process.send_signal(signal.SIGCONT)

        replies = [each.read() for each in crowd]
        commits = sum(reply.startswith("COMMITTED") for reply in replies)
        assert commits > 0 and commits + replies.count("ERR full") == len(crowd), replies
        client.expect("FETCH 10", f"COMMITS 1 {head + commits}")
        assert client.read().count(" WRITE ") == 104_000


def a_crowd_of_slow_readers_can_fetch_from_a_full_server():
    with Server("readers", STET_MEMORY=LEAST_MEMORY), ThreadPoolExecutor(80) as pool:
        _, head = fill_around_largest_commit()
        crowd = [Client(NAMES[1], is_remote=True) for _ in range(80)]
        for each in crowd:
            each.send("FETCH 0")
        time.sleep(0.3)
        pages = list(pool.map(lambda each: (each.read(), each.read().count("x")), crowd))
        assert pages == [(f"COMMITS 1 {head}", 1_000_000)] * len(crowd)


def strangers_cant_take_the_memory_for_fetching():
    _, most_files = resource.getrlimit(resource.RLIMIT_NOFILE)
    resource.setrlimit(resource.RLIMIT_NOFILE, (most_files, most_files))
    with Server("strangers", STET_MEMORY=LEAST_MEMORY), ExitStack() as strangers:
        _, head = fill_around_largest_commit()
        address = ("127.0.0.1", PORT)
        crowd = [strangers.enter_context(socket.create_connection(address)) for _ in range(4_800)]
        for stranger in crowd:
            with suppress(ConnectionError):  # The server may have turned it away.
                stranger.send(b"H" * 16_000)
        time.sleep(0.5)
        assert len(Client(NAMES[1]).fetch(10)) == head - 10


a_full_server_recovers_when_its_replicas_catch_up("payloads", lambda _: "DATA " + "x" * 1_000_000)
a_full_server_recovers_when_its_replicas_catch_up(
    "keys", lambda id: " ".join(f"WRITE {id}/{i}" for i in range(60_000))
)
a_server_that_starts_with_too_little_memory_recovers_when_its_replicas_catch_up()
a_transaction_that_doesnt_fit_is_told_so()
transactions_that_arrive_together_leave_room_to_fetch()
a_crowd_of_slow_readers_can_fetch_from_a_full_server()
strangers_cant_take_the_memory_for_fetching()
