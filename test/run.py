#!/usr/bin/env python3
"""Runs the built server, for what a simulation can't show: real sockets, real kills and real sizes.

The test runner starts this in an empty folder, with the program's path in PROGRAM and a free port
in PORT.
"""
import os
import resource
import signal
import socket
import time
from concurrent.futures import ThreadPoolExecutor
from contextlib import ExitStack, suppress

from harness import LEAST_MEMORY, NAMES, PORT, Client, Replica, Server
from helpers import MOST_WRITES, commit_until_full, expect_once_there_is_room, fill_line, short_key


def no_update_is_lost_or_repeated_through_kills():
    additions = 60
    with Server("counters") as server, ThreadPoolExecutor(len(NAMES)) as pool:
        replicas = [Replica(name) for name in NAMES]
        work = [pool.submit(lambda r=r: [r.add_one() for _ in range(additions)]) for r in replicas]
        for progress in (10, 100, 200):
            while max(r.position for r in replicas) < progress and not all(w.done() for w in work):
                time.sleep(0.005)
            server.kill_and_restart()

        for each in work:
            each.result()
        for replica in replicas:
            replica.catch_up()
            assert replica.counters == replicas[0].counters
        assert sum(replicas[0].counters.values()) == additions * len(NAMES)


def other_users_cant_read_the_data():
    os.umask(0)
    with Server("private"):
        Client(NAMES[0]).expect("JOIN 0", "OK")
    for path in ["private", *(entry.path for entry in os.scandir("private"))]:
        assert os.stat(path).st_mode & 0o077 == 0, path


def two_servers_cant_share_a_folder():
    with Server("shared"):
        client = Client(NAMES[0])
        client.expect("JOIN 0", "OK")
        client.expect("CERTIFY 1 0 WRITE a", "COMMITTED 1")
        second = Server("shared", port=PORT + 1).start()
        try:
            assert second.wait(60) == 3
        finally:
            second.kill()
        client.expect("CERTIFY 2 1 WRITE a", "COMMITTED 2")


def the_largest_requests_work():
    with Server("large") as server:
        client = Client(NAMES[0])
        client.expect("JOIN 0", "OK")
        writes = fill_line("CERTIFY 1 0", lambda i: f" WRITE {i:05}")
        client.expect(writes, "COMMITTED 1")
        client.expect(fill_line("CERTIFY 2 1", lambda i: f" WRITE x{i:05}"), "COMMITTED 2")
        client.expect(fill_line("CERTIFY 3 1", lambda i: f" READ {i:05}"), "COMMITTED 3")

        # Each of these ranges has every key of commit 1, and none of commit 2.
        client.expect(fill_line("CERTIFY 4 1", lambda i: f" RANGE * a{i:05}"), "COMMITTED 4")
        apart = fill_line("CERTIFY 5 1", lambda i: f" RANGE {i:05} {i:05}x")
        client.expect(apart, "COMMITTED 5")
        client.expect(fill_line("CERTIFY 6 5", lambda i: f" WRITE {i:01024}"), "COMMITTED 6")
        payload = fill_line("CERTIFY 7 6 DATA ", lambda _: "x")
        client.expect(payload, "COMMITTED 7")
        client.expect(payload + "x", "ERR too_long")

        server.kill_and_restart()
        client = Client(NAMES[0])
        client.expect(writes, "COMMITTED 1")
        commits = client.fetch(0)
        assert commits[0][5:] == writes.split()[3:] and commits[6][5:] == payload.split()[3:]
        client.expect("ACK 7", "OK")
        client.expect("FETCH 6", "ERR too_old")


def a_full_server_recovers_when_its_replicas_catch_up(data, clauses):
    def submit(client, id):
        return client.ask(f"CERTIFY {id} 0 {clauses(id)}")

    def fill(first_id):
        client = Client(NAMES[0])
        for id in range(first_id, first_id + 1_000):
            reply = submit(client, id)
            if not reply.startswith("COMMITTED"):
                return reply

    with Server(data, STET_MEMORY=LEAST_MEMORY) as server, ThreadPoolExecutor(8) as pool:
        client = Client(NAMES[0])
        client.expect("JOIN 0", "OK")
        assert submit(client, 1) == "COMMITTED 1"
        replies = list(pool.map(fill, range(1_000, 9_000, 1_000)))
        assert replies == ["ERR full"] * 8, replies
        commits = client.fetch(0)

        server.kill_and_restart()
        client = Client(NAMES[0])
        assert submit(client, 1) == "COMMITTED 1"
        assert client.fetch(0) == commits
        head = len(commits)
        client.expect(f"ACK {head}", "OK")
        expect_once_there_is_room(client, f"CERTIFY 2 {head} {clauses(2)}", f"COMMITTED {head + 1}")


def a_server_that_starts_with_too_little_memory_recovers_when_its_replicas_catch_up():
    with Server("lowered", STET_MEMORY=str(400 << 20)):
        client = Client(NAMES[0])
        client.expect("JOIN 0", "OK")
        for id in range(1, 201):
            client.expect(f"CERTIFY {id} 0{PAYLOAD}", f"COMMITTED {id}")

    with Server("lowered", STET_MEMORY=str(250 << 20)):
        client = Client(NAMES[0])
        client.expect("CERTIFY 201 200", "ERR full")
        client.expect("ACK 200", "OK")
        expect_once_there_is_room(client, "CERTIFY 201 200", "COMMITTED 201")


def a_client_that_has_finished_sending_gets_its_reply():
    with Server("finished"):
        for request, expected in [
            ("STATUS", "STATUS 0 0 0"),
            ("JOIN 0", "OK"),
            ("CERTIFY 1 0", "COMMITTED 1"),
            ("CERTIFY 2 0 DATA " + "x" * 1_000_000, "COMMITTED 2"),
            ("FETCH 0", "COMMITS 2 2"),
            ("FETCH 2 WAIT 500", "COMMITS 0 2"),
            ("ACK 2", "OK"),
            ("FORGET 2", "OK"),
            ("LEAVE", "OK"),
            ("ACK 2", "ERR not_joined"),
        ]:
            client = Client(NAMES[0])
            client.send(request)
            client.socket.shutdown(socket.SHUT_WR)
            assert client.lines.read().startswith(f"{expected}\n"), request[:60]


def a_transaction_that_doesnt_fit_is_told_so():
    def writes(first, count, key):
        return "".join(f" WRITE {key(first + i)}" for i in range(count))

    for name, clauses in {
        "same-short": lambda _: MOST_WRITES,
        "new-short": lambda head: writes(head * 95_000, 95_000, lambda i: short_key(i, 4)),
        "same-long": lambda _: writes(0, 1_000, lambda i: f"{i:01024}"),
        "new-long": lambda head: writes(head * 1_000, 1_000, lambda i: f"{i:01024}"),
    }.items():
        with Server(name, STET_MEMORY=LEAST_MEMORY):
            client = Client(NAMES[0])
            client.expect("JOIN 0", "OK")
            head = commit_until_full(client, lambda n: f"CERTIFY {n} {n - 1}{clauses(n - 1)}")
            assert head >= 3 and len(client.fetch(0)) == head, name


PAYLOAD = " DATA " + "x" * 1_000_000


def with_payload(n):
    return f"CERTIFY {n} {n - 1}{PAYLOAD}"


def fill_around_largest_commit():
    """Fills the server with payloads, apart from commit 11. Returns a client, and the head."""
    client = Client(NAMES[0])
    client.expect("JOIN 0", "OK")
    for id, clauses in enumerate([PAYLOAD] * 10 + [MOST_WRITES], start=1):
        client.expect(f"CERTIFY {id} 0{clauses}", f"COMMITTED {id}")
    return client, commit_until_full(client, with_payload, head=11)


def transactions_that_arrive_together_leave_room_to_fetch():
    with Server("together", STET_MEMORY=str(512 << 20)) as server:
        crowd = [Client(NAMES[0]) for _ in range(900)]
        client, head = fill_around_largest_commit()

        # This makes a little room, once it's swept.
        client.expect("ACK 10", "OK")
        head += 1
        expect_once_there_is_room(client, with_payload(head), f"COMMITTED {head}")

        server.process.send_signal(signal.SIGSTOP)
        for at, each in enumerate(crowd):
            writes = "".join(f" WRITE {short_key(at * 1_480 + i, 4)}" for i in range(1_480))
            each.send(f"CERTIFY {1_000 + at} {head}{writes}")
        server.process.send_signal(signal.SIGCONT)

        replies = [each.read() for each in crowd]
        commits = sum(reply.startswith("COMMITTED") for reply in replies)
        assert commits > 0 and commits + replies.count("ERR full") == len(crowd), replies
        client.expect("FETCH 10", f"COMMITS 1 {head + commits}")
        assert client.read().count(" WRITE ") == 104_000


def a_crowd_of_slow_readers_can_fetch_from_a_full_server():
    with Server("readers", STET_MEMORY=LEAST_MEMORY), ThreadPoolExecutor(80) as pool:
        _, head = fill_around_largest_commit()
        crowd = [Client(NAMES[1], is_remote=True) for _ in range(80)]
        for each in crowd:
            each.send("FETCH 0")
        time.sleep(0.3)
        pages = list(pool.map(lambda each: (each.read(), each.read().count("x")), crowd))
        assert pages == [(f"COMMITS 1 {head}", 1_000_000)] * len(crowd)


def strangers_cant_take_the_memory_for_fetching():
    _, most_files = resource.getrlimit(resource.RLIMIT_NOFILE)
    resource.setrlimit(resource.RLIMIT_NOFILE, (most_files, most_files))
    with Server("strangers", STET_MEMORY=LEAST_MEMORY), ExitStack() as strangers:
        _, head = fill_around_largest_commit()
        address = ("127.0.0.1", PORT)
        crowd = [strangers.enter_context(socket.create_connection(address)) for _ in range(4_800)]
        for stranger in crowd:
            with suppress(ConnectionError):  # The server may have turned it away.
                stranger.send(b"H" * 16_000)
        time.sleep(0.5)
        assert len(Client(NAMES[1]).fetch(10)) == head - 10


no_update_is_lost_or_repeated_through_kills()
other_users_cant_read_the_data()
two_servers_cant_share_a_folder()
the_largest_requests_work()
a_full_server_recovers_when_its_replicas_catch_up("payloads", lambda _: "DATA " + "x" * 1_000_000)
a_full_server_recovers_when_its_replicas_catch_up(
    "keys", lambda id: " ".join(f"WRITE {id}/{i}" for i in range(60_000))
)
a_server_that_starts_with_too_little_memory_recovers_when_its_replicas_catch_up()
a_client_that_has_finished_sending_gets_its_reply()
a_transaction_that_doesnt_fit_is_told_so()
transactions_that_arrive_together_leave_room_to_fetch()
a_crowd_of_slow_readers_can_fetch_from_a_full_server()
strangers_cant_take_the_memory_for_fetching()
