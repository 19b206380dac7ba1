#!/usr/bin/env python3
"""Tries transactions on the built server, with real kills, real sockets and the largest sizes."""
import socket
import time
from concurrent.futures import ThreadPoolExecutor

from harness import NAMES, Client, Replica, Server
from helpers import fill_line


def no_update_is_lost_or_repeated_through_kills():
    additions = 60
    with Server("counters") as server, ThreadPoolExecutor(len(NAMES)) as pool:
        replicas = [Replica(name) for name in NAMES]
        work = [pool.submit(lambda r=r: [r.add_one() for _ in range(additions)]) for r in replicas]
        for progress in (10, 100, 200):
            while max(r.position for r in replicas) < progress and not all(w.done() for w in work):
                time.sleep(0.005)
            server.kill_and_restart()

        for each in work:
            each.result()
        for replica in replicas:
            replica.catch_up()
            assert replica.counters == replicas[0].counters
        assert sum(replicas[0].counters.values()) == additions * len(NAMES)


def the_largest_requests_work():
    with Server("large") as server:
        client = Client(NAMES[0])
        client.expect("JOIN 0", "OK")
        writes = fill_line("CERTIFY 1 0", lambda i: f" WRITE {i:05}")
        client.expect(writes, "COMMITTED 1")
        client.expect(fill_line("CERTIFY 2 1", lambda i: f" WRITE x{i:05}"), "COMMITTED 2")
        client.expect(fill_line("CERTIFY 3 1", lambda i: f" READ {i:05}"), "COMMITTED 3")

        # Each of these ranges has every key of commit 1, and none of commit 2.
        client.expect(fill_line("CERTIFY 4 1", lambda i: f" RANGE * a{i:05}"), "COMMITTED 4")
        apart = fill_line("CERTIFY 5 1", lambda i: f" RANGE {i:05} {i:05}x")
        client.expect(apart, "COMMITTED 5")
        client.expect(fill_line("CERTIFY 6 5", lambda i: f" WRITE {i:01024}"), "COMMITTED 6")
        payload = fill_line("CERTIFY 7 6 DATA ", lambda _: "x")
        client.expect(payload, "COMMITTED 7")
        client.expect(payload + "x", "ERR too_long")

        server.kill_and_restart()
        client = Client(NAMES[0])
        client.expect(writes, "COMMITTED 1")
        commits = client.fetch(0)
        assert commits[0][5:] == writes.split()[3:] and commits[6][5:] == payload.split()[3:]
        client.expect("ACK 7", "OK")
        client.expect("FETCH 6", "ERR too_old")


def a_client_that_has_finished_sending_gets_its_reply():
    with Server("finished"):
        for request, expected in [
            ("STATUS", "STATUS 0 0 0"),
            ("JOIN 0", "OK"),
            ("CERTIFY 1 0", "COMMITTED 1"),
            ("CERTIFY 2 0 DATA " + "x" * 1_000_000, "COMMITTED 2"),
            ("FETCH 0", "COMMITS 2 2"),
            ("FETCH 2 WAIT 500", "COMMITS 0 2"),
            ("ACK 2", "OK"),
            ("FORGET 2", "OK"),
            ("LEAVE", "OK"),
            ("ACK 2", "ERR not_joined"),
        ]:
            client = Client(NAMES[0])
            client.send(request)
            client.socket.shutdown(socket.SHUT_WR)
            assert client.lines.read().startswith(f"{expected}\n"), request[:60]


no_update_is_lost_or_repeated_through_kills()
the_largest_requests_work()
a_client_that_has_finished_sending_gets_its_reply()
