#!/usr/bin/env python3
"""Fills the built server's disk."""
import itertools
import time
from concurrent.futures import ThreadPoolExecutor

from harness import EAST, LONGEST_NAME, NORTH, WEST, Client
from helpers import (
    MOST_WRITES, commit_until_full, expect_disk_to_recover, join_both, unpack_old_data, writing,
)
from small_disk import MB, SmallDiskServer, skip_unless_supported


def both_catch_up_at_once():
    with SmallDiskServer("at-once", 40 * MB) as server:
        east, west = join_both()
        head = commit_until_full(east, writing(3))
        assert head >= 15_000, head
        east.expect(writing(3)(1), "COMMITTED 1")
        for client in (east, west):
            client.expect(f"ACK {head}", "OK")
        time.sleep(5)
        east.expect(f"FORGET {head}", "OK")
        expect_disk_to_recover(east, head)
        assert server.refused_writes.value == 0


def large_transactions_and_a_crash():
    with SmallDiskServer("crash", 100 * MB) as server:
        east, west = join_both()
        head = commit_until_full(east, writing(1_000))
        for client in (east, west):
            client.expect(f"ACK {head}", "OK")
        time.sleep(2)
        server.kill_and_restart()
        east = Client(EAST)
        east.expect(writing(1_000)(head), f"COMMITTED {head}")
        east.expect(f"FORGET {head}", "OK")
        Client(NORTH).expect(f"JOIN {head}", "OK")
        expect_disk_to_recover(east, head)
        assert server.refused_writes.value == 0


def large_requests_that_arrive_together_leave_room_to_recover(data, request):
    def send_until_full(_):
        client = Client(LONGEST_NAME)
        while (reply := client.ask(request(next(ids)))) != "ERR full":
            assert reply.startswith(("COMMITTED", "RESERVED")), reply

    ids = itertools.count(1)
    with SmallDiskServer(data, 40 * MB) as server, ThreadPoolExecutor(8) as pool:
        Client(LONGEST_NAME).expect("JOIN 0", "OK")
        list(pool.map(send_until_full, range(8)))
        server.kill_and_restart()
        client, east = Client(LONGEST_NAME), Client(EAST)
        head = len(client.fetch(0))
        client.expect(f"ACK {head}", "OK")
        client.expect(f"FORGET {next(ids)}", "OK")
        east.expect(f"JOIN {head}", "OK")
        expect_disk_to_recover(east, head, MOST_WRITES)
        assert server.refused_writes.value == 0


def a_replica_that_has_left_can_give_its_room_back():
    key, payload = "k" * 1_024, " DATA " + "x" * 100_000
    with SmallDiskServer("left", 40 * MB):
        east, west = join_both()
        west.expect(f"CERTIFY 1 0 WRITE {key}", "COMMITTED 1")
        last_id = 0
        while (reply := east.ask(f"CERTIFY {last_id + 1} 0 READ {key}")) != "ERR full":
            last_id += 1
            assert reply == f"CONFLICT 1 {WEST} 1 {key}", reply

        east.expect("LEAVE", "OK")
        west.expect("ACK 1", "OK")
        west.expect("FORGET 1", "OK")
        time.sleep(5)
        west.expect(f"CERTIFY 2 1{payload}", "ERR full")
        east.expect(f"FORGET {last_id}", "OK")
        expect_disk_to_recover(west, 1, payload)


def older_data_opens_on_a_full_disk_and_works_once_there_is_room():
    """The archive is the folder that an older build left, after JOIN 0 and this transaction."""
    unpack_old_data("before-tallies.tar.gz")
    with SmallDiskServer("previous", 0) as server:
        east = Client(EAST)
        assert east.fetch(0) == [f"1 {EAST} 1 AFTER 0 WRITE a DATA x".split()]
        east.expect("CERTIFY 2 1 WRITE a", "ERR full")
        server.size.value = 40 * MB
        expect_disk_to_recover(east, 1)
        east.expect("CERTIFY 1 0 WRITE a DATA x", "COMMITTED 1")


skip_unless_supported()
both_catch_up_at_once()
large_transactions_and_a_crash()
large_requests_that_arrive_together_leave_room_to_recover(
    "long-keys",
    lambda id: f"CERTIFY {id} 0" + "".join(f" WRITE {id}/{i:01020}" for i in range(1_000)),
)
large_requests_that_arrive_together_leave_room_to_recover(
    "reserved",
    lambda id: f"RESERVE {id} 60000" + "".join(f" KEY {id}/{i}" for i in range(10_000)),
)
a_replica_that_has_left_can_give_its_room_back()
older_data_opens_on_a_full_disk_and_works_once_there_is_room()
