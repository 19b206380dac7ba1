#!/usr/bin/env python3
"""More of test/full_disk.py, which takes minutes. Build the server, and run this in an empty
folder, with the program's path in PROGRAM and a free port in PORT.
"""
import os
import sys
import time

sys.path.insert(0, os.path.join(os.path.dirname(os.path.abspath(__file__)), "..", "test"))
from harness import EAST
from helpers import commit_until_full, expect_disk_to_recover, join_both, writing
from small_disk import MB, SmallDiskServer


def west_catches_up_page_by_page():
    with SmallDiskServer("by-pages", 40 * MB) as server:
        east, west = join_both()
        head, position = commit_until_full(east, writing(3)), 0
        east.expect(f"ACK {head}", "OK")
        while position < head:
            time.sleep(0.1)
            for _ in range(int(west.ask(f"FETCH {position}").split()[1])):
                position += 1
                assert west.read().startswith(f"{position} {EAST} {position} ")
            west.expect(f"ACK {position}", "OK")
        east.expect(f"FORGET {head}", "OK")
        expect_disk_to_recover(east, head)
        assert server.refused_writes.value == 0


def a_cluster_that_keeps_up_is_never_full(data, count, request):
    with SmallDiskServer(data, 40 * MB) as server:
        east, west = join_both()
        west.expect("LEAVE", "OK")
        for n in range(1, count + 1):
            east.expect(request(n), f"COMMITTED {n}")
            if n % 10 == 0:
                east.expect(f"ACK {n}", "OK")
                east.expect(f"FORGET {n}", "OK")
        assert server.refused_writes.value == 0


west_catches_up_page_by_page()
a_cluster_that_keeps_up_is_never_full("keys", 50_000, writing(100))
a_cluster_that_keeps_up_is_never_full("payloads", 300, lambda n: f"{writing(0)(n)} DATA {'x' * MB}")
