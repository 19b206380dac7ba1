#!/usr/bin/env python3
"""Tries EXTEND on the built server."""
import random
import time
from concurrent.futures import ThreadPoolExecutor

from harness import LEAST_MEMORY, LONGEST_NAME, NAMES, Client, Replica, Server
from helpers import MOST_WRITES, busy_writers, fill_line, short_key


def a_job_that_adds_busy_keys_commits_every_time_and_through_kills():
    def ask(request, expected):
        word, number = job.retry(lambda client: client.ask(request)).split(" ", 1)
        assert word == expected, (request, word, number)
        return int(number)

    with Server("busy") as server:
        job, moves = Replica(NAMES[0]), 0
        with busy_writers(NAMES[1:3], lambda: f"stock/{random.randrange(10)}", job):
            for id in range(1, 11):
                first = ask(f"RESERVE {id} 60000 KEY order/{id}", "RESERVED")
                time.sleep(0.1)
                position = ask(f"EXTEND {id} KEY stock/7 RANGE stock/1 stock/4", "RESERVED")
                moves += position > first
                if id % 5 == 0:
                    server.kill_and_restart()
                time.sleep(0.1)
                reads = f"READ order/{id} READ stock/7 RANGE stock/1 stock/4"
                ask(f"CERTIFY {id} {position} {reads} WRITE stock/7", "COMMITTED")
        assert moves > 0


def the_most_keys_can_be_added():
    request = fill_line("EXTEND 1", lambda i: f" KEY {short_key(i, 3)}")
    with Server("most", STET_MEMORY=str(1 << 30)) as server:
        client = Client(LONGEST_NAME)
        client.expect("JOIN 0", "OK")
        client.expect("RESERVE 1 60000 KEY ~", "RESERVED 0")
        client.expect(f"CERTIFY 2 0{MOST_WRITES}", "COMMITTED 1")
        client.expect(request, "RESERVED 1")

        server.kill_and_restart()
        client = Client(LONGEST_NAME)
        client.expect(request, "RESERVED 1")
        client.expect(f"CERTIFY 3 1 WRITE {request[-3:]}", f"BLOCKED {LONGEST_NAME} 1")


def reserve_many(client, id, lines, keys_per_line, key):
    client.expect("JOIN 0", "OK")
    client.expect(f"RESERVE {id} 60000 KEY {key(0)}", "RESERVED 0")
    for line in range(lines):
        keys = "".join(f" KEY {key(line * keys_per_line + i)}" for i in range(keys_per_line))
        client.expect(f"EXTEND {id}{keys}", "RESERVED 0")


def one_range_can_replace_more_than_64_mib_of_keys():
    with Server("replaced", STET_MEMORY=str(2 << 30)) as server:
        client = Client(NAMES[0])
        reserve_many(client, 1, 70, 1_000, lambda i: f"{i:01024}")
        client.expect("EXTEND 1 RANGE * *", "RESERVED 0")

        server.kill_and_restart()
        Client(NAMES[0]).expect("RESERVE 1 60000 RANGE * *", "RESERVED 0")


def a_range_with_no_room_to_replace_its_keys_is_turned_down():
    with Server("no-room", STET_MEMORY=LEAST_MEMORY):
        client = Client(NAMES[0])
        reserve_many(client, 1, 30, 1_000, lambda i: f"{i:01024}")
        client.expect("EXTEND 1 RANGE * *", "ERR full")
        client.expect(f"CERTIFY 2 0 WRITE {29_999:01024}", f"BLOCKED {NAMES[0]} 1")
        client.expect("CERTIFY 2 0 WRITE a", "COMMITTED 1")
        client.expect("EXTEND 1 KEY a", "RESERVED 1")


def ranges_that_each_replace_many_keys_take_turns():
    with Server("turns", STET_MEMORY=LEAST_MEMORY), ThreadPoolExecutor(4) as pool:
        clients = [Client(name) for name in NAMES[:4]]
        for at, client in enumerate(clients):
            reserve_many(client, 1, 5, 18_000, lambda i: f"{at}{short_key(i, 3)}")
        replies = pool.map(lambda at: clients[at].ask(f"EXTEND 1 RANGE {at} {at + 1}"), range(4))
        assert list(replies) == ["RESERVED 0"] * 4


a_job_that_adds_busy_keys_commits_every_time_and_through_kills()
the_most_keys_can_be_added()
one_range_can_replace_more_than_64_mib_of_keys()
a_range_with_no_room_to_replace_its_keys_is_turned_down()
ranges_that_each_replace_many_keys_take_turns()
