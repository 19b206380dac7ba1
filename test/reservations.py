#!/usr/bin/env python3
"""Tries reservations on the built server."""
import random
import time
from concurrent.futures import ThreadPoolExecutor

from harness import LEAST_MEMORY, LONGEST_NAME, NAMES, Client, Replica, Server
from helpers import MOST_WRITES, busy_writers, expect_once_there_is_room, fill_line, short_key


def a_slow_job_commits_beside_busy_writers_and_through_kills():
    with Server("slow") as server:
        job = Replica(NAMES[0])
        with busy_writers(NAMES[1:4], lambda: f"acct/{random.randrange(1_000):03}", job) as blocks:
            for id in range(1, 7):
                position = job.client.ask(f"RESERVE {id} 60000 RANGE acct/ acct/5").split()[1]
                time.sleep(0.2)
                if id % 2 == 0:
                    server.kill_and_restart()
                    time.sleep(0.1)
                request = f"CERTIFY {id} {position} RANGE acct/ acct/5 WRITE acct/001"
                verdict = job.retry(lambda client: client.ask(request))
                assert verdict.startswith("COMMITTED"), verdict
        assert blocks


def the_largest_reservations_work():
    def most_keys(id):
        return fill_line(f"RESERVE {id} 60000", lambda i: f" KEY {short_key(i, 3)}")

    with Server("reserved", STET_MEMORY=str(1 << 30)) as server:
        client = Client(LONGEST_NAME)
        client.expect("JOIN 0", "OK")
        client.expect(most_keys(1), "RESERVED 0")

        server.kill_and_restart()
        client = Client(LONGEST_NAME)
        client.expect(most_keys(1), "RESERVED 0")
        client.expect(most_keys(2), f"BLOCKED {LONGEST_NAME} 1")
        client.expect(f"CERTIFY 2 0{MOST_WRITES}", f"BLOCKED {LONGEST_NAME} 1")
        client.expect("RELEASE 1", "OK")
        client.expect(most_keys(2), "RESERVED 0")
        client.expect(f"CERTIFY 2 0{MOST_WRITES}", "COMMITTED 1")
        client.expect("RESERVE 3 60000 RANGE * *", "RESERVED 1")


def the_largest_reservation_can_take_the_place_of_many_long_keys():
    with Server("replaced", STET_MEMORY=str(512 << 20)):
        holder, client = Client(NAMES[0]), Client(NAMES[1])
        for each in (holder, client):
            each.expect("JOIN 0", "OK")
        for id in range(1, 81):
            keys = "".join(f" KEY !{id * 1_000 + i:01023}" for i in range(1_000))
            holder.expect(f"RESERVE {id} 60000{keys}", "RESERVED 0")

        request = fill_line("RESERVE 1 60000 RANGE * #", lambda i: f" KEY {short_key(i, 3)}")
        client.expect(request, f"BLOCKED {NAMES[0]} 1")
        holder.expect("LEAVE", "OK")
        client.expect(request, "RESERVED 0")


def a_server_full_of_reservations_recovers_when_they_end(data, name, count, clause):
    def reserving(id):
        return f"RESERVE {id} 60000" + "".join(clause(id * count + i) for i in range(count))

    def fill(first_id):
        client = Client(name)
        for id in range(first_id, first_id + 1_000, 4):
            if (reply := client.ask(reserving(id))) != "RESERVED 1":
                return reply

    with Server(data, STET_MEMORY=LEAST_MEMORY), ThreadPoolExecutor(4) as pool:
        client = Client(name)
        client.expect("JOIN 0", "OK")
        client.expect(f"CERTIFY 1 0{MOST_WRITES}", "COMMITTED 1")
        client.expect(reserving(2), "RESERVED 1")
        replies = list(pool.map(fill, range(4, 8)))
        assert replies == ["ERR full"] * 4, replies
        assert len(client.fetch(0)) == 1
        client.expect(reserving(2), "RESERVED 1")

        for request in ["RELEASE 2", "LEAVE", "JOIN 1"]:
            client.expect(request, "OK")
        expect_once_there_is_room(client, reserving(3), "RESERVED 1")


a_slow_job_commits_beside_busy_writers_and_through_kills()
the_largest_reservations_work()
the_largest_reservation_can_take_the_place_of_many_long_keys()
a_server_full_of_reservations_recovers_when_they_end(
    "short-keys", NAMES[0], 116_000, lambda i: f" KEY {short_key(i, 4)}"
)
a_server_full_of_reservations_recovers_when_they_end(
    "long-keys", NAMES[0], 1_000, lambda i: f" KEY {i:01024}"
)
a_server_full_of_reservations_recovers_when_they_end(
    "long-name", LONGEST_NAME, 20_000, lambda i: f" KEY {short_key(i, 4)}"
)
