#!/usr/bin/env python3
"""Runs the built server, for what a simulation can't show: real sockets, real kills and real sizes.

The test runner starts this in an empty folder, with the program's path in PROGRAM and a free port
in PORT.
"""
import os
import random
import resource
import signal
import socket
import subprocess
import tarfile
import threading
import time
from concurrent.futures import ThreadPoolExecutor
from contextlib import ExitStack, suppress

PORT = int(os.environ["PORT"])
MAX_LINE = 1 << 20
LEAST_MEMORY = str(192 << 20)  # as README.md gives it
NAMES = [f"replica{i}" for i in range(8)]
LONGEST_NAME = "n" * 255  # TOKENS can't hold a longer one.
restarting = threading.Lock()  # Clients wait for this before they connect again.


def token_of(name):
    return f"{name}-0123456789abcdef"


class Server:
    """Runs the program in a `with` block, and expects it to stop cleanly at the end."""

    def __init__(self, data, **settings):
        self.command = [os.environ["PROGRAM"], "--listen", f"127.0.0.1:{PORT}", "--data", data]
        tokens = ",".join(f"{name}:{token_of(name)}" for name in [*NAMES, LONGEST_NAME])
        self.environment = {**os.environ, "TOKENS": tokens, "BACKUP_SENT": "none", **settings}

    def __enter__(self):
        self.process = subprocess.Popen(self.command, env=self.environment, stdout=subprocess.PIPE)
        assert self.process.stdout.readline().startswith(b"listening")
        return self

    def kill_and_restart(self):
        with restarting:
            self.process.kill()
            self.process.wait()
            self.__enter__()

    def __exit__(self, failure, *_):
        self.process.terminate()
        assert self.process.wait(20) == 0 or failure


class Client:
    def __init__(self, name, is_remote=False):
        self.socket = socket.socket()
        self.socket.settimeout(60)
        if is_remote:  # On loopback, the system would otherwise take a whole reply at once.
            self.socket.setsockopt(socket.SOL_SOCKET, socket.SO_RCVBUF, 64 << 10)
            self.socket.setsockopt(socket.IPPROTO_TCP, socket.TCP_MAXSEG, 1_400)
        self.socket.connect(("127.0.0.1", PORT))
        self.lines = self.socket.makefile("r", encoding="utf-8")
        self.expect(f"HELLO {token_of(name)}", f"OK {name}")

    def read(self):
        line = self.lines.readline()
        if not line.endswith("\n"):
            raise ConnectionError("the server closed the connection")
        return line[:-1]

    def send(self, request):
        self.socket.sendall(f"{request}\n".encode())

    def ask(self, request):
        self.send(request)
        return self.read()

    def expect(self, request, expected):
        reply = self.ask(request)
        assert reply == expected, f"{request[:60]} gave {reply[:60]}, and not {expected}"

    def fetch(self, after):
        """Returns the words of each commit after this position, up to the head."""
        commits = []
        while True:
            _, count, head = self.ask(f"FETCH {after + len(commits)}").split()
            commits += [self.read().split() for _ in range(int(count))]
            if after + len(commits) == int(head):
                return commits


class Replica:
    """Keeps a copy of some counters, and adds to them. It retries until it has a verdict."""

    def __init__(self, name):
        self.name, self.client = name, Client(name)
        self.counters, self.position, self.last_id = {}, 0, 0
        self.client.expect("JOIN 0", "OK")

    def retry(self, action):
        while True:
            try:
                return action(self.client)
            except ConnectionError:
                with restarting:
                    self.client = Client(self.name)

    def catch_up(self):
        for commit in self.retry(lambda client: client.fetch(self.position)):
            number, _, _, _, _, _, key, _, value = commit
            self.position += 1
            assert int(number) == self.position
            self.counters[key] = int(value)
        self.retry(lambda client: client.expect(f"ACK {self.position}", "OK"))

    def add_one(self):
        key = f"counter{random.randrange(8)}"
        while True:
            self.catch_up()
            self.last_id += 1
            read = random.choice([f"READ {key}", f"RANGE {key} {key}x"])
            value = self.counters.get(key, 0) + 1
            request = f"CERTIFY {self.last_id} {self.position} {read} WRITE {key} DATA {value}"
            verdict = self.retry(lambda client: client.ask(request))
            self.retry(lambda client: client.expect(f"FORGET {self.last_id}", "OK"))
            if verdict.startswith("COMMITTED"):
                return
            assert verdict.startswith("CONFLICT"), verdict


def no_update_is_lost_or_repeated_through_kills():
    additions = 60
    with Server("counters") as server, ThreadPoolExecutor(len(NAMES)) as pool:
        replicas = [Replica(name) for name in NAMES]
        work = [pool.submit(lambda r=r: [r.add_one() for _ in range(additions)]) for r in replicas]
        for progress in (10, 100, 200):
            while max(r.position for r in replicas) < progress and not all(w.done() for w in work):
                time.sleep(0.005)
            server.kill_and_restart()

        for each in work:
            each.result()
        for replica in replicas:
            replica.catch_up()
            assert replica.counters == replicas[0].counters
        assert sum(replicas[0].counters.values()) == additions * len(NAMES)


def a_slow_job_commits_beside_busy_writers_and_through_kills():
    def write_until_done(name):
        replica, blocks = Replica(name), 0
        ready.wait()
        while not done.is_set():
            replica.last_id += 1
            request = f"CERTIFY {replica.last_id} 0 WRITE acct/{random.randrange(1_000):03}"
            reply = replica.retry(lambda client: client.ask(request))
            assert reply.startswith(("COMMITTED", f"BLOCKED {NAMES[0]} ")), reply
            blocks += reply.startswith("BLOCKED")
        return blocks

    ready, done = threading.Barrier(4), threading.Event()
    with Server("slow") as server, ThreadPoolExecutor(3) as pool:
        job = Replica(NAMES[0])
        writers = [pool.submit(write_until_done, name) for name in NAMES[1:4]]
        try:
            ready.wait(60)
            for id in range(1, 7):
                position = job.client.ask(f"RESERVE {id} 60000 RANGE acct/ acct/5").split()[1]
                time.sleep(0.2)
                if id % 2 == 0:
                    server.kill_and_restart()
                    time.sleep(0.1)
                request = f"CERTIFY {id} {position} RANGE acct/ acct/5 WRITE acct/001"
                verdict = job.retry(lambda client: client.ask(request))
                assert verdict.startswith("COMMITTED"), verdict
        finally:
            done.set()
        assert sum(each.result() for each in writers) > 0


def data_from_before_reservations_still_opens():
    """The archive is the folder that an older build left, after JOIN 0 and these transactions."""
    path = os.path.join(os.path.dirname(__file__), "data", "before-reservations.tar.gz")
    with tarfile.open(path) as archive:
        archive.extractall()
    with Server("older"):
        client = Client(NAMES[0])
        client.expect("RESERVE 3 60000 KEY a", "RESERVED 1")
        client.expect("CERTIFY 1 0 READ a RANGE c e WRITE a DATA x", "COMMITTED 1")
        client.expect("CERTIFY 2 0 READ a", f"CONFLICT 1 {NAMES[0]} 1 a")
        client.expect("CERTIFY 4 1 WRITE a", f"BLOCKED {NAMES[0]} 3")


def other_users_cant_read_the_data():
    os.umask(0)
    with Server("private"):
        Client(NAMES[0]).expect("JOIN 0", "OK")
    for path in ["private", *(entry.path for entry in os.scandir("private"))]:
        assert os.stat(path).st_mode & 0o077 == 0, path


def fill_line(start, clause):
    """Returns a request that has as many clauses as the longest line can hold."""
    count = (MAX_LINE - len(start)) // len(clause(0))
    return start + "".join(clause(i) for i in range(count))


def the_largest_requests_work():
    with Server("large") as server:
        client = Client(NAMES[0])
        client.expect("JOIN 0", "OK")
        writes = fill_line("CERTIFY 1 0", lambda i: f" WRITE {i:05}")
        client.expect(writes, "COMMITTED 1")
        client.expect(fill_line("CERTIFY 2 1", lambda i: f" WRITE x{i:05}"), "COMMITTED 2")
        client.expect(fill_line("CERTIFY 3 1", lambda i: f" READ {i:05}"), "COMMITTED 3")

        # Each of these ranges has every key of commit 1, and none of commit 2.
        client.expect(fill_line("CERTIFY 4 1", lambda i: f" RANGE * a{i:05}"), "COMMITTED 4")
        apart = fill_line("CERTIFY 5 1", lambda i: f" RANGE {i:05} {i:05}x")
        client.expect(apart, "COMMITTED 5")
        client.expect(fill_line("CERTIFY 6 5", lambda i: f" WRITE {i:01024}"), "COMMITTED 6")
        payload = fill_line("CERTIFY 7 6 DATA ", lambda _: "x")
        client.expect(payload, "COMMITTED 7")
        client.expect(payload + "x", "ERR too_long")

        server.kill_and_restart()
        client = Client(NAMES[0])
        client.expect(writes, "COMMITTED 1")
        commits = client.fetch(0)
        assert commits[0][5:] == writes.split()[3:] and commits[6][5:] == payload.split()[3:]
        client.expect("ACK 7", "OK")
        client.expect("FETCH 6", "ERR too_old")


def a_full_server_recovers_when_its_replicas_catch_up(data, clauses):
    def submit(client, id, snapshot=0):
        return client.ask(f"CERTIFY {id} {snapshot} {clauses(id)}")

    def fill(first_id):
        client = Client(NAMES[0])
        for id in range(first_id, first_id + 1_000):
            reply = submit(client, id)
            if not reply.startswith("COMMITTED"):
                return reply

    with Server(data, STET_MEMORY=LEAST_MEMORY) as server, ThreadPoolExecutor(8) as pool:
        client = Client(NAMES[0])
        client.expect("JOIN 0", "OK")
        assert submit(client, 1) == "COMMITTED 1"
        replies = list(pool.map(fill, range(1_000, 9_000, 1_000)))
        assert replies == ["ERR full"] * 8, replies
        commits = client.fetch(0)

        server.kill_and_restart()
        client = Client(NAMES[0])
        assert submit(client, 1) == "COMMITTED 1"
        assert client.fetch(0) == commits
        head = len(commits)
        client.expect(f"ACK {head}", "OK")
        deadline = time.monotonic() + 30
        while (reply := submit(client, 2, head)) == "ERR full" and time.monotonic() < deadline:
            time.sleep(0.2)
        assert reply == f"COMMITTED {head + 1}", reply


def a_client_that_has_finished_sending_gets_its_reply():
    with Server("finished"):
        for request, expected in [
            ("STATUS", "STATUS 0 0 0"),
            ("JOIN 0", "OK"),
            ("CERTIFY 1 0", "COMMITTED 1"),
            ("CERTIFY 2 0 DATA " + "x" * 1_000_000, "COMMITTED 2"),
            ("FETCH 0", "COMMITS 2 2"),
            ("FETCH 2 WAIT 500", "COMMITS 0 2"),
            ("ACK 2", "OK"),
            ("FORGET 2", "OK"),
            ("LEAVE", "OK"),
            ("ACK 2", "ERR not_joined"),
        ]:
            client = Client(NAMES[0])
            client.send(request)
            client.socket.shutdown(socket.SHUT_WR)
            assert client.lines.read().startswith(f"{expected}\n"), request[:60]


def short_key(number, size):
    return "".join(chr(ord("0") + (number >> 6 * place) % 64) for place in range(size))


# No transaction takes more memory to save or to fetch than one with this many keys.
MOST_WRITES = "".join(f" WRITE {short_key(i, 3)}" for i in range(104_000))


def fill_memory(client, clauses, head=0):
    """Commits one transaction after another until the server is full, and returns the head."""
    while (reply := client.ask(f"CERTIFY {head + 1} {head}{clauses(head)}")) != "ERR full":
        head += 1
        assert reply == f"COMMITTED {head}", reply
    return head


def a_transaction_that_doesnt_fit_is_told_so():
    def writes(first, count, key):
        return "".join(f" WRITE {key(first + i)}" for i in range(count))

    for name, clauses in {
        "same-short": lambda _: MOST_WRITES,
        "new-short": lambda head: writes(head * 95_000, 95_000, lambda i: short_key(i, 4)),
        "same-long": lambda _: writes(0, 1_000, lambda i: f"{i:01024}"),
        "new-long": lambda head: writes(head * 1_000, 1_000, lambda i: f"{i:01024}"),
    }.items():
        with Server(name, STET_MEMORY=LEAST_MEMORY):
            client = Client(NAMES[0])
            client.expect("JOIN 0", "OK")
            head = fill_memory(client, clauses)
            assert head >= 3 and len(client.fetch(0)) == head, name


def the_largest_reservations_work():
    def most_keys(id):
        return fill_line(f"RESERVE {id} 60000", lambda i: f" KEY {short_key(i, 3)}")

    with Server("reserved", STET_MEMORY=str(1 << 30)) as server:
        client = Client(LONGEST_NAME)
        client.expect("JOIN 0", "OK")
        client.expect(most_keys(1), "RESERVED 0")

        server.kill_and_restart()
        client = Client(LONGEST_NAME)
        client.expect(most_keys(1), "RESERVED 0")
        client.expect(most_keys(2), f"BLOCKED {LONGEST_NAME} 1")
        client.expect(f"CERTIFY 2 0{MOST_WRITES}", f"BLOCKED {LONGEST_NAME} 1")
        client.expect("RELEASE 1", "OK")
        client.expect(most_keys(2), "RESERVED 0")
        client.expect(f"CERTIFY 2 0{MOST_WRITES}", "COMMITTED 1")
        client.expect("RESERVE 3 60000 RANGE * *", "RESERVED 1")


def the_largest_reservation_can_take_the_place_of_many_long_keys():
    with Server("replaced", STET_MEMORY=str(512 << 20)):
        holder, client = Client(NAMES[0]), Client(NAMES[1])
        for each in (holder, client):
            each.expect("JOIN 0", "OK")
        for id in range(1, 81):
            keys = "".join(f" KEY !{id * 1_000 + i:01023}" for i in range(1_000))
            holder.expect(f"RESERVE {id} 60000{keys}", "RESERVED 0")

        request = fill_line("RESERVE 1 60000 RANGE * #", lambda i: f" KEY {short_key(i, 3)}")
        client.expect(request, f"BLOCKED {NAMES[0]} 1")
        holder.expect("LEAVE", "OK")
        client.expect(request, "RESERVED 0")


def a_server_full_of_reservations_recovers_when_they_end(data, name, count, clause):
    def reserve(client, id):
        clauses = "".join(clause(id * count + i) for i in range(count))
        return client.ask(f"RESERVE {id} 60000{clauses}")

    def fill(first_id):
        client = Client(name)
        for id in range(first_id, first_id + 1_000, 4):
            if (reply := reserve(client, id)) != "RESERVED 1":
                return reply

    with Server(data, STET_MEMORY=LEAST_MEMORY), ThreadPoolExecutor(4) as pool:
        client = Client(name)
        client.expect("JOIN 0", "OK")
        client.expect(f"CERTIFY 1 0{MOST_WRITES}", "COMMITTED 1")
        assert reserve(client, 2) == "RESERVED 1"
        replies = list(pool.map(fill, range(4, 8)))
        assert replies == ["ERR full"] * 4, replies
        assert len(client.fetch(0)) == 1
        assert reserve(client, 2) == "RESERVED 1"

        for request in ["RELEASE 2", "LEAVE", "JOIN 1"]:
            client.expect(request, "OK")
        deadline = time.monotonic() + 30
        while (reply := reserve(client, 3)) == "ERR full" and time.monotonic() < deadline:
            time.sleep(0.2)
        assert reply == "RESERVED 1", reply


PAYLOAD = " DATA " + "x" * 1_000_000


def fill_around_largest_commit():
    """Fills the server with payloads, apart from commit 11. Returns a client, and the head."""
    client = Client(NAMES[0])
    client.expect("JOIN 0", "OK")
    for id, clauses in enumerate([PAYLOAD] * 10 + [MOST_WRITES], start=1):
        client.expect(f"CERTIFY {id} 0{clauses}", f"COMMITTED {id}")
    return client, fill_memory(client, lambda _: PAYLOAD, head=11)


def transactions_that_arrive_together_leave_room_to_fetch():
    with Server("together", STET_MEMORY=str(512 << 20)) as server:
        crowd = [Client(NAMES[0]) for _ in range(900)]
        client, head = fill_around_largest_commit()

        # This makes a little room, once it's swept.
        client.expect("ACK 10", "OK")
        deadline = time.monotonic() + 30
        while client.ask(f"CERTIFY {head + 1} {head}{PAYLOAD}") == "ERR full":
            assert time.monotonic() < deadline
            time.sleep(0.2)
        head += 1

        server.process.send_signal(signal.SIGSTOP)
        for at, each in enumerate(crowd):
            writes = "".join(f" WRITE {short_key(at * 1_480 + i, 4)}" for i in range(1_480))
            each.send(f"CERTIFY {1_000 + at} {head}{writes}")
        server.process.send_signal(signal.SIGCONT)

        replies = [each.read() for each in crowd]
        commits = sum(reply.startswith("COMMITTED") for reply in replies)
        assert commits > 0 and commits + replies.count("ERR full") == len(crowd), replies
        client.expect("FETCH 10", f"COMMITS 1 {head + commits}")
        assert client.read().count(" WRITE ") == 104_000


def a_crowd_of_slow_readers_can_fetch_from_a_full_server():
    with Server("readers", STET_MEMORY=LEAST_MEMORY), ThreadPoolExecutor(80) as pool:
        _, head = fill_around_largest_commit()
        crowd = [Client(NAMES[1], is_remote=True) for _ in range(80)]
        for each in crowd:
            each.send("FETCH 0")
        time.sleep(0.3)
        pages = list(pool.map(lambda each: (each.read(), each.read().count("x")), crowd))
        assert pages == [(f"COMMITS 1 {head}", 1_000_000)] * len(crowd)


def strangers_cant_take_the_memory_for_fetching():
    _, most_files = resource.getrlimit(resource.RLIMIT_NOFILE)
    resource.setrlimit(resource.RLIMIT_NOFILE, (most_files, most_files))
    with Server("strangers", STET_MEMORY=LEAST_MEMORY), ExitStack() as strangers:
        _, head = fill_around_largest_commit()
        address = ("127.0.0.1", PORT)
        crowd = [strangers.enter_context(socket.create_connection(address)) for _ in range(4_800)]
        for stranger in crowd:
            with suppress(ConnectionError):  # The server may have turned it away.
                stranger.send(b"H" * 16_000)
        time.sleep(0.5)
        assert len(Client(NAMES[1]).fetch(10)) == head - 10


no_update_is_lost_or_repeated_through_kills()
a_slow_job_commits_beside_busy_writers_and_through_kills()
data_from_before_reservations_still_opens()
other_users_cant_read_the_data()
the_largest_requests_work()
a_full_server_recovers_when_its_replicas_catch_up("payloads", lambda _: "DATA " + "x" * 1_000_000)
a_full_server_recovers_when_its_replicas_catch_up(
    "keys", lambda id: " ".join(f"WRITE {id}/{i}" for i in range(60_000))
)
a_client_that_has_finished_sending_gets_its_reply()
a_transaction_that_doesnt_fit_is_told_so()
the_largest_reservations_work()
the_largest_reservation_can_take_the_place_of_many_long_keys()
a_server_full_of_reservations_recovers_when_they_end(
    "short-keys", NAMES[0], 116_000, lambda i: f" KEY {short_key(i, 4)}"
)
a_server_full_of_reservations_recovers_when_they_end(
    "long-keys", NAMES[0], 1_000, lambda i: f" KEY {i:01024}"
)
a_server_full_of_reservations_recovers_when_they_end(
    "long-name", LONGEST_NAME, 20_000, lambda i: f" KEY {short_key(i, 4)}"
)
transactions_that_arrive_together_leave_room_to_fetch()
a_crowd_of_slow_readers_can_fetch_from_a_full_server()
strangers_cant_take_the_memory_for_fetching()
