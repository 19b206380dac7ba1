"""What the scripts here share: the built server, and its clients.

The test runner starts each script in an empty folder, side by side with the others. It puts the
program's path in PROGRAM, and a free port in PORT.
"""
import os
import random
import socket
import subprocess
import threading

PORT = int(os.environ["PORT"])
LEAST_MEMORY = str(192 << 20)  # as README.md gives it
NAMES = [f"replica{i}" for i in range(8)]
EAST, WEST, NORTH = NAMES[:3]
LONGEST_NAME = "n" * 255  # TOKENS can't hold a longer one.
restarting = threading.Lock()  # Clients wait for this before they connect again.


def token_of(name):
    return f"{name}-0123456789abcdef"


class Server:
    """Runs the program in a `with` block, and expects it to stop cleanly at the end."""

    def __init__(self, data, port=PORT, **settings):
        self.command = [os.environ["PROGRAM"], "--listen", f"127.0.0.1:{port}", "--data", data]
        tokens = ",".join(f"{name}:{token_of(name)}" for name in [*NAMES, LONGEST_NAME])

        # Without BACKUP_SENT, the store would warn at every start that it knows of no backup.
        self.environment = {**os.environ, "TOKENS": tokens, "BACKUP_SENT": "none", **settings}

    def start(self, **options):
        pipe = subprocess.PIPE
        return subprocess.Popen(self.command, env=self.environment, stdout=pipe, **options)

    def __enter__(self):
        self.process = self.start()
        assert self.process.stdout.readline().startswith(b"listening")
        return self

    def kill_and_restart(self):
        with restarting:
            self.process.kill()
            self.process.wait()
            self.__enter__()

    def __exit__(self, failure, *_):
        self.process.terminate()
        assert self.process.wait(20) == 0 or failure


class Client:
    def __init__(self, name, is_remote=False):
        self.socket = socket.socket()
        self.socket.settimeout(60)
        if is_remote:  # On loopback, the system would otherwise take a whole reply at once.
            self.socket.setsockopt(socket.SOL_SOCKET, socket.SO_RCVBUF, 64 << 10)
            self.socket.setsockopt(socket.IPPROTO_TCP, socket.TCP_MAXSEG, 1_400)
        self.socket.connect(("127.0.0.1", PORT))
        self.lines = self.socket.makefile("r", encoding="utf-8")
        self.expect(f"HELLO {token_of(name)}", f"OK {name}")

    def read(self):
        line = self.lines.readline()
        if not line.endswith("\n"):
            raise ConnectionError("the server closed the connection")
        return line[:-1]

    def send(self, request):
        self.socket.sendall(f"{request}\n".encode())

    def ask(self, request):
        self.send(request)
        return self.read()

    def expect(self, request, expected):
        reply = self.ask(request)
        assert reply == expected, f"{request[:60]} gave {reply[:60]}, and not {expected}"

    def fetch(self, after):
        """Returns the words of each commit after this position, up to the head."""
        commits = []
        while True:
            _, count, head = self.ask(f"FETCH {after + len(commits)}").split()
            commits += [self.read().split() for _ in range(int(count))]
            if after + len(commits) == int(head):
                return commits


class Replica:
    """Keeps a copy of some counters, and adds to them. It retries until it has a verdict."""

    def __init__(self, name):
        self.name, self.client = name, Client(name)
        self.counters, self.position, self.last_id = {}, 0, 0
        self.client.expect("JOIN 0", "OK")

    def retry(self, action):
        while True:
            try:
                return action(self.client)
            except ConnectionError:
                with restarting:
                    self.client = Client(self.name)

    def catch_up(self):
        for commit in self.retry(lambda client: client.fetch(self.position)):
            number, _, _, _, _, _, key, _, value = commit
            self.position += 1
            assert int(number) == self.position
            self.counters[key] = int(value)
        self.retry(lambda client: client.expect(f"ACK {self.position}", "OK"))

    def add_one(self):
        key = f"counter{random.randrange(8)}"
        while True:
            self.catch_up()
            self.last_id += 1
            read = random.choice([f"READ {key}", f"RANGE {key} {key}x"])
            value = self.counters.get(key, 0) + 1
            request = f"CERTIFY {self.last_id} {self.position} {read} WRITE {key} DATA {value}"
            verdict = self.retry(lambda client: client.ask(request))
            self.retry(lambda client: client.expect(f"FORGET {self.last_id}", "OK"))
            if verdict.startswith("COMMITTED"):
                return
            assert verdict.startswith("CONFLICT"), verdict
