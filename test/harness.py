# Starts the built server and talks to it, for the scripts in this folder. The test runner sets
# PROGRAM and PORT.
import contextlib
import os
import resource
import socket
import subprocess

PORT = int(os.environ["PORT"])

# Ann is the chair, as in every other test. Those after Di fill a large meeting.
ANN, BO, CY, DI = "ann@acme", "bo@bolt", "cy@core", "di@dyn"
NAMES = [ANN, BO, CY, DI] + [f"m{i}@org{i % 20}" for i in range(4, 100)]
TOKENS = {name: os.urandom(16).hex() for name in NAMES}
ROSTER = ",".join(f"{name}:{token}" for name, token in TOKENS.items())


def start(flags, roster=ROSTER, port=PORT, **options):
    return subprocess.Popen(
        [os.environ["PROGRAM"], "--listen", f"127.0.0.1:{port}", *flags],
        env={**os.environ, "MEMBERS": roster},
        stdout=subprocess.PIPE,
        **options,
    )


@contextlib.contextmanager
def killed_afterward(server):
    try:
        yield server
    finally:
        server.kill()
        server.wait()


# For a server that should refuse to start.
def exit_code(flags, **options):
    with killed_afterward(start(flags, **options)) as server:
        return server.wait(30)


# Runs a server on this data folder, with a limit on its file descriptors if one is given.
@contextlib.contextmanager
def serving(data, *flags, descriptors=None):
    def limit():
        if descriptors:
            resource.setrlimit(resource.RLIMIT_NOFILE, (descriptors, descriptors))

    flags = ["--chair", ANN, "--data", data, *flags]
    with killed_afterward(start(flags, preexec_fn=limit)) as server:
        assert server.stdout.readline().startswith(b"listening on"), "it didn't start"
        yield server


class Connection:
    def __init__(self, first_bytes, name="a stranger", timeout=30):
        self.name = name
        self.socket = socket.create_connection(("127.0.0.1", PORT), timeout=timeout)
        self.input = self.socket.makefile(encoding="utf-8")
        self.socket.sendall(first_bytes)

    def close(self):
        self.input.close()
        self.socket.close()

    def send(self, line):
        self.socket.sendall(f"{line}\n".encode())

    # Returns the lines up to and including the next that has this prefix. None may be a refusal.
    def read_through(self, prefix):
        lines = []
        while not lines or not lines[-1].startswith(prefix):
            line = self.input.readline()
            assert line and not line.startswith(("ERR", "BYE")), f"{self.name} got {line!r}"
            lines.append(line.rstrip("\n"))
        return lines

    def command(self, line):
        self.send(line)
        return self.read_through("OK")

    def listing(self, line):
        return [each[2:] for each in self.command(line) if each.startswith("| ")]


# Sends the member's HELLO, and doesn't wait for the reply.
def dial(name, **options):
    return Connection(f"HELLO {TOKENS[name]}\n".encode(), name, **options)


def sign_in(name, **options):
    connection = dial(name, **options)
    assert connection.read_through("OK") == [f"OK {name}"]
    return connection
