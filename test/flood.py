#!/usr/bin/env python3
# Has one member flood the built server with sign-ins, and checks that the others don't notice. The
# server gets few file descriptors, so that its slots are easy to fill.
import collections
import concurrent.futures
import os
import resource
import socket
import subprocess
import time

PORT = int(os.environ["PORT"])
NAMES = ANN, BO, CY, DI = "ann@acme", "bo@bolt", "cy@core", "di@dyn"
TOKENS = {name: os.urandom(16).hex() for name in NAMES}


def dial(name):
    connection = socket.create_connection(("127.0.0.1", PORT), timeout=30)
    connection.sendall(f"HELLO {TOKENS[name]}\n".encode())
    return connection


def read_through(lines, prefix):
    while not (line := lines.readline()).startswith(prefix):
        assert line and not line.startswith(("ERR", "BYE")), f"got {line!r}, and not {prefix!r}"


# Signs Cy in 1,000 times a second for five seconds, and keeps the latest 600 connections open.
def flood():
    connections = collections.deque()
    start = time.monotonic()
    for i in range(5_000):
        time.sleep(max(start + i / 1_000 - time.monotonic(), 0))
        connections.append(dial(CY))
        if len(connections) > 600:
            connections.popleft().close()
    for connection in connections:
        connection.close()


def a_flood_of_sign_ins_keeps_nobody_out():
    ann, bo = dial(ANN), dial(BO)
    heard = ann.makefile()
    bo.sendall(b"TOPIC Dates\n")
    read_through(heard, "FLOOR bo@bolt")
    with concurrent.futures.ThreadPoolExecutor() as threads:
        flooding = threads.submit(flood)
        while concurrent.futures.wait([flooding], timeout=1).not_done:
            with dial(DI) as di:
                reply = di.makefile().readline()
                assert reply == "OK di@dyn\n", f"Di got {reply!r}"
            bo.sendall(b"SAY As I was saying\n")
            read_through(heard, "SAID bo@bolt As I was saying")
        flooding.result()


server = subprocess.Popen(
    [os.environ["PROGRAM"], "--listen", f"127.0.0.1:{PORT}", "--chair", ANN],
    env={**os.environ, "MEMBERS": ",".join(f"{name}:{token}" for name, token in TOKENS.items())},
    stdout=subprocess.PIPE,
    preexec_fn=lambda: resource.setrlimit(resource.RLIMIT_NOFILE, (256, 256)),
)
try:
    assert server.stdout.readline().startswith(b"listening on"), "it didn't start"
    a_flood_of_sign_ins_keeps_nobody_out()
finally:
    server.kill()
    server.wait()
