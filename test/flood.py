#!/usr/bin/env python3
# Has one member flood the built server with sign-ins, and then strangers with bad first lines, and
# checks that the others don't notice. The server gets few file descriptors, so that its slots are
# easy to fill.
import collections
import concurrent.futures
import contextlib
import os
import random
import time

from harness import ANN, BO, CY, DI, Connection, dial, serving, sign_in


# What Cy does with the open connections, after each new one.
def stays_silent(connections):
    pass


def pastes(connections):
    offer(connections[-1], b"STATUS\n" * 300)


def keeps_typing(connections):
    for connection in random.choices(connections, k=10):
        offer(connection, b"x")


def hangs_up(connections):
    connections[-1].close()


def offer(connection, text):
    with contextlib.suppress(OSError):  # The server may have hung up.
        connection.socket.send(text)


# Signs Cy in 1,000 times a second for five seconds, and keeps the latest 600 connections open.
def flood(habit):
    connections = collections.deque()
    start = time.monotonic()
    for i in range(5_000):
        time.sleep(max(start + i / 1_000 - time.monotonic(), 0))
        connections.append(dial(CY))
        habit(connections)
        if len(connections) > 600:
            connections.popleft().close()
    for connection in connections:
        connection.close()


# The lowest of a few counts, which leaves out sign-ins that the server is only now reading.
def settled_descriptors(server):
    counts = []
    for _ in range(10):
        counts.append(len(os.listdir(f"/proc/{server.pid}/fd")))
        time.sleep(0.01)
    return min(counts)


def di_gets_in_and_most_slots_are_free(server):
    sign_in(DI).close()

    # Di might get in by luck.
    held = settled_descriptors(server)
    assert held < 64, f"the server holds {held} descriptors"


def a_flood_of_sign_ins_keeps_nobody_out(server, habit):
    print(f"Cy {habit.__name__}", flush=True)  # This says which flood a failure came in.
    ann, bo = sign_in(ANN), sign_in(BO)
    bo.send("TOPIC Dates")
    ann.read_through("FLOOR bo@bolt")
    with concurrent.futures.ThreadPoolExecutor() as threads:
        flooding = threads.submit(flood, habit)
        while concurrent.futures.wait([flooding], timeout=1).not_done:
            di_gets_in_and_most_slots_are_free(server)
            bo.send("SAY As I was saying")
            ann.read_through("SAID bo@bolt As I was saying")
        flooding.result()


# Opens 200 connections a second for eight seconds. Each sends one of the lines, and then a byte four
# times a second, for as long as the server takes them.
def intrude(first_lines):
    connections = []
    start = time.monotonic()
    for i in range(1_600):
        time.sleep(max(start + i / 200 - time.monotonic(), 0))
        connections.append(Connection(random.choice(first_lines)))
        if i % 50 == 0:
            connections = [each for each in connections if takes_a_byte(each)]


def takes_a_byte(connection):
    with contextlib.suppress(OSError):
        return connection.socket.send(b"x")
    connection.close()


def strangers_keep_nobody_out(server, goodbyes):
    ann = sign_in(ANN)
    with concurrent.futures.ThreadPoolExecutor() as threads:
        intruding = threads.submit(intrude, list(goodbyes))
        while concurrent.futures.wait([intruding], timeout=1).not_done:
            di_gets_in_and_most_slots_are_free(server)
        intruding.result()

    ann.command("STATUS")
    for first_line, goodbye in goodbyes.items():
        reply = Connection(first_line).input.read()
        assert reply == goodbye, f"{first_line[:20]} got {reply!r}"


for habit in [stays_silent, pastes, keeps_typing, hangs_up]:
    with serving(habit.__name__, descriptors=256) as server:
        a_flood_of_sign_ins_keeps_nobody_out(server, habit)

EVERY_REFUSAL = {
    b"\n": "BYE hello_first\n",
    b"\xff\n": "BYE hello_first\n",
    b"STATUS\n" * 100: "BYE hello_first\n",
    b"HELLO a-guess-of-over-sixteen-bytes\n": "BYE bad_token\n",
    b"x" * 3_000: "",
    b"HELLO " + b"x" * 3_000 + b"\n": "",
    b"GET / HTTP/1.1\r\n": "",
}

for goodbyes in [{b"hi\n": "BYE hello_first\n"}, {b"HELLO nope\n": "BYE bad_token\n"}, EVERY_REFUSAL]:
    with serving("strangers", descriptors=1_024) as server:
        strangers_keep_nobody_out(server, goodbyes)
