#!/usr/bin/env python3
# Runs the built server, for what a simulation can't show: real sockets, a real clock, a real kill
# and a large meeting.
import signal
import socket
import time

from harness import ANN, BO, CY, NAMES, PORT, ROSTER, exit_code, serving, sign_in


# A full meeting's replies may be slow on a busy machine.
def sign_everyone_in():
    return [sign_in(name, timeout=120) for name in NAMES]


def bad_settings_are_refused():
    for roster, flags in [
        (ROSTER, []),
        (ROSTER, ["--chair", "nobody@acme"]),
        (ROSTER, ["--chair", ANN, "--reply-time", "0s"]),
        (ROSTER, ["--chair", ANN, "--topic-time", "25h"]),
        (f"{ROSTER},ann:{'x' * 32}", ["--chair", ANN]),
    ]:
        code = exit_code(flags, roster=roster)
        assert code == 2, f"{flags} exited with {code}"


def a_second_server_cant_take_data_thats_in_use():
    with serving("shared"):
        member = sign_in(BO)
        code = exit_code(["--chair", ANN, "--data", "shared"], port=PORT + 1)
        assert code == 3, f"it exited with {code}"
        assert member.command("REPLY")[-1] == "OK 1"


def turns_run_out_on_the_real_clock():
    with serving("timed", "--reply-time", "1s") as server:
        member = sign_in(BO)
        asked_at = time.monotonic()
        member.command("REPLY")
        assert member.read_through("ENDED") == [
            f"FLOOR {member.name} reply #0 1000",
            f"ENDED {member.name} time",
        ]
        assert time.monotonic() - asked_at >= 0.999  # The server counts whole milliseconds.

        server.terminate()
        assert member.input.readline() == "BYE shutdown\n"
        assert server.wait(30) == 0


def a_shortened_turn_runs_out_on_the_real_clock():
    with serving("limited"):
        chair, member = sign_in(ANN), sign_in(BO)
        member.command("REPLY")
        member.read_through("FLOOR")
        limited_at = time.monotonic()
        chair.command("LIMIT 1s")
        assert member.read_through("ENDED") == [
            f"LIMITED 1000 {ANN}",
            f"SHORTENED {member.name} 1000",
            f"ENDED {member.name} time",
        ]
        assert 0.999 <= time.monotonic() - limited_at < 60  # The turn began with two minutes.


def a_paste_goes_no_further_once_the_server_is_told_to_stop():
    with serving("stopped") as server:
        speaker, proposer = sign_in(BO), sign_in(CY)
        speaker.command("REPLY")
        proposer.command("TOPIC Secret")
        speaker.send("SAY xxx\n" * 1_000 + "DONE")  # This would take 40 seconds.
        proposer.read_through("SAID")
        time.sleep(0.2)
        server.terminate()
        lines = speaker.input.read().splitlines()
        assert lines[-1] == "BYE shutdown" and server.wait(30) == 0

    with serving("stopped"):
        minutes = sign_in(ANN).listing("MINUTES")
        assert sum(line.endswith(": xxx") for line in minutes) == lines.count("OK")
        assert minutes[-1].endswith(f"Z {speaker.name} was disconnected")
        assert not any("Secret" in line for line in minutes)


def ctrl_c_stops_the_meeting_as_of_the_signal():
    with serving("interrupted") as server:
        speaker, proposer = sign_in(BO), sign_in(CY)
        asked_at = time.monotonic()
        speaker.command("REPLY")
        proposer.command("TOPIC Secret")
        time.sleep(1.5)
        server.send_signal(signal.SIGINT)
        assert proposer.input.readline() == "BYE shutdown\n"
        seconds = int(time.monotonic() - asked_at)  # This is 1, unless the machine is very busy.
        assert server.wait(30) == 0

    with serving("interrupted"):
        minutes = sign_in(ANN).listing("MINUTES")
        assert any(f"  bolt, 0m{n:02}s on the floor: bo" in minutes for n in range(1, seconds + 1))
        entries = [line.partition("Z ")[2] for line in minutes[minutes.index("#0 Agenda") + 1:]]
        assert entries == [f"{speaker.name} replied", f"{speaker.name} was disconnected"]


def bytes_written(server):
    with open(f"/proc/{server.pid}/io") as counts:
        return next(int(line.split()[1]) for line in counts if line.startswith("wchar"))


def what_a_change_writes_doesnt_grow_with_the_queues():
    with serving("queues", "--topic-time", "1h") as server:
        chair, speaker, *others = [sign_in(name) for name in NAMES[:22]]
        speaker.command("TOPIC Dates")
        for member in others:
            for i in range(20):
                member.command(f"TOPIC #0 {i:w<200}")

        def join_and_hang_up():
            sign_in(NAMES[22]).socket.shutdown(socket.SHUT_RDWR)
            chair.read_through("LEFT")

        def get_refused():
            chair.send("DONE")
            assert chair.input.readline() == "ERR not_your_floor\n"

        for what, change in {
            "SAY": lambda: speaker.command("SAY hello"),
            "REPLY": lambda: chair.command("REPLY"),
            "WITHDRAW": lambda: chair.command("WITHDRAW 402"),
            "a refusal": get_refused,
            "ORDER": lambda: chair.command("ORDER"),
            "DONE": lambda: chair.command("DONE"),
            "a visit": join_and_hang_up,
            "BAR": lambda: chair.command(f"BAR {speaker.name}"),
            "UNBAR": lambda: chair.command(f"UNBAR {speaker.name}"),
            "LIMIT": lambda: chair.command("LIMIT 30m"),
            "LIMIT off": lambda: chair.command("LIMIT off"),
            "CUT": lambda: chair.command(f"CUT {speaker.name}"),
            "CLOSE": lambda: chair.command("CLOSE #1"),
        }.items():
            before = bytes_written(server)
            change()
            written = bytes_written(server) - before
            assert written < 20_000, f"{what} wrote {written} bytes"  # The titles are 80,000.


# The topics are nested as deeply as they may be, everyone has as many requests waiting as they may,
# each title and line is as long as it may be, and everyone is barred who may be.
def a_full_meeting_is_heard_and_outlasts_a_kill():
    with serving("full", "--topic-time", "1h"):
        members = sign_everyone_in()
        chair, speaker = members[:2]
        for depth in range(1, 33):
            speaker.command(f"TOPIC {depth:t<200}")
            if depth < 32:
                speaker.command("DONE")

        for member in members:
            member.send("\n".join(f"TOPIC #1 {i:w<200}" for i in range(20)))
        tickets = {
            member: [member.read_through("OK")[-1].split()[1] for _ in range(20)]
            for member in members
        }
        chair.command("LIMIT 30m")
        assert chair.read_through("SHORTENED")[-1] == f"SHORTENED {speaker.name} 1800000"
        assert sum(line.startswith("waiting") for line in chair.listing("STATUS")) == 2000

        for name in reversed(NAMES[1:]):
            chair.command(f"BAR {name}")
        status = [line.split() for line in chair.listing("STATUS")]
        present = [words[1] for words in status if words[0] == "present"]
        barred = [words[1] for words in status if words[0] == "barred"]
        assert barred == [name for name in present if name != ANN] and len(barred) == 99

        speech = [f"{i:x<1000}" for i in range(50)]
        for words in speech:
            speaker.command(f"SAY {words}")

        chair.send("CLOSE #1")
        for member in members:
            lines = member.read_through(f"DROPPED {tickets[member][-1]} ")
            dropped = [line.split()[1] for line in lines if line.startswith("DROPPED")]
            assert dropped == tickets[member]
            if member is not speaker:
                assert [line.split()[2] for line in lines if line.startswith("SAID")] == speech

        redialed = sign_in(speaker.name)
        *repeats, holding = redialed.read_through("HOLDING")
        assert repeats == [f"JOINED {speaker.name}"] + [f"DROPPED {n} #1" for n in tickets[speaker]]
        assert holding.startswith("HOLDING new_topic #32 ")

    with serving("full"):
        chair = sign_in(ANN)
        status = chair.listing("STATUS")
        assert sum(line.startswith("barred") for line in status) == 99
        assert status[100] == "limit 1800000"
        minutes = chair.listing("MINUTES")
        prefix = f"{'  ' * 34}{BO}: "
        assert [line[len(prefix):] for line in minutes if line.startswith(prefix)] == speech
        assert sum(line.endswith("was still waiting") for line in minutes) == 2000
        assert not any("www" in line for line in minutes), "a title that was never heard"


# The agenda is as long as it may be, and its first item runs out under as many side topics and
# requests as there may be.
def a_full_agenda_moves_on_and_outlasts_a_kill():
    titles = [f"{number:i<200}" for number in range(1, 51)]
    with serving("agenda", "--topic-time", "1h"):
        members = sign_everyone_in()
        chair, speaker = members[:2]
        for title in titles:
            chair.command(f"ITEM {'10s' if title == titles[0] else '1440m'} {title}")
        chair.command("BEGIN 1")
        speaker.send("\nDONE\n".join(f"TOPIC {depth:t<200}" for depth in range(2, 33)))
        speaker.read_through(f"FLOOR {speaker.name} new_topic #32 ")

        topics = range(1, 21)
        for member in members:
            member.send("\n".join(f"TOPIC #{topic} {'w' * 200}" for topic in topics))
        notices = {
            member: [f"DROPPED {member.read_through('OK')[-1][3:]} #{topic}" for topic in topics]
            for member in members
        }
        while f"item 1 #1 0 {titles[0]}" not in chair.listing("STATUS"):
            time.sleep(0.2)

        speaker.send("DONE")
        for member in members:
            lines = member.read_through("BEGUN 2 #33 86400000")
            assert [line for line in lines if line.startswith("DROPPED")] == notices[member][::-1]
            closings = [line for line in lines if line.startswith("CLOSED")]
            assert closings == [f"CLOSED #{topic} time" for topic in range(32, 0, -1)]

    with serving("agenda"):
        minutes = sign_in(ANN).listing("MINUTES")
        assert minutes[-49:] == ["Not reached"] + [f"  {title}" for title in titles[2:]]
        assert sum(line.endswith("was still waiting") for line in minutes) == 2000
        assert not any("www" in line for line in minutes), "a title that was never heard"


bad_settings_are_refused()
a_second_server_cant_take_data_thats_in_use()
turns_run_out_on_the_real_clock()
a_shortened_turn_runs_out_on_the_real_clock()
a_paste_goes_no_further_once_the_server_is_told_to_stop()
ctrl_c_stops_the_meeting_as_of_the_signal()
what_a_change_writes_doesnt_grow_with_the_queues()
a_full_meeting_is_heard_and_outlasts_a_kill()
a_full_agenda_moves_on_and_outlasts_a_kill()
