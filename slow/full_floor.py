#!/usr/bin/env python3
"""Fills every quota with the longest names and remarks, and times each command and kind of start.

It takes about half an hour. Run it in an empty folder, with PROGRAM and PORT set.
"""
import os
import pathlib
import re
import subprocess
import sys
import time

sys.path.append(str(pathlib.Path(__file__).parent.parent / "test"))
from support.harness import ADDRESS, Client, Server, Watcher


def word(text):
    return text.ljust(48, "-")


def remark(count):
    return f"{count}".ljust(200, ".")


def check_time(name, start):
    seconds = time.monotonic() - start
    print(f"{name}: {seconds:.3f} s", flush=True)
    assert seconds < 5, "nothing should keep everyone waiting for that long"


def timed(name, action):
    start = time.monotonic()
    result = action()
    check_time(name, start)
    return result


def confirmed(client, line):
    reply = timed(line.split()[0], lambda: client.ask(line))
    assert reply.startswith("OK"), reply
    return reply.removeprefix("OK ")


def rings_in(board):
    """Returns the number of each ring, and its members."""
    lines = [line.split(" ", 2) for line in board if line.startswith("RING")]
    return [(number, [leg.split()[0] for leg in legs.split("; ")]) for _, number, legs in lines]


GARAGES = [word(f"garage{number}") for number in range(200)]
PUMP, LADA, VOLGA = word("pump"), word("lada"), word("volga")

with Server(GARAGES) as process:
    clients = {garage: Client(garage) for garage in GARAGES}
    for count in range(50):
        for garage, client in clients.items():
            client.send(f"HAVE {PUMP} {LADA} : {remark(count)}")
            client.send(f"NEED {PUMP} {VOLGA} : {remark(count)}")
            for target in (f"a{count}", f"b{count}"):
                for verb in ("NOFIT", "FITS"):
                    client.send(f"{verb} {garage} {LADA} {word(target)} : {remark(count)}")
        for client in clients.values():
            assert all(client.read().startswith("OK") for _ in range(6))

    first = clients[GARAGES[0]]
    assert first.ask(f"HAVE {PUMP} {LADA}").startswith("ERR quota")
    confirmed(first, f"WITHDRAW {first.listing('MINE')[-1].split()[1]}")
    note = confirmed(first, f"FITS {PUMP} {LADA} {VOLGA} : {remark(0)}")

    board = timed("BOARD", lambda: first.listing("BOARD"))
    rings = rings_in(board)
    print(f"{len(rings)} rings, on a board of {sum(map(len, board)) >> 20} MB")
    assert len(board) - len(rings) == 60_000 and len(rings) > 16_000
    assert timed("WATCH", lambda: Watcher().follow_until("LIVE")) == sorted(board)
    timed("MINE", lambda: first.listing("MINE"))

    # A new remark on a want keeps every ring, and one on the note has them all form again.
    want = next(post for post in first.listing("MINE") if post.startswith("NEED")).split()[1]
    confirmed(first, f"EDIT {want} NEED {PUMP} {VOLGA} : {remark(50)}")
    assert rings_in(first.listing("BOARD")) == rings
    fits = f"EDIT {note} FITS {PUMP} {LADA}"
    confirmed(first, f"{fits} {VOLGA} : {remark(1)}")
    afresh = rings_in(first.listing("BOARD"))
    assert [members for _, members in afresh] == [members for _, members in rings]
    assert int(afresh[0][0]) > int(rings[-1][0])

    # New names for the note end them all, and the old bring them back.
    confirmed(first, f"{fits} {word('chevy')} : {remark(1)}")
    assert not rings_in(first.listing("BOARD"))
    confirmed(first, f"{fits} {VOLGA} : {remark(0)}")
    rings = rings_in(first.listing("BOARD"))
    assert len(rings) > 16_000

    ring, members = rings[0]
    confirmed(clients[members[0]], f"DECLINE {ring}")
    ring, members = rings[-1]
    assert [confirmed(clients[member], f"ACCEPT {ring}") for member in members][-1] != "open"
    [swap] = [line.split()[1] for line in timed("SWAPS", lambda: first.listing("SWAPS"))]
    assert len(timed("OWED", lambda: clients[members[0]].listing("OWED"))) == 2

    # Each of these ends every ring of its garage, once there's room for a NOFIT.
    for garage, line in zip(members, [f"REPORT {swap} misfit", f"NOFIT {PUMP} {LADA} {VOLGA}"]):
        client = clients[garage]
        assert client.ask(line).startswith("ERR quota")
        spare = next(post for post in client.listing("MINE") if post.startswith("NOFIT"))
        confirmed(client, f"WITHDRAW {spare.split()[1]}")
        assert rings_in(client.listing("MINE"))
        confirmed(client, f"{line} : {remark(0)}")
        assert not rings_in(client.listing("MINE"))

    # So does a NOFIT that's edited to say the same.
    client = clients[members[2]]
    spare = next(post for post in client.listing("MINE") if post.startswith("NOFIT"))
    assert rings_in(client.listing("MINE"))
    confirmed(client, f"EDIT {spare.split()[1]} NOFIT {PUMP} {LADA} {VOLGA} : {remark(0)}")
    assert not rings_in(client.listing("MINE"))

    # That garage's part comes late and doesn't fit, and it's too late to back out of the swap.
    need = confirmed(client, f"REPORT {swap} missed")
    late = confirmed(client, f"REPORT {swap} misfit : {remark(0)}")
    assert late == f"{need} nofit {spare.split()[1]}"
    offer = re.search(rf"{members[2]} gives [^;]*\(have (\d+)", client.listing("SWAPS")[0])[1]
    for line in [f"DECLINE {ring}", f"WITHDRAW {offer}", f"EDIT {offer} HAVE {PUMP} {LADA}"]:
        reply = timed(f"late {line.split()[0]}", lambda: client.ask(line))
        assert reply.startswith(f"ERR swapped {swap} "), reply

    board = first.listing("BOARD")
    status = pathlib.Path(f"/proc/{process.pid}/status").read_text()
    print(*[line for line in status.splitlines() if line.startswith("VmHWM")])

start = time.monotonic()
with Server(GARAGES):
    check_time("restart", start)
    assert Client().listing("BOARD") == board

pathlib.Path("nobody.txt").write_text("# no garages\n")
command = [os.environ["PROGRAM"], "--listen", "%s:%d" % ADDRESS, "--garages", "nobody.txt"]
refusal = timed("refused start", lambda: subprocess.run(command, capture_output=True, timeout=60))
assert refusal.returncode == 2
assert all(f"garage {garage} has ".encode() in refusal.stderr for garage in GARAGES)

start = time.monotonic()
with Server(GARAGES[:100], remove=GARAGES[100:]):
    check_time("restart without half of the garages", start)
    first = Client(GARAGES[0])
    assert len(rings_in(first.listing("BOARD"))) > 8000
    confirmed(first, f"WITHDRAW {note}")
    assert not rings_in(first.listing("BOARD"))
