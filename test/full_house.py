#!/usr/bin/env python3
"""On a full server, a newcomer takes an idle stranger's place, and never a garage's.

One machine can't take every place.
"""
import itertools
import time

from support.harness import Client, Server, Watcher, token_of

MAX_FILES = 128  # This leaves the server fewer than 128 places.
LOGIN = f"LOGIN {token_of('ana')}"
MACHINES = [f"127.0.1.{number + 1}" for number in range(MAX_FILES)]


def fill_places(sources, request=LOGIN, expected="OK ana"):
    """Sends this on new connections until one is turned away, and returns the others."""
    clients = []
    for source in itertools.islice(sources, MAX_FILES):
        client = Client(source=source)
        reply = client.ask(request)
        if reply != expected:
            assert reply == "BYE the server is full", reply
            return clients
        clients.append(client)
    raise AssertionError("the server never filled up")


with Server(["ana"], MAX_FILES):
    watched_first, signed_in_first, stranger = Watcher(), Client("ana"), Watcher()
    watched_first.follow_until("LIVE")
    assert watched_first.ask(LOGIN) == "OK ana"
    assert signed_in_first.ask("WATCH") == "OK watching"
    assert [signed_in_first.read(), signed_in_first.read()] == ["* BOARD", "* LIVE"]
    stranger.follow_until("LIVE")

    garages = fill_places(MACHINES)
    time.sleep(7)  # The listener counts a connection as idle after 5 s.
    garages += fill_places(MACHINES)

    assert stranger.read().startswith("BYE")
    for client in [watched_first, signed_in_first, *garages]:
        assert client.ask(LOGIN) == "OK ana"

for request, expected in [("SWAPS", "OK"), ("WATCH", "OK watching"), (LOGIN, "OK ana")]:
    with Server(["ana"], MAX_FILES):
        hogs = fill_places(itertools.repeat(MACHINES[0]), request, expected)
        others = fill_places(MACHINES[1:])
        assert len(others) >= len(hogs) // 3, f"one machine took {len(hogs)} and left {len(others)}"
