#!/usr/bin/env python3
"""On a full server, a newcomer takes an idle stranger's place, and never a garage's."""
import time

from support.harness import Client, Server, Watcher, token_of

MAX_FILES = 128  # This leaves the server fewer than 128 places.
LOGIN = f"LOGIN {token_of('ana')}"


def fill_places():
    """Signs in on new connections until one is turned away, and returns the others."""
    clients = []
    for _ in range(MAX_FILES):
        client = Client()
        reply = client.ask(LOGIN)
        if reply != "OK ana":
            assert reply == "BYE the server is full", reply
            return clients
        clients.append(client)
    raise AssertionError("the server never filled up")


with Server(["ana"], MAX_FILES):
    watched_first, signed_in_first, stranger = Watcher(), Client("ana"), Watcher()
    watched_first.follow_until("LIVE")
    assert watched_first.ask(LOGIN) == "OK ana"
    assert signed_in_first.ask("WATCH") == "OK watching"
    assert [signed_in_first.read(), signed_in_first.read()] == ["* BOARD", "* LIVE"]
    stranger.follow_until("LIVE")

    garages = fill_places()
    time.sleep(7)  # The listener counts a connection as idle after 5 s.
    garages += fill_places()

    assert stranger.read().startswith("BYE")
    for client in [watched_first, signed_in_first, *garages]:
        assert client.ask(LOGIN) == "OK ana"
