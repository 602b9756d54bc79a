#!/usr/bin/env python3
"""One fit note opens thousands of rings, over and over, while a watcher has stopped reading."""
from support.harness import Server, Watcher, stock_garages

GARAGES = [f"garage{number}" for number in range(40)]

with Server(GARAGES):
    clients = stock_garages(GARAGES)
    watcher, client = Watcher(), clients[0]
    for _ in range(40):
        note = client.ask("FITS pump lada volga").removeprefix("OK ")
        assert client.ask(f"WITHDRAW {note}") == "OK"
    assert len(client.listing("BOARD")) == 4000

    assert client.ask("FITS pump lada volga : for the last time").startswith("OK")
    board = client.listing("BOARD")
    assert sum(line.startswith("RING") for line in board) > 3000

    # By now the watcher has missed more than the news keeps.
    watcher.follow_until("for the last time")
    assert watcher.follow_until("LIVE") == sorted(board) and watcher.fresh_starts > 1
