#!/usr/bin/env python3
"""One fit note opens more rings than the news keeps, and withdrawing it ends them all."""
from support.harness import Client, Server, Watcher

GARAGES = [f"garage{number}" for number in range(130)]

with Server(GARAGES):
    clients = [Client(garage) for garage in GARAGES]
    for client in clients:
        for count in range(50):
            client.send(f"HAVE pump lada number {count}\nNEED pump volga number {count}")
    for client in clients:
        assert all(client.read().startswith("OK") for _ in range(100))

    watcher, client = Watcher(), clients[0]
    watcher.follow_until("LIVE")

    note = client.ask("FITS pump lada volga").removeprefix("OK ")

    board = client.listing("BOARD")
    assert sum(line.startswith("RING") for line in board) > 10_000
    assert watcher.follow_until("LIVE") == sorted(board) and watcher.fresh_starts == 2

    assert client.ask(f"WITHDRAW {note}") == "OK"
    board = client.listing("BOARD")
    assert len(board) == 13_000
    assert watcher.follow_until("LIVE") == sorted(board)
