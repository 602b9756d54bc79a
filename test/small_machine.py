#!/usr/bin/env python3
"""On a machine with little memory, a hundred watchers all hear of thousands of rings."""
from support.harness import Client, Server

GARAGES = [f"garage{number}" for number in range(80)]


def read_through(client, ending):
    lines = [client.read()]
    while not lines[-1].endswith(ending):
        lines.append(client.read())
    return lines


with Server(GARAGES, memory="128M"):
    garages = [Client(garage) for garage in GARAGES]
    for client in garages:
        for count in range(50):
            client.send(f"HAVE pump lada number {count}\nNEED pump volga number {count}")
        assert all(client.read().startswith("OK") for _ in range(100))

    watchers = [Client() for _ in range(100)]
    for watcher in watchers:
        watcher.send("WATCH")
        read_through(watcher, "* LIVE")

    assert garages[0].ask("FITS pump lada volga").startswith("OK")
    assert garages[0].ask("FITS hose lada volga the end").startswith("OK")
    news = read_through(watchers[0], "the end")
    assert sum(line.startswith("* RING") for line in news) > 6000
    for watcher in watchers[1:]:
        assert read_through(watcher, "the end") == news
