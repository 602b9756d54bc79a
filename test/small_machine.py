#!/usr/bin/env python3
"""On a machine with little memory, a crowd that's slow to read gets each long answer in full."""
from support.harness import Client, Server, stock_garages

GARAGES = [f"garage{number}" for number in range(80)]


def read_through(client, ending):
    lines = [client.read()]
    while not lines[-1].endswith(ending):
        lines.append(client.read())
    return lines


def all_hear(crowd, ending):
    """Reads from one client at a time, while the server holds what the others have yet to read."""
    lines = read_through(crowd[0], ending)
    for client in crowd[1:]:
        assert read_through(client, ending) == lines
    return lines


with Server(GARAGES, memory="128M"):
    garages = stock_garages(GARAGES)

    # Each has an address of its own, and so its own allowance of listings.
    crowd = [Client(source=f"127.0.1.{number + 1}") for number in range(100)]
    for client in crowd:
        client.send("WATCH")
    assert len(all_hear(crowd, "* LIVE")) == 8003

    note = garages[0].ask("FITS pump lada volga").removeprefix("OK ")
    assert garages[0].ask("FITS hose lada volga : the end").startswith("OK")
    assert sum(line.startswith("* RING") for line in all_hear(crowd, "the end")) > 6000

    for request, ending in [("BOARD", "OK"), ("WATCH", "* LIVE")]:
        for client in crowd:
            client.send(request)
        assert len(all_hear(crowd, ending)) > 14_000

    # The rings go and come back on another note, which is more than the news keeps.
    assert garages[1].ask("FITS pump lada volga").startswith("OK")
    assert garages[0].ask(f"WITHDRAW {note}") == "OK"
    assert len(all_hear(crowd, "* LIVE")) > 14_000
