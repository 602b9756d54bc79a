#!/usr/bin/env python3
"""Twenty garages trade at once while others watch, and then the server is killed."""
import random
import re
import socket
from concurrent.futures import ThreadPoolExecutor

from support.harness import ADDRESS, Client, Server, Watcher

GARAGES = [f"garage{number}" for number in range(20)]


def trade(garage):
    """Returns the rings that this garage accepted, and the swaps that it was told had closed."""
    rng = random.Random(garage)
    client, watcher = Client(garage), Watcher()
    accepted, closed, offers = set(), set(), []
    for turn in range(20):
        remark = f"turn {turn} of {garage}"
        status, offer = client.ask(f"HAVE part{rng.randrange(5)} lada : {remark}").split()
        assert status == "OK"
        offers.append(offer)

        # The offer may have been swapped by now.
        reply = client.ask(f"EDIT {rng.choice(offers)} HAVE part{rng.randrange(5)} lada : {remark}?")
        assert reply == "OK" or reply.startswith("ERR swapped"), reply
        assert client.ask(f"NEED part{rng.randrange(5)} lada : {remark}!").startswith("OK")

        board = watcher.follow_until(f"{remark}!")
        rings = [line.split()[1] for line in board if re.match(f"RING .* {garage} gives", line)]
        for ring in [ring for ring in rings if ring not in accepted][:10]:
            verb = "DECLINE" if rng.random() < 0.1 else "ACCEPT"
            reply = client.ask(f"{verb} {ring}")
            assert reply.startswith(("OK", "ERR missing")), reply
            if verb == "ACCEPT" and reply.startswith("OK"):
                accepted.add(ring)
            if reply.startswith("OK closed"):
                closed.add(reply.split()[2])
    return accepted, closed


def all_swaps(client):
    swaps = client.listing("SWAPS")
    while swaps and (page := client.listing(f"SWAPS {swaps[-1].split()[1]}")):
        swaps += page
    return swaps


with Server(GARAGES):
    watchers = [Watcher() for _ in range(50)]
    with ThreadPoolExecutor(len(GARAGES)) as pool:
        outcomes = dict(zip(GARAGES, pool.map(trade, GARAGES)))

    client = Client(GARAGES[0])
    assert client.ask("HAVE sign none : closing time").startswith("OK")
    board, swaps = client.listing("BOARD"), all_swaps(client)
    for watcher in watchers:
        assert watcher.follow_until("closing time") == sorted(board)

assert swaps, "nothing closed, so nothing was tested"
assert {swap.split()[1] for swap in swaps} == set().union(*(told for _, told in outcomes.values()))
parts = re.findall(r"have (\d+)", "\n".join(swaps))
assert len(parts) == len(set(parts)), "a part was promised twice"
for swap in swaps:
    for member in re.findall(r"(\w+) gives", swap):
        assert swap.split()[3] in outcomes[member][0], f"{member} never accepted {swap}"

with Server(GARAGES) as process:
    client = Client()
    assert client.listing("BOARD") == board and all_swaps(client) == swaps

    with socket.create_connection(ADDRESS, timeout=60) as browser:
        browser.sendall(b"POST / HTTP/1.1\r\nHost: x\r\n\r\nBOARD\n")
        try:
            assert b"HAVE" not in browser.makefile("rb").read()
        except ConnectionResetError:
            pass

    process.terminate()
    assert process.wait(60) == 0

print(f"{len(swaps)} swaps closed")
