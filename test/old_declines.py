#!/usr/bin/env python3
"""A decline that an older server saved goes by the names that its posts had then.

In the archive's data, beto declined ring 8, which gave him ana's `pump lada` for a moskvich. Ana
then corrected her offer to `pump moskvich`, for which that server opened no ring.
"""
import pathlib
import shutil

from support.harness import Client, Server


def rings_of(client):
    return [line.split(";")[0] for line in client.listing("MINE") if line.startswith("RING")]


shutil.unpack_archive(pathlib.Path(__file__).parent / "support" / "hidden_ring.zip")
with Server(["ana", "beto", "caro", "dani"]):
    ana = Client("ana")
    assert rings_of(ana) == ["RING 10 ana gives beto pump moskvich (have 1, need 4)"]
    assert ana.ask("EDIT 1 HAVE pump lada") == "OK"
    assert rings_of(ana) == []
