#!/usr/bin/env python3
"""Data that was saved before there were reports still opens.

The archive has two data folders that the server wrote then. In both, ana wanted a valve with the
remark "urgent", and ana and beto accepted ring 8. In one, caro's yes closed it as swap 9.
"""
import os
import pathlib
import shutil

from support.harness import Client, Server

GARAGES = ["ana", "beto", "caro", "dani"]

shutil.unpack_archive(pathlib.Path(__file__).parent / "support" / "before_reports.zip")
for folder, ending in [("closed", ""), ("open", " : urgent")]:
    os.rename(folder, "data")
    with Server(GARAGES):
        assert Client("caro").ask("ACCEPT 8") == "OK closed 9"
        ana = Client("ana")
        for line in ["DECLINE 8", "WITHDRAW 1", "EDIT 2 NEED valve volga"]:
            assert ana.ask(line).startswith("ERR swapped 9 ")
        assert ana.listing("OWED") == [
            "OWED 9 ana gives beto pump lada for moskvich (have 1, need 4, fits 7)",
            "OWED 9 caro gives ana valve chevy (have 5, need 2)",
        ]
        assert ana.ask("REPORT 9 missed") == "OK need 10"

    with Server(GARAGES):
        assert Client().listing("BOARD") == [
            "FITS 7 dani pump lada moskvich",
            f"NEED 10 ana valve chevy{ending}",
        ]
        dani = Client("dani")
        assert dani.ask("EDIT 7 FITS pump lada volga") == "OK"
        assert dani.listing("MINE") == ["FITS 7 dani pump lada volga"]
    shutil.rmtree("data")
