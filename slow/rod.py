#!/usr/bin/env python3
"""Withdraws and restores the box that touches the most padded bricks: a rod of 20,000.

Each is one change to the store, which limits a change's size. Uploading the volume takes too long
for the gate, so run this by hand in an empty folder, with PROGRAM set to the built server and
PORT to a free port.
"""
import os
import sys
import time

sys.path.insert(0, f"{os.path.dirname(__file__)}/../test")
from support.harness import Volume, connect, server, stale_bricks, upload_and_fetch_all

volume = Volume((3, 3, 20002), (1, 1, 1), (1, 1, 1))
name = "x" * 32
with server("rod", volume.size, volume.brick, volume.border):
    upload_and_fetch_all(volume)
    client = connect()
    for request, remaining in (f"WITHDRAW {name} 1,1,1 1,1,20000", 20000), (f"RESTORE {name}", 0):
        start = time.monotonic()
        reply = client.ask(request)
        print(f"{request}: {time.monotonic() - start:.1f} s")
        assert reply == f"OK 1,1,1 1,1,20000 covered=20000 remaining={remaining}".split(), reply
        assert client.status()["unfinished"] == (0 if remaining else len(volume.bricks))

    assert stale_bricks(client) == sorted(volume.bricks, key=lambda brick: brick[::-1])
