#!/usr/bin/env python3
"""Opens data folders that earlier builds wrote. Their reserve files, named room, are left out."""
import hashlib
import shutil
import subprocess

from support.harness import (
    PROJECT, Volume, command, connect, run, server, stale_bricks, try_upload)


def unpack(archive, folder):
    shutil.unpack_archive(PROJECT / "test/data" / archive, folder)


def folder_from_before_withdrawals():
    """The build at 179f6a4 wrote this folder."""
    unpack("before-withdrawals.tar.gz", "old")
    volume = Volume((4, 1, 1), (4, 1, 1), (1, 0, 0))
    volume.data[:] = b"abcdefgh"
    with server("old", volume.size, volume.brick, volume.border):
        client = connect()
        assert volume.check(client.fetch((0, 0, 0))) == (1, (0, 0, 0))
        reply = client.ask("WITHDRAW only 0,0,0 0,0,0")
        assert reply == "OK 0,0,0 0,0,0 covered=1 remaining=1".split()
        assert client.status()["arrived"] == 0 and stale_bricks(client) == [(0, 0, 0)]

    other_layout = command("old", volume.size, volume.brick, (2, 0, 0))
    assert subprocess.run(other_layout, timeout=60).returncode == 2


def folder_from_before_auto():
    """The build at b3f3f8e wrote this folder, whose one brick is withdrawn at version 2."""
    unpack("before-auto.tar.gz", "numbered")
    with server("numbered", (4, 1, 1), (4, 1, 1), (1, 0, 0)):
        client, brick = connect(), (0, 0, 0)
        assert client.ask("BRICK 0,0,0") == ["WITHDRAWN", "2"]
        assert try_upload(client, brick, b"ABCDEFGH", "auto") == "withdrawn"
        client.upload(brick, b"IJKLMNOP", "auto")
        assert client.ask("BRICK 0,0,0") == ["OK", "3", hashlib.sha256(b"IJKLMNOP").hexdigest()]

        assert client.ask("WITHDRAW blur 0,0,0 0,0,0")[-1] == "remaining=1"
        assert try_upload(client, brick, b"ABCDEFGH", "auto") == "conflict"


def folder_with_every_table():
    """The build at 87726d2 wrote this. Its last brick was replaced, and then withdrawn twice."""
    unpack("with-every-table.tar.gz", "full")
    volume, last = Volume((12, 1, 1), (4, 1, 1), (1, 0, 0)), (2, 0, 0)
    volume.data[:] = b"abcdefgh" b"ijklmnop" b"QRSTUVWX"
    with server("full", volume.size, volume.brick, volume.border):
        client = connect()
        assert volume.check(client.fetch((0, 0, 0))) == (1, (0, 0, 0))
        assert client.stale() == [(1, 2, last)] and client.next(0, 600) is None
        assert try_upload(client, last, b"qrstuvwx", "auto") == "conflict"

        assert client.ask("RESTORE fold")[-2:] == ["covered=1", "remaining=0"]
        assert client.ask("BRICK 2,0,0") == ["WITHDRAWN", "2"]
        assert client.ask("RESTORE blur")[-2:] == ["covered=1", "remaining=0"]
        assert volume.check(client.next(0, 600)) == (3, (1, 0, 0))


if __name__ == "__main__":
    run(folder_from_before_withdrawals, folder_from_before_auto, folder_with_every_table)
