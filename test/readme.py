#!/usr/bin/env python3
"""Runs the commands that README.md gives, as they're written there."""
import glob
import os
import shutil
import subprocess
import time

from support.harness import (
    PORT, PROGRAM, PROJECT, Volume, connect, run, running, server, try_upload)


def commands_under(heading):
    """Returns the lines of code in a section of README.md."""
    readme = (PROJECT / "README.md").read_text(encoding="utf-8")
    section = readme.split(f"### {heading}\n")[1].split("\n#")[0]
    return [line[4:] for line in section.splitlines() if line.startswith("    ")]


def follow_readme(heading, **choices):
    """Runs the commands in a section of README.md, with these values for its variables."""
    lines = [line for line in commands_under(heading) if line.split("=")[0] not in choices]
    subprocess.run(["sh", "-ec", "\n".join(lines)], env={**os.environ, **choices}, check=True)


def example_prints_what_its_comments_say():
    def bash(lines):
        return ["bash", "-ec", "\n".join(lines).replace("7000", str(PORT))]

    # The test runner has built the program, so these stand in for the top of the project.
    os.mkdir("tmp")
    os.symlink(PROGRAM, "tmp/main")
    os.symlink(PROJECT / "client", "client")
    build, *start = commands_under("Starting the server")
    assert build == "stet build"

    with running(bash(["exec " + "\n".join(start)])):
        for heading in "A whole session", "From Python":
            lines = commands_under(heading)
            printed = subprocess.check_output(bash(lines), text=True, timeout=60).splitlines()
            assert printed == [line.split("  # ")[1] for line in lines if "  # " in line], printed


def wait_for_table():
    """The store moves the first 16 MiB of samples into a file in the background."""
    deadline = time.monotonic() + 60
    while not any(os.path.getsize(table) > 16 << 20 for table in glob.glob("data/store/*.table")):
        assert time.monotonic() < deadline, "the store wrote no table"
        time.sleep(0.1)
    time.sleep(2)  # It still has to sync the file.


def copy_then_damage(volume):
    """Uploads six bricks, makes a copy and damages the first. Returns the copy and the file."""
    for folder in "data", "copies":
        shutil.rmtree(folder, ignore_errors=True)
    with server("data", volume.size, volume.brick, volume.border) as process:
        for brick in volume.bricks[:6]:
            connect().upload(brick, volume.cut(brick))
        wait_for_table()
        process.terminate()
        assert process.wait(60) == 0

    follow_readme("Making a copy")
    [copy], table = glob.glob("copies/*"), min(glob.glob("data/store/*.table"))
    with open(table, "r+b") as file:
        byte = file.read()[1_000_000]
        file.seek(1_000_000)
        file.write(bytes([byte ^ 1]))
    return copy, os.path.basename(table)


def damaged_file_is_put_back():
    layout = (3072, 256, 32), (256, 256, 32), (0, 0, 0)
    volume, damaged, later = Volume(*layout), (0, 0, 0), (6, 0, 0)
    copy, file = copy_then_damage(volume)
    volume.reimage(damaged)
    with server("data", *layout):
        client = connect()
        assert client.ask("FETCH 0,0,0") == ["ERR", "down"]
        assert try_upload(client, damaged, volume.cut(damaged), 2) == "down"
        assert client.ask("WITHDRAW w 0,0,0 0,0,0")[-1] == "remaining=1"
        assert try_upload(client, damaged, volume.cut(damaged), "auto") == "down"
        client.upload(later, volume.cut(later))

    follow_readme("Putting back a damaged file", copy=copy, file=file)
    with server("data", *layout):
        client = connect()
        assert volume.check(client.fetch((6, 0, 0))) == (2, later)
        assert client.ask("BRICK 0,0,0") == ["WITHDRAWN", "1"]
        client.upload(damaged, volume.cut(damaged), "auto")
        assert volume.check(client.fetch((0, 0, 0))) == (3, damaged)


def going_back_voids_what_came_after_the_copy():
    layout = (3072, 256, 32), (256, 256, 32), (0, 0, 0)
    volume = Volume(*layout)
    copy, _ = copy_then_damage(volume)
    with server("data", *layout):
        client = connect()
        as_copied = client.status()
        assert volume.check(client.fetch((2, 0, 0))) == (1, (2, 0, 0))
        assert client.ask("WITHDRAW w 2,0,0 2,0,0")[-1] == "remaining=1"
        client.upload((6, 0, 0), volume.cut((6, 0, 0)))

    follow_readme("Going back to a whole copy", copy=copy)
    with server("data", *layout):
        client = connect()
        assert client.status() == as_copied and client.ask("WITHDRAWAL w") == ["ERR", "unknown"]
        assert volume.check(client.next(0, 600)) == (1, (0, 0, 0))


if __name__ == "__main__":
    run(example_prints_what_its_comments_say, damaged_file_is_put_back,
        going_back_voids_what_came_after_the_copy)
