#!/usr/bin/env python3
"""Runs the built server with real sockets, many clients, a kill, and the largest sizes.

The test runner sets PROGRAM and PORT, and starts this in an empty folder.
"""
import contextlib
import glob
import hashlib
import itertools
import os
import random
import resource
import socket
import shutil
import subprocess
import time
from concurrent.futures import ThreadPoolExecutor

PORT = int(os.environ["PORT"])


def show(triple):
    return ",".join(map(str, triple))


def parse(text):
    return tuple(map(int, text.split(",")))


class Volume:
    """A whole volume of random two-byte samples."""

    def __init__(self, size, brick, border):
        self.size, self.brick, self.border = size, brick, border
        self.data = bytearray(os.urandom(2 * size[0] * size[1] * size[2]))
        self.bricks = list(itertools.product(*(range(-(-s // b)) for s, b in zip(size, brick))))

    def rows(self, brick, border):
        xs, ys, zs = (range(max(i * side - pad, 0), min((i + 1) * side + pad, size))
                      for i, side, pad, size in zip(brick, self.brick, border, self.size))
        for z, y in itertools.product(zs, ys):
            start = 2 * ((z * self.size[1] + y) * self.size[0] + xs.start)
            yield slice(start, start + 2 * len(xs))

    def cut(self, brick, border=(0, 0, 0)):
        return b"".join(self.data[row] for row in self.rows(brick, border))

    def reimage(self, brick):
        for row in self.rows(brick, (0, 0, 0)):
            self.data[row] = os.urandom(row.stop - row.start)


class Client:
    def __init__(self):
        self.socket = socket.create_connection(("127.0.0.1", PORT), timeout=120)
        self.replies = self.socket.makefile("rb")

    def ask(self, line, body=b""):
        self.socket.sendall(line.encode() + b"\n" + body)
        return self.replies.readline().decode().split()

    def try_upload(self, brick, samples, version):
        checksum = hashlib.sha256(samples).hexdigest()
        return self.ask(f"UPLOAD {show(brick)} {version} {len(samples)} {checksum}", samples)

    def upload(self, brick, samples, version=1):
        reply = self.try_upload(brick, samples, version)
        assert reply == ["OK"], reply

    def listing(self, line):
        status, count = self.ask(line)
        assert status == "OK", count
        return [self.replies.readline().decode().split() for _ in range(int(count))]

    def receive(self, line, volume):
        """Checks a delivery against the whole volume, and returns its id and brick."""
        reply = self.ask(line)
        if reply == ["NONE"]:
            return None
        _, delivery, brick, _, _, size, checksum = reply
        samples = self.replies.read(int(size))
        assert hashlib.sha256(samples).hexdigest() == checksum
        assert samples == volume.cut(parse(brick), volume.border), f"wrong samples in {brick}"
        return delivery, parse(brick)


def command(data, size, brick, border):
    return [os.environ["PROGRAM"], "--listen", f"127.0.0.1:{PORT}", "--data", data, "--volume",
            show(size), "--brick", show(brick), "--border", show(border), "--sample-bytes", "2"]


@contextlib.contextmanager
def server(data, size, brick, border, before_start=None):
    process = subprocess.Popen(
        command(data, size, brick, border), stdout=subprocess.PIPE, preexec_fn=before_start)
    try:
        assert process.stdout.readline().startswith(b"listening"), "the server didn't start"
        yield process
    finally:
        process.kill()
        process.wait()


def analyze(volume, is_uploaded):
    client, finished = Client(), []
    while True:
        is_last_try = is_uploaded()
        if delivery := client.receive("NEXT 1 600", volume):
            assert client.ask(f"DONE {delivery[0]}") == ["OK"]
            finished.append(delivery)
        elif is_last_try:
            return finished


def crowd_then_kill_then_reimage():
    volume = Volume((300, 200, 100), (32, 32, 16), (8, 8, 3))
    layout = volume.size, volume.brick, volume.border
    random.shuffle(volume.bricks)
    with server("crowd", *layout), ThreadPoolExecutor(40) as pool:
        def send(bricks):
            client = Client()
            for brick in bricks:
                client.upload(brick, volume.cut(brick))

        uploads = [pool.submit(send, volume.bricks[i::8]) for i in range(8)]
        analysts = [pool.submit(analyze, volume, lambda: all(u.done() for u in uploads))
                    for _ in range(32)]
        for upload in uploads:
            upload.result()
        finished = [delivery for analyst in analysts for delivery in analyst.result()]
        assert sorted(brick for _, brick in finished) == sorted(volume.bricks)

    with server("crowd", *layout) as process:
        client, replaced = Client(), (4, 3, 2)
        volume.reimage(replaced)
        client.upload(replaced, volume.cut(replaced), version=2)
        affected = [(delivery, brick) for delivery, brick in finished
                    if all(abs(a - b) <= 1 for a, b in zip(brick, replaced))]
        stale = [(delivery, parse(brick)) for _, delivery, brick in client.listing("STALE 0")]
        assert len(affected) == 27 and sorted(stale) == sorted(affected)
        redone = analyze(volume, lambda: True)
        assert sorted(brick for _, brick in redone) == sorted(brick for _, brick in affected)

        process.terminate()
        assert process.wait(20) == 0


def largest_bricks():
    volume = Volume((545, 545, 545), (256, 256, 256), (33, 33, 33))
    with server("large", volume.size, volume.brick, volume.border), ThreadPoolExecutor(4) as pool:
        list(pool.map(lambda brick: Client().upload(brick, volume.cut(brick)), volume.bricks))
        deliveries = pool.map(lambda _: Client().receive("FETCH 1,1,1", volume), range(4))
        assert list(deliveries) == [("1", (1, 1, 1))] * 4


def largest_bricks_race_with_auto():
    with server("race", (256, 256, 256), (256, 256, 256), (0, 0, 0)), ThreadPoolExecutor(4) as pool:
        client, brick = Client(), (0, 0, 0)
        for version in "1", "2":
            images = [Volume((256, 256, 256), (256, 256, 256), (0, 0, 0)) for _ in range(4)]
            replies = list(pool.map(lambda it: Client().try_upload(brick, it.data, "auto"), images))
            assert sorted(replies) == [["ERR", "conflict"]] * 3 + [["OK"]], replies
            assert client.receive("FETCH 0,0,0", images[replies.index(["OK"])]) == (version, brick)
            assert client.ask(f"WITHDRAW v{version} 0,0,0 0,0,0")[-1] == "remaining=1"
            assert client.ask("BRICK 0,0,0") == ["WITHDRAWN", version]


def largest_grid():
    with server("grid", (256, 128, 128), (1, 1, 1), (1, 1, 1)):
        client = Client()
        for brick in itertools.product((254, 255), (126, 127), (126, 127)):
            if brick != (254, 126, 126):
                client.upload(brick, b"ab")
        suggestions = client.listing("SUGGEST 10000")
        assert len(suggestions) == 10000 and suggestions[0] == ["254,126,126", "1"]


def upload_and_fetch_all(volume):
    def work(bricks, step):
        client = Client()
        for brick in bricks:
            step(client, brick)

    with ThreadPoolExecutor(32) as pool:
        for step in (lambda client, brick: client.upload(brick, volume.cut(brick)),
                     lambda client, brick: client.receive(f"FETCH {show(brick)}", volume)):
            list(pool.map(work, [volume.bricks[i::32] for i in range(32)], [step] * 32))


def stale_bricks(client):
    bricks = []
    while page := client.listing(f"STALE {len(bricks)}"):
        bricks += [parse(brick) for _, _, brick in page]
    return bricks


def status(client):
    return {name: int(count) for name, count in (w.split("=") for w in client.ask("STATUS")[1:])}


def largest_withdrawal_with_kills():
    volume = Volume((200, 101, 1), (1, 1, 1), (1, 1, 0))
    layout = volume.size, volume.brick, volume.border
    request = "WITHDRAW most 0,0,0 199,99,0"
    withdrawn = "OK 0,0,0 199,99,0 covered=20000 remaining=20000".split()
    with server("sheet", *layout):
        upload_and_fetch_all(volume)
        assert Client().ask("WITHDRAW all 0,0,0 199,100,0") == ["ERR", "size"]
        before = status(Client())
    after = {**before, "arrived": 200, "unfinished": 0, "stale": 20200, "withdrawn": 20000}

    # Each kill comes later than the last, until one is too late to stop the withdrawal.
    for delay in (0.01 * 1.5**n for n in range(20)):
        with server("sheet", *layout):
            client = Client()
            if client.ask("WITHDRAWAL most") == withdrawn:
                break
            assert client.ask("WITHDRAWAL most") == ["ERR", "unknown"] and status(client) == before
            client.socket.sendall(request.encode() + b"\n")
            time.sleep(delay)

    with server("sheet", *layout):
        client = Client()
        assert status(client) == after and client.ask(request) == withdrawn
        assert stale_bricks(client) == sorted(volume.bricks, key=lambda brick: brick[::-1])
        assert client.ask("RESTORE most")[-1] == "remaining=0"

    with server("sheet", *layout):
        client = Client()
        assert status(client) == {**before, "stale": 20200}
        assert client.receive("NEXT 0 600", volume) == ("20201", (0, 0, 0))


def too_many_connections():
    def limit_files():
        resource.setrlimit(resource.RLIMIT_NOFILE, (128, 128))

    volume = Volume((8, 1, 1), (4, 1, 1), (1, 0, 0))
    with server("busy", volume.size, volume.brick, volume.border, limit_files):
        admitted = [Client()]
        while (reply := admitted[-1].ask("BRICK 0,0,0")) == ["NONE"]:
            admitted.append(Client())
        assert reply == ["ERR", "busy"], reply

        for brick in volume.bricks:
            admitted[0].upload(brick, volume.cut(brick))
        assert admitted[1].receive("NEXT 0 600", volume) == ("1", (0, 0, 0))


def folder_from_before_withdrawals():
    """The build at 179f6a4 wrote this folder. Its reserve files, named room, are left out."""
    shutil.unpack_archive(f"{os.path.dirname(__file__)}/data/before-withdrawals.tar.gz", "old")
    volume = Volume((4, 1, 1), (4, 1, 1), (1, 0, 0))
    volume.data[:] = b"abcdefgh"
    with server("old", volume.size, volume.brick, volume.border):
        client = Client()
        assert client.receive("FETCH 0,0,0", volume) == ("1", (0, 0, 0))
        reply = client.ask("WITHDRAW only 0,0,0 0,0,0")
        assert reply == "OK 0,0,0 0,0,0 covered=1 remaining=1".split()
        assert status(client)["arrived"] == 0 and stale_bricks(client) == [(0, 0, 0)]

    other_layout = command("old", volume.size, volume.brick, (2, 0, 0))
    assert subprocess.run(other_layout, timeout=60).returncode == 2


def folder_from_before_auto():
    """The build at b3f3f8e wrote this folder, whose one brick is withdrawn at version 2."""
    shutil.unpack_archive(f"{os.path.dirname(__file__)}/data/before-auto.tar.gz", "numbered")
    with server("numbered", (4, 1, 1), (4, 1, 1), (1, 0, 0)):
        client, brick = Client(), (0, 0, 0)
        assert client.ask("BRICK 0,0,0") == ["WITHDRAWN", "2"]
        assert client.try_upload(brick, b"ABCDEFGH", "auto") == ["ERR", "withdrawn"]
        client.upload(brick, b"IJKLMNOP", "auto")
        assert client.ask("BRICK 0,0,0") == ["OK", "3", hashlib.sha256(b"IJKLMNOP").hexdigest()]

        assert client.ask("WITHDRAW blur 0,0,0 0,0,0")[-1] == "remaining=1"
        assert client.try_upload(brick, b"ABCDEFGH", "auto") == ["ERR", "conflict"]


def follow_readme(heading, **choices):
    """Runs the commands in a section of README.md, with these values for its variables."""
    with open(f"{os.path.dirname(__file__)}/../README.md", encoding="utf-8") as readme:
        section = readme.read().split(f"### {heading}\n")[1].split("\n#")[0]
    lines = [line.strip() for line in section.splitlines() if line.startswith("    ")]
    script = "\n".join(line for line in lines if line.split("=")[0] not in choices)
    subprocess.run(["sh", "-ec", script], env={**os.environ, **choices}, check=True)


def wait_for_table():
    """The store moves the first 16 MiB of samples into a file in the background."""
    deadline = time.monotonic() + 60
    while not any(os.path.getsize(table) > 16 << 20 for table in glob.glob("data/store/*.table")):
        assert time.monotonic() < deadline, "the store wrote no table"
        time.sleep(0.1)
    time.sleep(2)  # It still has to sync the file.


def copy_then_damage(volume):
    """Uploads six bricks, makes a copy and damages the first. Returns the copy and the file."""
    for folder in "data", "copies":
        shutil.rmtree(folder, ignore_errors=True)
    with server("data", volume.size, volume.brick, volume.border) as process:
        for brick in volume.bricks[:6]:
            Client().upload(brick, volume.cut(brick))
        wait_for_table()
        process.terminate()
        assert process.wait(60) == 0

    follow_readme("Making a copy")
    [copy], table = glob.glob("copies/*"), min(glob.glob("data/store/*.table"))
    with open(table, "r+b") as file:
        byte = file.read()[1_000_000]
        file.seek(1_000_000)
        file.write(bytes([byte ^ 1]))
    return copy, os.path.basename(table)


def damaged_file_is_put_back():
    layout = (3072, 256, 32), (256, 256, 32), (0, 0, 0)
    volume, damaged, later = Volume(*layout), (0, 0, 0), (6, 0, 0)
    copy, file = copy_then_damage(volume)
    volume.reimage(damaged)
    with server("data", *layout):
        client = Client()
        assert client.ask("FETCH 0,0,0") == ["ERR", "down"]
        assert client.try_upload(damaged, volume.cut(damaged), 2) == ["ERR", "down"]
        assert client.ask("WITHDRAW w 0,0,0 0,0,0")[-1] == "remaining=1"
        assert client.try_upload(damaged, volume.cut(damaged), "auto") == ["ERR", "down"]
        client.upload(later, volume.cut(later))

    follow_readme("Putting back a damaged file", copy=copy, file=file)
    with server("data", *layout):
        client = Client()
        assert client.receive("FETCH 6,0,0", volume) == ("2", later)
        assert client.ask("BRICK 0,0,0") == ["WITHDRAWN", "1"]
        client.upload(damaged, volume.cut(damaged), "auto")
        assert client.receive("FETCH 0,0,0", volume) == ("3", damaged)


def going_back_voids_what_came_after_the_copy():
    layout = (3072, 256, 32), (256, 256, 32), (0, 0, 0)
    volume = Volume(*layout)
    copy, _ = copy_then_damage(volume)
    with server("data", *layout):
        client = Client()
        as_copied = status(client)
        assert client.receive("FETCH 2,0,0", volume) == ("1", (2, 0, 0))
        assert client.ask("WITHDRAW w 2,0,0 2,0,0")[-1] == "remaining=1"
        client.upload((6, 0, 0), volume.cut((6, 0, 0)))

    follow_readme("Going back to a whole copy", copy=copy)
    with server("data", *layout):
        client = Client()
        assert status(client) == as_copied and client.ask("WITHDRAWAL w") == ["ERR", "unknown"]
        assert client.receive("NEXT 0 600", volume) == ("1", (0, 0, 0))


if __name__ == "__main__":
    for check in (crowd_then_kill_then_reimage, largest_bricks, largest_grid, too_many_connections,
                  largest_withdrawal_with_kills, largest_bricks_race_with_auto,
                  folder_from_before_withdrawals, folder_from_before_auto, damaged_file_is_put_back,
                  going_back_voids_what_came_after_the_copy):
        start = time.monotonic()
        check()
        print(f"{check.__name__}: {time.monotonic() - start:.1f} s")
