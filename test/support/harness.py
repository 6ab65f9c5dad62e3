"""Starts the built server for the scripts in test/ and slow/, and makes volumes to send it.

The test runner sets PROGRAM and PORT, and starts each script in an empty folder.
"""
import contextlib
import itertools
import os
import subprocess
import sys
import time
from concurrent.futures import ThreadPoolExecutor
from pathlib import Path

PROJECT = Path(__file__).resolve().parents[2]
PROGRAM, PORT = os.environ["PROGRAM"], int(os.environ["PORT"])

sys.path.insert(0, str(PROJECT / "client"))
from intake import Client, Refused, show


class Volume:
    """A whole volume of random two-byte samples."""

    def __init__(self, size, brick, border):
        self.size, self.brick, self.border = size, brick, border
        self.data = bytearray(os.urandom(2 * size[0] * size[1] * size[2]))
        self.bricks = list(itertools.product(*(range(-(-s // b)) for s, b in zip(size, brick))))

    def rows(self, brick, border):
        xs, ys, zs = (range(max(i * side - pad, 0), min((i + 1) * side + pad, size))
                      for i, side, pad, size in zip(brick, self.brick, border, self.size))
        for z, y in itertools.product(zs, ys):
            start = 2 * ((z * self.size[1] + y) * self.size[0] + xs.start)
            yield slice(start, start + 2 * len(xs))

    def cut(self, brick, border=(0, 0, 0)):
        return b"".join(self.data[row] for row in self.rows(brick, border))

    def reimage(self, brick):
        for row in self.rows(brick, (0, 0, 0)):
            self.data[row] = os.urandom(row.stop - row.start)

    def check(self, delivery):
        """Checks a delivery's samples against the whole volume, and returns its id and brick."""
        expected = self.cut(delivery.brick, self.border)
        assert delivery.samples == expected, f"wrong samples in {delivery.brick}"
        return delivery.id, delivery.brick


def command(data, size, brick, border, port=PORT):
    return [PROGRAM, "--listen", f"127.0.0.1:{port}", "--data", data, "--volume", show(size),
            "--brick", show(brick), "--border", show(border), "--sample-bytes", "2"]


@contextlib.contextmanager
def running(arguments, before_start=None):
    """Runs a command that starts the server, and kills it at the end."""
    process = subprocess.Popen(arguments, stdout=subprocess.PIPE, preexec_fn=before_start)
    try:
        assert process.stdout.readline().startswith(b"listening"), "the server didn't start"
        yield process
    finally:
        process.kill()
        process.wait()


def server(data, size, brick, border, before_start=None):
    return running(command(data, size, brick, border), before_start)


def connect():
    return Client("127.0.0.1", PORT, timeout=120)


def try_upload(client, brick, samples, version):
    """Returns "OK", or the reason for the refusal."""
    try:
        client.upload(brick, samples, version)
    except Refused as refusal:
        return refusal.reason
    return "OK"


def stale_bricks(client):
    return [brick for _, _, brick in client.stale()]


def upload_and_fetch_all(volume):
    def work(bricks, step):
        client = connect()
        for brick in bricks:
            step(client, brick)

    with ThreadPoolExecutor(32) as pool:
        for step in (lambda client, brick: client.upload(brick, volume.cut(brick)),
                     lambda client, brick: volume.check(client.fetch(brick))):
            list(pool.map(work, [volume.bricks[i::32] for i in range(32)], [step] * 32))


def run(*checks):
    for check in checks:
        start = time.monotonic()
        check()
        print(f"{check.__name__}: {time.monotonic() - start:.1f} s")
