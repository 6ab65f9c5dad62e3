"""A client for the brick intake. It needs only Python's standard library.

A brick is a tuple (x, y, z). README.md has an example, and describes the requests and refusals.
"""
import hashlib
import socket
from typing import NamedTuple


class Refused(Exception):
    """The server answered ERR. `reason` is the word that followed, such as "conflict"."""

    def __init__(self, reason):
        super().__init__(reason)
        self.reason = reason


class Delivery(NamedTuple):
    """A padded brick. `origin` and `size` give its region of the volume, in samples."""

    id: int
    brick: tuple
    origin: tuple
    size: tuple
    samples: bytes


def show(triple):
    return ",".join(map(str, triple))


def parse(text):
    return tuple(map(int, text.split(",")))


def checksum(samples):
    return hashlib.sha256(samples).hexdigest()


class Client:
    """One connection, for one thread at a time. Each request but `ask` raises Refused on ERR."""

    def __init__(self, host, port, timeout=None):
        self.socket = socket.create_connection((host, port), timeout)
        self.replies = self.socket.makefile("rb")

    def __enter__(self):
        return self

    def __exit__(self, *_):
        self.close()

    def close(self):
        self.replies.close()
        self.socket.close()

    def ask(self, line, body=b""):
        """Sends any request, and returns the words of its reply's first line."""
        self.socket.sendall(line.encode() + b"\n" + body)
        return self._read_words()

    def upload(self, brick, samples, version=1):
        """The version is a number, or "auto"."""
        line = f"UPLOAD {show(brick)} {version} {len(samples)} {checksum(samples)}"
        self._confirm(line, samples)

    def suggest(self, count):
        """Returns (brick, unlocks) for the best missing bricks."""
        return [(parse(brick), int(unlocks)) for brick, unlocks in self._list(f"SUGGEST {count}")]

    def fetch(self, brick):
        return self._read_delivery(self._request(f"FETCH {show(brick)}"))

    def next(self, wait, lease):
        """Returns a Delivery, or None if there's none within `wait`. Both times are in seconds."""
        reply = self._request(f"NEXT {wait} {lease}")
        return None if reply == ["NONE"] else self._read_delivery(reply)

    def done(self, delivery_id):
        self._confirm(f"DONE {delivery_id}")

    def stale(self, after=0):
        """Returns (position, id, brick) for every stale delivery after this position."""
        entries = []
        while page := self._list(f"STALE {after}"):
            entries += [(int(position), int(id), parse(brick)) for position, id, brick in page]
            after = entries[-1][0]
        return entries

    def status(self):
        """Returns the counts by name."""
        pairs = (word.split("=") for word in self._request("STATUS")[1:])
        return {name: int(count) for name, count in pairs}

    def _request(self, line, body=b""):
        reply = self.ask(line, body)
        if reply[0] == "ERR":
            raise Refused(reply[1])
        if reply[0] not in ("OK", "NONE"):
            raise ConnectionError(f"unexpected reply: {reply}")
        return reply

    def _confirm(self, line, body=b""):
        if (reply := self._request(line, body)) != ["OK"]:
            raise ConnectionError(f"unexpected reply: {reply}")

    def _list(self, line):
        _, count = self._request(line)
        return [self._read_words() for _ in range(int(count))]

    def _read_words(self):
        line = self.replies.readline()
        if not line.endswith(b"\n"):
            raise ConnectionError("the server closed the connection")
        return line.decode().split()

    def _read_delivery(self, reply):
        _, id, brick, origin, size, byte_count, expected = reply
        samples = self.replies.read(int(byte_count))
        if checksum(samples) != expected:
            raise ConnectionError(f"delivery {id} was cut short or damaged on its way")
        return Delivery(int(id), parse(brick), parse(origin), parse(size), samples)
