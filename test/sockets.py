#!/usr/bin/env python3
"""Checks what depends on the real system: half-closed sockets, the folder's lock and the port."""
import socket
import subprocess

from support.harness import PORT, command, connect, run, server

LAYOUT = (12, 1, 1), (4, 1, 1), (1, 0, 0)


def half_close_ends_a_wait():
    with server("half", *LAYOUT), connect() as client:
        client.socket.sendall(b"NEXT 600 600\nBRICK 1,0,0\n")
        client.socket.shutdown(socket.SHUT_WR)
        client.socket.settimeout(2)
        assert client.replies.read() == b"NONE\nNONE\n"


def second_server_leaves_the_first_alone():
    with server("first", *LAYOUT), connect() as client:
        client.upload((0, 0, 0), b"abcdefgh")
        before = client.status()
        assert subprocess.run(command("first", *LAYOUT, PORT + 1), timeout=60).returncode == 3
        assert subprocess.run(command("second", *LAYOUT), timeout=60).returncode == 1
        assert client.status() == before


if __name__ == "__main__":
    run(half_close_ends_a_wait, second_server_leaves_the_first_alone)
