#!/usr/bin/env python3
"""Runs the built server with many clients, kills, and the largest sizes."""
import itertools
import random
import resource
import time
from concurrent.futures import ThreadPoolExecutor

from support.harness import (
    Volume, connect, run, server, stale_bricks, try_upload, upload_and_fetch_all)


def analyze(volume, is_uploaded):
    client, finished = connect(), []
    while True:
        is_last_try = is_uploaded()
        if delivery := client.next(1, 600):
            finished.append(volume.check(delivery))
            client.done(delivery.id)
        elif is_last_try:
            return finished


def crowd_then_kill_then_reimage():
    volume = Volume((300, 200, 100), (32, 32, 16), (8, 8, 3))
    layout = volume.size, volume.brick, volume.border
    random.shuffle(volume.bricks)
    with server("crowd", *layout), ThreadPoolExecutor(40) as pool:
        def send(bricks):
            client = connect()
            for brick in bricks:
                client.upload(brick, volume.cut(brick))

        uploads = [pool.submit(send, volume.bricks[i::8]) for i in range(8)]
        analysts = [pool.submit(analyze, volume, lambda: all(u.done() for u in uploads))
                    for _ in range(32)]
        for upload in uploads:
            upload.result()
        finished = [delivery for analyst in analysts for delivery in analyst.result()]
        assert sorted(brick for _, brick in finished) == sorted(volume.bricks)

    with server("crowd", *layout) as process:
        client, replaced = connect(), (4, 3, 2)
        volume.reimage(replaced)
        client.upload(replaced, volume.cut(replaced), version=2)
        affected = [(delivery, brick) for delivery, brick in finished
                    if all(abs(a - b) <= 1 for a, b in zip(brick, replaced))]
        stale = [(delivery, brick) for _, delivery, brick in client.stale()]
        assert len(affected) == 27 and sorted(stale) == sorted(affected)
        redone = analyze(volume, lambda: True)
        assert sorted(brick for _, brick in redone) == sorted(brick for _, brick in affected)

        process.terminate()
        assert process.wait(20) == 0


def largest_bricks():
    volume = Volume((545, 545, 545), (256, 256, 256), (33, 33, 33))
    with server("large", volume.size, volume.brick, volume.border), ThreadPoolExecutor(4) as pool:
        list(pool.map(lambda brick: connect().upload(brick, volume.cut(brick)), volume.bricks))
        deliveries = pool.map(lambda _: volume.check(connect().fetch((1, 1, 1))), range(4))
        assert list(deliveries) == [(1, (1, 1, 1))] * 4


def largest_bricks_race_with_auto():
    with server("race", (256, 256, 256), (256, 256, 256), (0, 0, 0)), ThreadPoolExecutor(4) as pool:
        client, brick = connect(), (0, 0, 0)
        for version in 1, 2:
            images = [Volume((256, 256, 256), (256, 256, 256), (0, 0, 0)) for _ in range(4)]
            replies = list(pool.map(lambda it: try_upload(connect(), brick, it.data, "auto"),
                                    images))
            assert sorted(replies) == ["OK"] + ["conflict"] * 3, replies
            assert images[replies.index("OK")].check(client.fetch(brick)) == (version, brick)
            assert client.ask(f"WITHDRAW v{version} 0,0,0 0,0,0")[-1] == "remaining=1"
            assert client.ask("BRICK 0,0,0") == ["WITHDRAWN", str(version)]


def largest_grid():
    with server("grid", (256, 128, 128), (1, 1, 1), (1, 1, 1)):
        client = connect()
        for brick in itertools.product((254, 255), (126, 127), (126, 127)):
            if brick != (254, 126, 126):
                client.upload(brick, b"ab")
        suggestions = client.suggest(10000)
        assert len(suggestions) == 10000 and suggestions[0] == ((254, 126, 126), 1)


def largest_withdrawal_with_kills():
    volume = Volume((200, 101, 1), (1, 1, 1), (1, 1, 0))
    layout = volume.size, volume.brick, volume.border
    request = "WITHDRAW most 0,0,0 199,99,0"
    withdrawn = "OK 0,0,0 199,99,0 covered=20000 remaining=20000".split()
    with server("sheet", *layout):
        upload_and_fetch_all(volume)
        assert connect().ask("WITHDRAW all 0,0,0 199,100,0") == ["ERR", "size"]
        before = connect().status()
    after = {**before, "arrived": 200, "unfinished": 0, "stale": 20200, "withdrawn": 20000}

    # Each kill comes later than the last, until one is too late to stop the withdrawal.
    for delay in (0.01 * 1.5**n for n in range(20)):
        with server("sheet", *layout):
            client = connect()
            if client.ask("WITHDRAWAL most") == withdrawn:
                break
            assert client.ask("WITHDRAWAL most") == ["ERR", "unknown"]
            assert client.status() == before
            client.socket.sendall(request.encode() + b"\n")
            time.sleep(delay)

    with server("sheet", *layout):
        client = connect()
        assert client.status() == after and client.ask(request) == withdrawn
        assert stale_bricks(client) == sorted(volume.bricks, key=lambda brick: brick[::-1])
        assert client.ask("RESTORE most")[-1] == "remaining=0"

    with server("sheet", *layout):
        client = connect()
        assert client.status() == {**before, "stale": 20200}
        assert volume.check(client.next(0, 600)) == (20201, (0, 0, 0))


def too_many_connections():
    def limit_files():
        resource.setrlimit(resource.RLIMIT_NOFILE, (128, 128))

    volume = Volume((8, 1, 1), (4, 1, 1), (1, 0, 0))
    with server("busy", volume.size, volume.brick, volume.border, limit_files):
        admitted = [connect()]
        while (reply := admitted[-1].ask("BRICK 0,0,0")) == ["NONE"]:
            admitted.append(connect())
        assert reply == ["ERR", "busy"], reply

        for brick in volume.bricks:
            admitted[0].upload(brick, volume.cut(brick))
        assert volume.check(admitted[1].next(0, 600)) == (1, (0, 0, 0))


if __name__ == "__main__":
    run(crowd_then_kill_then_reimage, largest_bricks, largest_grid, too_many_connections,
        largest_withdrawal_with_kills, largest_bricks_race_with_auto)
