#!/usr/bin/env python3
"""Checks that dead links give up their places within 200 seconds, and that live ones keep theirs.
Only a real system's TCP shows that. It needs Linux and takes four minutes, so the gate doesn't run it.

    stet build && PROGRAM=tmp/main PORT=7000 slow/dead_links.py
"""
import ctypes
import os
import pathlib
import resource
import socket
import struct
import sys
import tempfile
import time
from concurrent.futures import ThreadPoolExecutor

sys.path.insert(0, str(pathlib.Path(__file__).parent.parent / "test"))
from run import Skipper, open_chat, start_relay

SO_ATTACH_FILTER = 26
DROP_EVERY_PACKET = ctypes.create_string_buffer(struct.pack("HBBI", 6, 0, 0, 0))  # ret #0


def kill(links):
    """The links go dead, with no FIN or reset. Returns a function that waits until some seconds
    after that."""
    time.sleep(1)  # so that all that was sent has been acknowledged
    for link in links:
        program = struct.pack("HP", 1, ctypes.addressof(DROP_EVERY_PACKET))
        link.socket.setsockopt(socket.SOL_SOCKET, SO_ATTACH_FILTER, program)
    died = time.monotonic()
    return lambda seconds: time.sleep(max(died + seconds - time.monotonic(), 0))


def asked_while_dead(number, delay):
    """Bo asks for Cy that long after Cy's 16 links die, while Ann only listens."""
    ann, bo = Skipper(number), Skipper(number + 1)
    bo.do("PLAN 80 120 50F0")
    links = [Skipper(number + 2) for _ in range(16)]
    wait_until = kill(links)
    wait_until(delay)
    bo.do(f"TRADE {links[0].name}")
    wait_until(200)
    assert_has_every_place(number + 2)
    ann.do("STATUS")


def sent_news_from_then_on(number, delay):
    """From then on Cy is sent news every five seconds, and so is Ann, who only listens."""
    ann, bo = Skipper(number), Skipper(number + 1)
    links = [Skipper(number + 2) for _ in range(16)]
    open_chat(bo, links[0])
    wait_until = kill(links)
    for at in range(delay, 200, 5):
        wait_until(at)
        bo.do(f"SAY {links[0].name} hello")
        bo.do(f"TRADE {ann.name}")
        bo.do("CANCEL")
    wait_until(200)
    assert_has_every_place(number + 2)
    ann.do("STATUS")


def flooded_while_dead(number, delay):
    """Cy is sent more than the system will take for a link, so the relay's writes have to wait."""
    bo = Skipper(number + 1)
    links = [Skipper(number + 2) for _ in range(16)]
    open_chat(bo, links[0])
    wait_until = kill(links)
    wait_until(delay)
    say_a_lot(bo, links[0], 1000)
    wait_until(200)
    assert_has_every_place(number + 2)


def behind_when_dead(number, delay):
    """Cy has left news unread for that long when the links die, and has no room for the rest."""
    bo = Skipper(number + 1)
    links = [Skipper(number + 2) for _ in range(16)]
    open_chat(bo, links[0])
    for link in links:
        link.socket.setsockopt(socket.SOL_SOCKET, socket.SO_RCVBUF, 4096)
    say_a_lot(bo, links[0], 300)
    time.sleep(delay)
    kill(links)(200)
    assert_has_every_place(number + 2)


def say_a_lot(sender, receiver, count):
    for _ in range(count):
        sender.do(f"SAY {receiver.name} ".ljust(512, "x"))


def assert_has_every_place(number):
    for link in [Skipper(number) for _ in range(16)]:
        link.do("STATUS")


CASES = [
    *((asked_while_dead, delay) for delay in [*range(0, 200, 5), 199]),
    *((sent_news_from_then_on, delay) for delay in range(0, 201, 25)),
    *((flooded_while_dead, delay) for delay in (0, 70, 150)),
    *((behind_when_dead, delay) for delay in (0, 20)),
]

resource.setrlimit(resource.RLIMIT_NOFILE, (4096, resource.getrlimit(resource.RLIMIT_NOFILE)[1]))
with tempfile.TemporaryDirectory() as data:
    os.environ["DATA"] = data
    relay = start_relay()
    try:
        with ThreadPoolExecutor(len(CASES)) as pool:
            runs = [pool.submit(case, 3 * n, delay) for n, (case, delay) in enumerate(CASES)]
    finally:
        relay.kill()
        relay.wait()

for (case, delay), run in zip(CASES, runs):
    print(f"{case.__name__}, {delay} s: {repr(run.exception()) if run.exception() else 'passed'}")
sys.exit(any(run.exception() for run in runs))
