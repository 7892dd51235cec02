#!/usr/bin/env python3
"""Runs the built relay on real sockets: many skippers at once, the largest trades, a second relay
on the same data, a kill, a skipper who wants every connection, a restart without half of a large
fleet, and a SEEK that tries 200 others."""
import datetime
import os
import resource
import secrets
import socket
import subprocess
import time
from concurrent.futures import ThreadPoolExecutor

PORT = int(os.environ["PORT"])
# That's about as many as one environment variable can hold.
TOKENS = {f"boat{n}": secrets.token_hex(16) for n in range(3000)}


def start_relay(before_start=None, fleet=TOKENS):
    tokens = ",".join(f"{name}:{TOKENS[name]}" for name in fleet)
    relay = subprocess.Popen(
        [os.environ["PROGRAM"], "--listen", f"127.0.0.1:{PORT}"],
        env={**os.environ, "TOKENS": tokens},
        stdout=subprocess.PIPE,
        preexec_fn=before_start,
    )
    assert relay.stdout.readline().startswith(b"listening on")
    return relay


def utc_now():
    return datetime.datetime.now(datetime.timezone.utc)


class Skipper:
    def __init__(self, number):
        self.name = f"boat{number}"
        self.socket = socket.create_connection(("127.0.0.1", PORT), timeout=60)
        self.lines = self.socket.makefile(encoding="utf-8")
        reply = self.send(f"LOGIN {TOKENS[self.name]}")
        assert reply == f"OK {self.name}", reply

    def send(self, line):
        """Returns the first line of the reply, and skips any news."""
        self.socket.sendall(f"{line}\n".encode())
        while (reply := self.lines.readline()).startswith("* "):
            pass
        return reply.rstrip("\n")

    def do(self, line):
        reply = self.send(line)
        assert reply.startswith("OK"), (line, reply)
        return reply

    def listing(self, line):
        count = int(self.do(line).split()[1])
        return [self.lines.readline().rstrip("\n") for _ in range(count)]

    def lodge(self, areas, count, depth=100):
        for n in range(count):
            self.do(f"NOTE {areas[n % len(areas)]} {depth + n // len(areas)} {utc_now().date()} {n}")


def trade(first, second):
    """Returns the trade's number, and the seconds that the relay took to make the offer."""
    first.do(f"TRADE {second.name}")
    began = time.monotonic()
    second.do(f"TRADE {first.name}")
    seconds = time.monotonic() - began
    kind, number = first.listing("STATUS")[0].split()[:2]
    assert kind == "OFFER", kind
    for skipper in first, second:
        skipper.do(f"ACCEPT {number}")
    return number, seconds


def decline(first, second):
    """Two who have traded get an offer twice, and the first declines each on the longest line: with
    too long a reason, and then with the longest."""
    for rest, reply, told in ("x" * 505, "OK untold", ""), (" " * 425 + "ø" * 40, "OK", " " + "ø" * 40):
        first.do(f"TRADE {second.name}")
        second.do(f"TRADE {first.name}")
        began = time.monotonic()
        assert first.send(f"CANCEL {rest}") == reply
        print(f"declining took {time.monotonic() - began:.3f} s")
        assert second.listing("STATUS") == [f"ENDED {first.name} declined{told}"]


def open_chat(first, second):
    """They trade one note each, far from the other tests' areas, and then drop their own."""
    for skipper, wants, has in (first, "95A0", "95M0"), (second, "95M0", "95A0"):
        skipper.do(f"PLAN 80 120 {wants}")
        skipper.lodge([has], 1)
    trade(first, second)
    for skipper in first, second:
        skipper.do("DROP 1")


def around(row, letter):
    """The 49 areas within reach of a plan for the middle one."""
    return [f"{r:02}{letter}{c}" for r in range(row - 3, row + 4) for c in range(1, 8)]


def trade_in_pair(pair):
    first, second = Skipper(20 + 2 * pair), Skipper(21 + 2 * pair)
    for skipper, wants, has in (first, "41F2", "50F0"), (second, "50F0", "41F2"):
        skipper.do(f"PLAN 80 120 {wants}")
        skipper.do(f"NOTE {has} 100 {utc_now().date()} {pair}")
    number, _ = trade(first, second)
    assert first.listing(f"READ {number}") == [f"{second.name} 41F2 100 {utc_now().date()} {pair}"]
    assert second.listing(f"READ {number}") == [f"{first.name} 50F0 100 {utc_now().date()} {pair}"]


def widest_trade():
    """Two plans of 16 areas, and 1,000 notes each over all 784 areas in reach. Then a full chat."""
    first, second = Skipper(0), Skipper(1)
    open_chat(first, second)
    for planner, writer, letters in (first, second, "BC"), (second, first, "DE"):
        centres = [(row, letter) for row in range(10, 90, 10) for letter in letters]
        planner.do("PLAN 80 130 " + " ".join(f"{row}{letter}4" for row, letter in centres))
        writer.lodge([area for centre in centres for area in around(*centre)], 1000)
    decline(first, second)
    number, seconds = trade(first, second)
    print(f"the widest offer took {seconds:.3f} s")
    assert len(first.listing(f"READ {number}")) == len(second.listing(f"READ {number}")) == 1000

    for sender, receiver in [(first, second), (second, first)] * 1000:
        sender.do(f"SAY {receiver.name} ".ljust(512, "x"))
    assert len(second.listing(f"CHAT {first.name}")) == 2000
    return number


def fullest_logbook():
    """One skipper receives 1,000 notes on the same areas from each of five others."""
    hub = Skipper(2)
    hub.do("PLAN 80 300 " + " ".join(f"{row}F4" for row in range(10, 26)))
    hub.lodge(around(50, "G"), 1000)
    for n in range(3, 8):
        partner = Skipper(n)
        partner.do("PLAN 80 130 " + " ".join(f"{row}G{c}" for row in range(48, 52) for c in range(2, 6)))
        partner.lodge(around(15, "F")[:42], 1000, depth=30 * n)  # At one depth, they'd be held already.
        number, seconds = trade(hub, partner)
        assert len(hub.listing(f"READ {number}")) == 1000
    print(f"the offer to the fullest logbook took {seconds:.3f} s")
    assert hub.send("TRADE boat0").startswith("ERR trades_full ")


def padded_trade(skipper, partner, row):
    """The partner gives 24 pieces on each of 40 areas, for one note on each of 40 others."""
    for note in partner.listing("NOTES"):
        partner.do(f"DROP {note.split()[0]}")
    for boat, wants, has, count in (skipper, "F", "G", 40), (partner, "G", "F", 960):
        boat.do(f"PLAN 80 130 {row}{wants}4")
        boat.lodge(around(row, has)[:40], count)
    number, _ = trade(skipper, partner)
    assert len(skipper.listing(f"READ {number}")) == 960
    assert len(partner.listing(f"READ {number}")) == 40


def padding_partner():
    """Ann would take six padded offers from Bo, but is stopped after two, and can still ask for Cy."""
    ann, bo, cy = Skipper(8), Skipper(9), Skipper(10)
    ann.do("PLAN 80 120 41F2")
    for row in range(10, 70, 10):
        if ann.send(f"TRADE {bo.name}") == "OK":
            padded_trade(ann, bo, row)
    assert len(ann.listing("TRADES")) == 2
    ann.do(f"TRADE {cy.name}")

    # A refusal leaves her request alone, and Bo can't tell that she's full.
    assert ann.send(f"TRADE {bo.name}").startswith("ERR partner_full ")
    bo.do(f"TRADE {ann.name}")
    assert bo.listing("STATUS") == [f"ASKING {ann.name}"]
    assert ann.listing("STATUS") == [f"ASKING {cy.name}", f"ASKED {bo.name}"]


def greedy_skipper():
    """One skipper signs in again and again, at a relay that has room for under 256 connections."""
    held = []
    for _ in range(256):
        held.append(socket.create_connection(("127.0.0.1", PORT), timeout=60))
        held[-1].sendall(f"LOGIN {TOKENS['boat0']}\n".encode())
        if not held[-1].recv(512).startswith(b"OK"):
            held.pop().close()
    Skipper(1).do("STATUS")


def half_accept(number):
    """That skipper and the next get an offer, and only the next accepts it."""
    first, second = Skipper(number), Skipper(number + 1)
    for skipper, partner, wants, has in (first, second, "41F2", "50F0"), (second, first, "50F0", "41F2"):
        skipper.do(f"PLAN 80 120 {wants}")
        skipper.lodge([has], 1)
        skipper.do(f"TRADE {partner.name}")
    offer = second.listing("STATUS")[0].split()[1]
    second.do(f"ACCEPT {offer}")
    return offer


def check_partner_left(number, offer):
    skipper = Skipper(number)
    assert skipper.listing("STATUS") == [f"ENDED boat{number + 1} left"]
    assert skipper.send(f"ACCEPT {offer}").startswith("ERR no_offer ")


def second_relay():
    """Another relay on the same data, with only one skipper's token, can't end that skipper's offer."""
    offer = half_accept(12)
    intruder = subprocess.run(
        [os.environ["PROGRAM"], "--listen", f"127.0.0.1:{PORT + 1}"],
        env={**os.environ, "TOKENS": f"boat13:{TOKENS['boat13']}"},
        timeout=60,
    )
    assert intruder.returncode == 3
    skipper = Skipper(12)
    assert skipper.send(f"ACCEPT {offer}") == "OK"
    assert skipper.listing("STATUS") == [f"TRADED {offer} WITH boat13"]


def wide_logbook(number, wants, has, count):
    """A skipper with a plan of 16 areas, and that many notes on the 784 in reach of another's."""
    skipper = Skipper(number)
    for note in skipper.listing("NOTES"):
        skipper.do(f"DROP {note.split()[0]}")
    rows = range(10, 90, 10)
    skipper.do("PLAN 80 130 " + " ".join(f"{row}{letter}4" for row in rows for letter in wants))
    skipper.lodge([area for row in rows for letter in has for area in around(row, letter)], count)
    return skipper


def seek_in_crowd(numbers, count):
    """The first skipper has the same even trade with each of the others, who are all seeking.
    Returns the seconds that their SEEK took."""
    sender = wide_logbook(numbers[0], "DE", "BC", count)
    with ThreadPoolExecutor(20) as pool:
        crowd = list(pool.map(lambda number: wide_logbook(number, "BC", "DE", count), numbers[1:]))
    crowd.sort(key=lambda skipper: skipper.name)
    for skipper in crowd:
        skipper.do("SEEK")

    began = time.monotonic()
    sender.do("SEEK")
    seconds = time.monotonic() - began
    print(f"a SEEK among {len(crowd)} logbooks of {count} notes took {seconds:.3f} s")
    assert sender.listing("STATUS")[0].split()[2:4] == ["WITH", crowd[0].name]
    assert all(skipper.listing("STATUS") == ["SEEKING"] for skipper in crowd[1:])
    return seconds


def main():
    # Offers lapse at midnight in UTC, so don't run across it.
    while utc_now().strftime("%H:%M") >= "23:59":
        time.sleep(1)

    relay = start_relay()
    try:
        with ThreadPoolExecutor(50) as pool:
            list(pool.map(trade_in_pair, range(50)))
        number = widest_trade()
        fullest_logbook()
        padding_partner()
        second_relay()
        stayers = range(120, len(TOKENS), 2)
        with ThreadPoolExecutor(20) as pool:
            offers = list(pool.map(half_accept, stayers))

        relay.kill()
        relay.wait()
        relay = start_relay(lambda: resource.setrlimit(resource.RLIMIT_NOFILE, (256, 256)))
        assert len(Skipper(0).listing(f"READ {number}")) == 1000
        assert Skipper(8).send("TRADE boat9").startswith("ERR partner_full ")
        greedy_skipper()
        relay.terminate()
        assert relay.wait(10) == 0

        began = time.monotonic()
        relay = start_relay(fleet=[f"boat{n}" for n in stayers])
        print(f"the start that ended {len(offers)} offers took {time.monotonic() - began:.3f} s")
        with ThreadPoolExecutor(20) as pool:
            list(pool.map(check_partner_left, stayers, offers))

        assert seek_in_crowd(stayers[:201], 25) < 1
    finally:
        relay.kill()


if __name__ == "__main__":
    main()
