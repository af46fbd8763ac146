#!/usr/bin/env python3
"""Removes 40 workshops at once, each with all the offers that it may have.

With --largest, as in slow/removal.sh, their endings come to about 90 MB.
"""
import subprocess
import sys
import time
from concurrent.futures import ThreadPoolExecutor

from harness import COMMAND, TRADERS, Client, environment, list_largest_side, reasons_in_order, running

RING = ["bo"] + TRADERS


def list_side(name):
    if "--largest" in sys.argv:
        return list_largest_side(name)
    Client(name).ok(f"LIST {name}:1")
    return f"{name}:1"


def make_offers(i, sides):
    """Each workshop opens 25 negotiations with each of the next 20, and so is in 1,000."""
    client = Client(RING[i])
    for step in range(1, 21):
        to = RING[(i + step) % len(RING)]
        for _ in range(25):
            client.ok(f"OFFER {to} {sides[RING[i]]} FOR {sides[to]} 3600")


def expect_all_ended(name):
    client = Client(name)
    assert client.listing("OFFERS") == []
    assert reasons_in_order(client.events_after(1000)) == ["workshop_removed"] * 1000


with running(), ThreadPoolExecutor(len(RING)) as pool:
    sides = dict(zip(RING, pool.map(list_side, RING)))
    list(pool.map(lambda i: make_offers(i, sides), range(len(RING))))

refused = subprocess.run(COMMAND, env=environment(["bo"]), capture_output=True, text=True, timeout=60)
assert refused.returncode == 2 and set(TRADERS) <= set(refused.stderr.split()), refused

began = time.monotonic()
with running(names=["bo"], REMOVED=",".join(TRADERS)):
    print(f"ending 20,500 offers at startup took {time.monotonic() - began:.1f} s")
    expect_all_ended("bo")

with running():
    for name in RING:
        expect_all_ended(name)
