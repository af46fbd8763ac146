#!/usr/bin/env python3
"""Tests that a workshop can be removed from a server whose memory is full."""
from harness import NAMES, TRADERS, Client, list_largest_side, running

MEMORY = "64M"


def open_most_offers():
    sides = {name: list_largest_side(name) for name in ["ann"] + TRADERS[:20]}
    for name in TRADERS[:20]:
        trader = Client(name)
        for _ in range(50):
            trader.ok(f"OFFER ann {sides[name]} FOR {sides['ann']} 3600")


def fill_memory():
    for name in TRADERS:
        trader = Client(name)
        for i in range(99):
            reply = trader.send(f"LIST {name}-bulk-{i}:1-999")
            if reply != "OK":
                assert reply.startswith("ERR unavailable "), reply
                return
    raise AssertionError("memory never filled")


with running(STET_MEMORY=MEMORY):
    open_most_offers()
    fill_memory()

with running(names=[name for name in NAMES if name != "ann"], REMOVED="ann", STET_MEMORY=MEMORY):
    for name in TRADERS[:20]:
        assert Client(name).listing("OFFERS") == []
