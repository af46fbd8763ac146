#!/usr/bin/env python3
"""Tests that a workshop can be removed from a server whose memory is full."""
from harness import NAMES, TRADERS, Client, open_most_offers, running

MEMORY = "64M"


def fill_memory():
    for name in TRADERS:
        trader = Client(name)
        for i in range(99):
            reply = trader.send(f"LIST {name}-bulk-{i}:1-999")
            if reply != "OK":
                assert reply.startswith("ERR unavailable "), reply
                return
    raise AssertionError("memory never filled")


with running(STET_MEMORY=MEMORY):
    open_most_offers()
    fill_memory()

with running(names=[name for name in NAMES if name != "ann"], REMOVED="ann", STET_MEMORY=MEMORY):
    for name in TRADERS[:20]:
        assert Client(name).listing("OFFERS") == []
