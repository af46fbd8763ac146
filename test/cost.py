#!/usr/bin/env python3
"""Tests that one workshop's requests can't keep the others waiting.

Requests take turns on one core, and most aren't rationed, so none may cost much more than listing a
whole block does. This compares the server's processor time, which a busy machine or a slow disk
hardly changes.
"""
from harness import TRADERS, Client, list_largest_side, running

ROUNDS = 50
MAX_RATIO = 3


def ticks_used(server):
    with open(f"/proc/{server.pid}/stat") as stat:
        user, system = stat.read().rpartition(")")[2].split()[11:13]
    return int(user) + int(system)


def measure(server, client, exchange):
    """Returns the time that it takes to answer these requests, each with a reply that begins so."""
    before = ticks_used(server)
    for _ in range(ROUNDS):
        for request, expected in exchange:
            reply = client.send(request)
            assert reply.startswith(expected), (request[:80], reply)
    return ticks_used(server) - before


def open_most_offers(ann):
    """Ann needs nobody's help to be in 1,000 of the largest negotiations."""
    sides = {name: list_largest_side(name) for name in ["ann"] + TRADERS[:20]}
    for name in TRADERS[:20]:
        for _ in range(50):
            ann.ok(f"OFFER {name} {sides['ann']} FOR {sides[name]} 600")


with running() as server:
    ann = Client("ann")
    yardstick = measure(server, ann, [("LIST whole:1-999", "OK"), ("DELIST whole:1-999", "OK")])
    open_most_offers(ann)
    cost = measure(server, ann, [("LIST one:1", "OK"), ("DELIST one:1", "OK")])
    assert cost <= MAX_RATIO * yardstick, f"it cost {cost / yardstick:.1f} times as much"
