#!/usr/bin/env python3
"""Settles the largest link, which ends as many offers as one step can.

Each of its nine workshops is in all the offers that it may have, and each of those is in another link
of eight. With --largest, as in slow/cascade.sh, all of them have the largest terms too.
"""
import sys
import time
from concurrent.futures import ThreadPoolExecutor

from harness import Client, list_largest_side, open_largest_link, reasons_in_order, running

PARTNERS = [f"partner-{i}" for i in range(8)]
MAKERS = [f"maker-{i}" for i in range(72)]
OUTSIDERS = [f"outsider-{i}" for i in range(63)]
NAMES = ["ann"] + PARTNERS + MAKERS + OUTSIDERS

# The workshops of each other link: one of the nine, and seven that the settlement has no part in.
GROUPS = [[name] + OUTSIDERS[7 * i : 7 * i + 7] for i, name in enumerate(["ann"] + PARTNERS)]
LINKS = GROUPS * 992 + GROUPS[1:] * 7


def make_links(i, sides):
    maker, own = Client(MAKERS[i]), sides[MAKERS[i]]
    for group in LINKS[125 * i : 125 * i + 125]:
        parts = [f"{to} {lot} FOR {sides[to].split(',')[0]}" for to, lot in zip(group, own.split(","))]
        maker.ok(f"LINK {' AND '.join(parts)} 3600")


def counter_with_largest_terms(name, sides):
    client, after = Client(name), 8
    while page := client.listing(f"OFFERS {after}"):
        for _, after, _, maker, *_ in map(str.split, page):
            client.ok(f"COUNTER {after} 1 {sides[name]} FOR {sides[maker]} 3600")


def expect_warned_of_all_the_rest(name, id):
    client, after, count = Client(name), 8, 0
    began = time.monotonic()
    while page := client.listing(f"CONFLICTS {id} {after}"):
        assert page == client.listing(f"OFFERS {after}")
        after, count = page[-1].split()[1], count + len(page)
    assert client.listing(f"OFFERS {after}") == []
    print(f"warning {name} of {count} offers took {time.monotonic() - began:.2f} s")


def expect_endings(name, reasons):
    client = Client(name)
    assert client.listing("OFFERS") == []
    endings = [event for event in client.events_after(0) if event[0] == "ENDED"]
    assert reasons_in_order(endings) == reasons


with running(names=NAMES), ThreadPoolExecutor(16) as pool:
    sides = dict(zip(NAMES, pool.map(list_largest_side, NAMES)))
    own = [sides["ann"]] + [list_largest_side("ann", f"ann{i}") for i in range(7)]
    ann = Client("ann")
    ids = open_largest_link(ann, PARTNERS, own, [sides[name] for name in PARTNERS])
    list(pool.map(lambda i: make_links(i, sides), range(len(MAKERS))))
    if "--largest" in sys.argv:
        list(pool.map(lambda name: counter_with_largest_terms(name, sides), ["ann"] + PARTNERS + OUTSIDERS))

    expect_warned_of_all_the_rest("ann", ids[0])
    expect_warned_of_all_the_rest(PARTNERS[-1], ids[-1])
    for id in ids[:-1]:
        assert ann.ok(f"ACCEPT {id} 2") == ["waiting"]
    began = time.monotonic()
    assert ann.ok(f"ACCEPT {ids[-1]} 2") == []
    print(f"settling a link and ending {8 * len(LINKS):,} offers took {time.monotonic() - began:.1f} s")

with running(names=NAMES):
    expect_endings("ann", ["settled"] * 8 + ["slab_traded"] * 992)
    expect_endings(PARTNERS[-1], ["settled"] + ["slab_traded"] * 999)
    expect_endings(MAKERS[0], (["slab_traded"] + ["link_broken"] * 7) * 125)
    expect_endings(OUTSIDERS[-1], ["link_broken"] * 999)
    for name, side in zip(PARTNERS, own):
        held = Client(name).listing(f"STOCK {name}")
        assert len(held) == 1000 and {line.split()[-1] for line in held} == set(side.split(","))
