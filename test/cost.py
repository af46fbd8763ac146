#!/usr/bin/env python3
"""Tests that one workshop's requests can't keep the others waiting.

Requests take turns on one core, and most aren't rationed, so none may cost much more than listing a
whole block does. This compares the server's processor time, which a busy machine or a slow disk
hardly changes.
"""
import itertools

from harness import (
    NAMES, TRADERS, Client, fill_stock, list_largest_side, open_largest_link, open_most_offers, running,
)

ROUNDS = 50
MAX_RATIO = 4
WHOLE_BLOCK = [("LIST whole:1-999", "OK"), ("DELIST whole:1-999", "OK")]
LISTINGS = ["WORKSHOPS", "STOCK", "BLOCK", "OFFERS", "SHOW", "SHOWLINK", "CONFLICTS"]

# These ask for warnings. Each has its own number of blocks to spread the lots over, and size of lot.
ASKERS = {"many-blocks": (800, 20), "full-blocks": (40, 20), "two-blocks": (2, 1)}
ASKED = [f"asked-{i}" for i in range(28)]


def ticks_used(server):
    with open(f"/proc/{server.pid}/stat") as stat:
        user, system = stat.read().rpartition(")")[2].split()[11:13]
    return int(user) + int(system)


def measure(server, client, exchange):
    """Returns the time that it takes to answer one of these, which pair a request with its reply."""
    before = ticks_used(server)
    for _ in range(ROUNDS):
        for request, expected in exchange:
            reply = client.send(request)
            assert reply.startswith(expected), (request[:80], reply)
            if request.split()[0] in LISTINGS:
                for _ in range(int(reply.split()[1])):
                    client.line()
    # Each part of a LINK is rationed as an offer is, and so counts as a request.
    return (ticks_used(server) - before) / sum(request.count(" AND ") + 1 for request, _ in exchange)


def lengthen_last_run(client, side):
    """Adds a slab to a largest side's last run, so that the side breaks it up. Returns the new run."""
    last_lot = side.split(",")[-1]
    block = last_lot.split(":")[0]
    run = f"{block}:901-921"
    for request in [f"LIST {block}:921", f"UNPROTECT {last_lot}", f"PROTECT {run}"]:
        client.ok(request)
    return run


def costliest_requests(ann):
    """Sets up and returns the worst of each request. One that uses up an offer is rationed by that."""
    sides = open_most_offers()
    swap = f"{sides['ann']} FOR {sides[TRADERS[0]]} 600"

    # Offer 1 now breaks up a run of its writer's, which is the last thing that ACCEPT finds out.
    lengthen_last_run(Client(TRADERS[0]), sides[TRADERS[0]])

    ann.ok("LIST kept:1-999")
    many_parts = "a:1+" * 2000 + "a:1-999"
    many_lots = ",".join(["a:1-999"] * 1000)
    return {
        "DELIST of a slab": [("LIST one:1", "OK"), ("DELIST one:1", "OK")],
        "DELIST of a block": WHOLE_BLOCK,
        "PROTECT": [("PROTECT kept:1-999", "OK"), ("UNPROTECT kept:1-999", "OK")],
        "a run in many parts": [(f"LIST {many_parts}", "ERR repeated_slab")],
        "many lots": [(f"OFFER bo {many_lots} FOR a:1 0", "ERR malformed")],
        "OFFER": [(f"OFFER {TRADERS[1]} {sides['ann']} FOR {sides[TRADERS[1]]} 600", "ERR too_many_offers")],
        "COUNTER": [(f"COUNTER 1 1 {swap}", "ERR breaks_run")],
        "ACCEPT": [("ACCEPT 1 1", "ERR breaks_run")],
        "WITHDRAW": [("WITHDRAW 1001", "ERR no_such_offer")],
        "WORKSHOPS": [("WORKSHOPS", "OK 74")],
        "STOCK": [("STOCK ann", "OK 1000")],
        "BLOCK": [("BLOCK kept", "OK 999")],
        "OFFERS": [("OFFERS 900", "OK 100")],
        "SHOW": [("SHOW 1", "OK 1")],
        "CONFLICTS": [("CONFLICTS 1", "OK 100")],
        "FOLLOW": [("FOLLOW 1000", "OK 1000")],
    }


def costliest_link_requests(bo):
    """Sets up each in turn for the largest link. Bo makes it, and only its last offer isn't agreed."""
    partners = TRADERS[20:28]
    own = [list_largest_side("bo", f"bo{i}") for i in range(8)]
    theirs = [list_largest_side(name) for name in partners]
    ids = open_largest_link(bo, partners, own, theirs)
    for id in ids[:-1]:
        assert bo.ok(f"ACCEPT {id} 2") == ["waiting"]
    for name in ["bo"] + partners:
        Client(name).ok(f"LIST {name}:1-999")

    parts = " AND ".join(f"{name} bo:1-999 FOR {name}:1-999" for name in partners)
    yield "LINK", [(f"LINK {parts} 600", "ERR repeated_slab")]
    yield "SHOWLINK", [(f"SHOWLINK {ids[0]}", "OK 8")]

    # While the last offer's terms are Bo's own, his answers are compared with all seven others.
    bo.ok(f"COUNTER {ids[-1]} 2 {own[-1]} FOR {theirs[-1]} 600")
    yield "COUNTER in a link", [(f"COUNTER {ids[0]} 2 {own[-1]} FOR {theirs[0]} 600", "ERR repeated_slab")]
    yield "ACCEPT that waits", [(f"ACCEPT {ids[0]} 2", "OK waiting")]
    Client(partners[-1]).ok(f"COUNTER {ids[-1]} 3 {theirs[-1]} FOR {own[-1]} 600")

    # The last lot of the last agreed offer now breaks up a run.
    run = lengthen_last_run(bo, own[-2])
    yield "ACCEPT blocked by a run", [(f"ACCEPT {ids[-1]} 4", "ERR link_blocked")]

    # Now the link would raise the last partner's stock, which is full.
    bo.ok(f"UNPROTECT {run}")
    Client(partners[-1]).ok(f"COUNTER {ids[-1]} 4 {theirs[-1].rpartition(',')[0]} FOR {own[-1]} 600")
    fill_stock(partners[-1], 98_001)
    yield "ACCEPT blocked by the limit", [(f"ACCEPT {ids[-1]} 5", "ERR link_blocked")]


def scattered_sides(prefix, block_count, size):
    """Returns a function that lists a workshop's next side: 50 lots of that size, in those blocks."""
    used = itertools.count()

    def list_side(name):
        client, lots = Client(name), []
        for at in itertools.islice(used, 50):
            first = at // block_count * size + 1
            block = f"{prefix}-{at % block_count}".rjust(32, "x")
            lots.append(f"{block}:{first}-{first + size - 1}")
            client.ok(f"LIST {lots[-1]}")
        return ",".join(lots)

    return list_side


def costliest_warning(name, list_side):
    """Has a workshop ask about its largest link, while it's in 992 more of the largest offers.

    Only the last lot of the last 100 is in the link, so every lot has to be looked at.
    """
    maker, partners, others = Client(name), ASKED[:8], ASKED[8:]
    own = [list_side(name) for _ in partners]
    ids = open_largest_link(maker, partners, own, [list_side(partner) for partner in partners])
    spare = list_side(name)
    shared = spare.rpartition(",")[0] + "," + own[-1].rpartition(",")[2]
    wanted = [spare] * 892 + [shared] * 100
    for i, other in enumerate(others):
        client, side = Client(other), list_side(other)
        for lots in wanted[50 * i : 50 * i + 50]:
            client.ok(f"OFFER {name} {side} FOR {lots} 600")
    return maker, [(f"CONFLICTS {ids[0]}", "OK 100")]


with running(names=NAMES + list(ASKERS) + ASKED) as server:
    ann, bo = Client("ann"), Client("bo")
    yardstick = measure(server, ann, WHOLE_BLOCK)
    ratios = {
        name: round(measure(server, client, exchange) / yardstick, 1)
        for client, requests in [(ann, costliest_requests(ann).items()), (bo, costliest_link_requests(bo))]
        for name, exchange in requests
    }
    for name, (block_count, size) in ASKERS.items():
        client, exchange = costliest_warning(name, scattered_sides(name, block_count, size))
        ratios[f"CONFLICTS in {name}"] = round(measure(server, client, exchange) / yardstick, 1)
    print(ratios)
    too_costly = {name: ratio for name, ratio in ratios.items() if ratio > MAX_RATIO}
    assert not too_costly, too_costly
