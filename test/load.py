#!/usr/bin/env python3
"""Runs the built server with real sockets: racing acceptances, the largest sizes, and a kill."""
import time
from concurrent.futures import ThreadPoolExecutor

from harness import TRADERS, Client, list_largest_side, reasons_in_order, running


def race_for_one_slab(pool):
    ann, traders = Client("ann"), [Client(name) for name in TRADERS]
    ann.ok("LIST prize:1")
    ids = []
    for i, trader in enumerate(traders):
        trader.ok(f"LIST price:{i + 1}")
        ids.append(ann.ok(f"OFFER {TRADERS[i]} prize:1 FOR price:{i + 1} 600")[0])

    replies = list(pool.map(lambda trader, id: trader.send(f"ACCEPT {id} 1"), traders, ids))
    winner = replies.index("OK")
    assert sum(reply.startswith("ERR withdrawn ") for reply in replies) == len(traders) - 1
    assert ann.listing("BLOCK prize") == [f"SLAB prize:1 {TRADERS[winner]}"]
    assert ann.listing("STOCK ann") == [f"SLAB price:{winner + 1} ann"]


def fill_one_stock():
    warehouse = Client("warehouse")
    for i in range(100):
        warehouse.ok(f"LIST bulk-{i}:1-999")
    warehouse.ok("LIST bulk:1-100")
    assert warehouse.send("LIST bulk:101").startswith("ERR too_many_slabs ")
    assert len(warehouse.listing("STOCK warehouse bulk-50:500")) == 1000


def race_for_the_last_room(pool):
    """The warehouse has room for 5 slabs, and 20 swaps and 10 listings would each add one."""
    warehouse, racers = Client("warehouse"), []
    warehouse.ok("DELIST bulk:96-100")
    for i, name in enumerate(TRADERS[:20]):
        trader = Client(name)
        trader.ok(f"LIST pair-{i}:1-2")
        id = warehouse.ok(f"OFFER {name} bulk:{i + 1} FOR pair-{i}:1-2 600")[0]
        racers.append((trader, f"ACCEPT {id} 1"))
        if i % 2:
            racers.append((Client("warehouse"), f"LIST extra:{i}"))

    replies = list(pool.map(lambda racer: racer[0].send(racer[1]), racers))
    assert replies.count("OK") == 5, replies
    assert sum(reply.startswith("ERR too_many_slabs ") for reply in replies) == 25, replies
    assert count_stock(warehouse, "warehouse") == 100_000


def count_stock(client, name):
    count, after = 0, ""
    while page := client.listing(f"STOCK {name} {after}"):
        count, after = count + len(page), page[-1].split()[1]
    return count


def settle_largest_swap(pool):
    """Both parties have as many of the largest offers as they may, and the swap withdraws them all."""
    names = ["ann", "bo"] + TRADERS
    sides = dict(zip(names, pool.map(list_largest_side, names)))
    swap = Client("ann").ok(f"OFFER bo {sides['ann']} FOR {sides['bo']} 600")[0]

    def make_offers(i):
        client, to = Client(TRADERS[i]), names[i % 2]
        for _ in range(49 if i < 2 else 50):
            client.ok(f"OFFER {to} {sides[TRADERS[i]]} FOR {sides[to]} 600")

    list(pool.map(make_offers, range(len(TRADERS))))
    bo = Client("bo")
    assert len(bo.listing("OFFERS")) == 100
    began = time.monotonic()
    bo.ok(f"ACCEPT {swap} 1")
    print(f"the largest swap took {time.monotonic() - began:.2f} s")
    return swap


def catch_up(swap):
    bo = Client("bo")
    assert bo.listing("OFFERS") == []
    assert [line.split()[1][:4] for line in bo.listing("STOCK bo")] == ["ann-"] * 1000
    events = bo.events_after(0)
    assert events[1000] == ["ENDED", swap, "settled"]
    assert reasons_in_order(events[1001:]) == ["slab_traded"] * 999


with running(), ThreadPoolExecutor(len(TRADERS)) as pool:
    race_for_one_slab(pool)
    fill_one_stock()
    race_for_the_last_room(pool)
    swap = settle_largest_swap(pool)

with running() as server:
    catch_up(swap)
    server.terminate()
    assert server.wait(20) == 0
