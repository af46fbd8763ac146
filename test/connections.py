#!/usr/bin/env python3
"""Tests what only real sockets show about a connection."""
import itertools
import socket

from harness import PORT, Client, running, token

MAX_FILES = 256  # The server can't have more connections than this.


def catch_up_after_closing_the_sending_side():
    """This is what `printf 'HELLO …\\nFOLLOW 0\\n' | nc -N` does."""
    ann, bo = Client("ann"), Client("bo")
    ann.ok("LIST onyx:1")
    bo.ok("LIST onyx:2")
    ann.ok("OFFER bo onyx:1 FOR onyx:2 600")
    for revision in range(1, 500):
        ann.ok(f"COUNTER 1 {revision} onyx:1 FOR onyx:2 600")

    bo.socket.sendall(b"FOLLOW 0\n")
    bo.socket.shutdown(socket.SHUT_WR)
    reply, *events = bo.input.read().splitlines()
    assert (reply, len(events)) == ("OK 500", 500), (reply, len(events))


def get_every_reply_and_event():
    """However far behind it is and whatever it sends last, a follower is sent all that it's owed."""
    revision = 500  # Each revision of offer 1 is one of Bo's events.
    for behind, queries, counters, unfinished in itertools.product(
        [0, 1, 49, 50, 51, 100, 101, 500], [0, 3], [0, 2], ["", "WITHDRAW 1"]
    ):
        seen, latest = revision - behind, revision + counters
        exchange = [(f"FOLLOW {seen}", f"OK {revision}")] + [("BLOCK jade", "OK 0")] * queries
        for old in range(revision, latest):
            exchange.append((f"COUNTER 1 {old} onyx:2 FOR onyx:1 600", f"OK 1 {old + 1}"))

        bo = Client("bo")
        bo.socket.sendall("\n".join([request for request, _ in exchange] + [unfinished]).encode())
        bo.socket.shutdown(socket.SHUT_WR)
        lines = bo.input.read().splitlines()
        replies = [line for line in lines if not line.startswith("EVENT ")]
        numbers = [int(line.split()[1]) for line in lines if line.startswith("EVENT ")]
        case = (behind, queries, counters, unfinished)
        assert replies == [reply for _, reply in exchange], (case, replies)
        assert numbers == list(range(seen + 1, latest + 1)), (case, f"{len(numbers)} events")
        revision = latest


def sign_in_despite_a_crowd(opening):
    """Someone opens more connections than the server has room for, and Bo still gets in."""
    with running(MAX_FILES):
        crowd = []
        for _ in range(MAX_FILES):
            crowd.append(socket.create_connection(("127.0.0.1", PORT), timeout=60))
            crowd[-1].sendall(opening.encode())
            if "\n" in opening:
                crowd[-1].recv(1)  # The server has dealt with this one.

        assert Client("bo").listing("OFFERS") == []


# These leave a connection in each state that it can be in, with or without a token.
hello = f"HELLO {token('ann')}\n"
for opening in ["", "HEL", "HELLO wrong\n", "OFFERS\n"] + [
    hello + rest for rest in ["", "LIST on", "FOLLOW 0\n", "FOLLOW 0\nLIST on", "SELL\n", "x" * 9000]
]:
    sign_in_despite_a_crowd(opening)

with running():
    catch_up_after_closing_the_sending_side()
    get_every_reply_and_event()
