#!/usr/bin/env python3
"""Tests what only real sockets show about a connection."""
import socket

from harness import Client, running


def catch_up_after_closing_the_sending_side():
    """This is what `printf 'HELLO …\\nFOLLOW 0\\n' | nc -N` does."""
    ann, bo = Client("ann"), Client("bo")
    ann.ok("LIST onyx:1")
    bo.ok("LIST onyx:2")
    ann.ok("OFFER bo onyx:1 FOR onyx:2 600")
    for revision in range(1, 500):
        ann.ok(f"COUNTER 1 {revision} onyx:1 FOR onyx:2 600")

    bo.socket.sendall(b"FOLLOW 0\n")
    bo.socket.shutdown(socket.SHUT_WR)
    reply, *events = bo.input.read().splitlines()
    assert (reply, len(events)) == ("OK 500", 500), (reply, len(events))


with running():
    catch_up_after_closing_the_sending_side()
