#!/usr/bin/env python3
"""Tests that if the server starts, each workshop can sign in with its token."""
import json
import os
import pathlib
import socket
import subprocess

from harness import COMMAND, PORT, Client, running, token

LONGEST = 8192 - len("HELLO ")
HEAD, TAIL = "Q7wErTy9", "Z3xCvBn5"
CHARACTERS = [chr(code) for code in range(1, 128)] + list("\x85\xa0é\u2003\u2028\ufeff\U0001faa8")


def odd_tokens():
    for size in [300, LONGEST - 1, LONGEST, LONGEST + 1, LONGEST + 2, 9000, 20_000]:
        yield HEAD + "x" * (size - 16) + TAIL
        yield HEAD + "é" * ((size - 16) // 2) + "x" * (size % 2) + TAIL
    for c in CHARACTERS:
        yield from [c + HEAD + TAIL, HEAD + c + TAIL, HEAD + TAIL + c]
    yield from ["", f"{HEAD}:x {TAIL}", f"{HEAD} x:{TAIL}", f"{HEAD}, {TAIL}", "HTTP/1.1", "HELLO"]


def spellings(secrets):
    """Yields each way to give Ann these tokens, as the value of WORKSHOPS and who should sign in."""
    pairs = [("bo", token("bo"))] + [("ann", secret) for secret in secrets]
    plain = [(name, secret) for name, secret in pairs if "," not in secret and '"' not in secret]
    if len(plain) > 1:
        yield ",".join(f"{name}:{secret}" for name, secret in plain), plain
    pairs.append(("ann", token("ann")))  # A good token mustn't hide a bad one.
    yield " " + json.dumps({secret: name for name, secret in pairs}), pairs


def saved_data():
    return {path: path.read_bytes() for path in pathlib.Path("data").rglob("*") if path.is_file()}


def try_to_start(setting, pairs):
    """Returns the server's message if it refuses to start, and otherwise has everyone sign in."""
    with subprocess.Popen(
        COMMAND,
        env={**os.environ, "WORKSHOPS": setting, "REMOVED": "warehouse"},
        stdout=subprocess.PIPE,
        stderr=subprocess.PIPE,
    ) as server:
        try:
            if not server.stdout.readline():
                assert server.wait() == 2
                return server.stderr.read().decode()
            for name, secret in pairs:
                sign_in(name, secret)
        finally:
            server.kill()


def sign_in(name, secret):
    for ending in ["\n", "\r\n"]:
        with socket.create_connection(("127.0.0.1", PORT), timeout=60) as connection:
            connection.sendall(f"HELLO {secret}{ending}".encode())
            reply = connection.makefile().readline()
            assert reply == f"OK {name}\n", (secret[:40], reply)


def is_unusable(odd):
    return not 0 < len(odd.encode()) <= LONGEST or any(c in odd for c in " \t\n\r\f")


def is_refused(odd):
    return is_unusable(odd) or any(c < " " or c == "\x7f" for c in odd)


# Each later start removes the warehouse, so one that got as far as the data would end this offer.
with running():
    Client("ann").ok("LIST onyx:1")
    Client("warehouse").ok("LIST onyx:2")
    Client("warehouse").ok("OFFER ann onyx:2 FOR onyx:1 3600")

before = saved_data()
for odd in filter(is_refused, odd_tokens()):
    for setting, pairs in spellings([odd]):
        message = try_to_start(setting, pairs)
        case = (setting[:80], message)
        assert message and HEAD not in message and TAIL not in message, case
        if is_unusable(odd):
            assert "ann" in message.split() and "bo" not in message.split(), case

assert saved_data() == before

for setting, pairs in spellings([odd for odd in odd_tokens() if not is_refused(odd)]):
    message = try_to_start(setting, pairs)
    assert message is None, message
