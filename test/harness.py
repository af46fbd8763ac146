"""What the scripts here share: the built server, and a client with a real socket."""
import contextlib
import os
import resource
import socket
import subprocess

PORT = int(os.environ["PORT"])
COMMAND = [os.environ["PROGRAM"], "--listen", f"127.0.0.1:{PORT}"]
TRADERS = [f"trader-{i}" for i in range(40)]
NAMES = ["ann", "bo", "warehouse"] + TRADERS


def token(name):
    return f"{name}-0123456789abcdef"


def environment(names, **settings):
    return {**os.environ, **settings, "WORKSHOPS": ",".join(f"{name}:{token(name)}" for name in names)}


@contextlib.contextmanager
def running(max_files=1024, names=NAMES, **settings):
    """Runs the server on the data in this folder, and kills it afterward."""
    server = subprocess.Popen(
        COMMAND,
        env=environment(names, **settings),
        stdout=subprocess.PIPE,
        preexec_fn=lambda: resource.setrlimit(resource.RLIMIT_NOFILE, (max_files, max_files)),
    )
    try:
        assert server.stdout.readline().startswith(b"listening on ")
        yield server
    finally:
        server.kill()
        server.wait()


class Client:
    def __init__(self, name):
        self.socket = socket.create_connection(("127.0.0.1", PORT), timeout=60)
        self.input = self.socket.makefile()
        assert self.ok(f"HELLO {token(name)}") == [name]

    def line(self):
        return self.input.readline().rstrip("\n")

    def send(self, request):
        self.socket.sendall(f"{request}\n".encode())
        return self.line()

    def ok(self, request):
        reply = self.send(request)
        assert reply.startswith("OK"), (request[:80], reply)
        return reply.split()[1:]

    def listing(self, request):
        return [self.line() for _ in range(int(self.ok(request)[0]))]

    def events_after(self, seen):
        """Follows from that number to the latest, and returns the words of what each event says."""
        events = []
        for expected in range(seen + 1, int(self.ok(f"FOLLOW {seen}")[0]) + 1):
            kind, number, *words = self.line().split()
            assert (kind, number) == ("EVENT", str(expected)), (kind, number, expected)
            events.append(words)
        return events


def reasons_in_order(endings):
    """Returns the reason in each of these ENDED events, and checks that their offers' numbers rise."""
    assert all(kind == "ENDED" for kind, _, _ in endings)
    offers = [int(offer) for _, offer, _ in endings]
    assert offers == sorted(set(offers))
    return [reason for _, _, reason in endings]


def list_largest_side(name, prefix=None):
    """Lists and protects 1,000 slabs in 50 blocks with the longest names, and returns those lots."""
    client, lots = Client(name), [f"{prefix or name}-{i}-".ljust(32, "x") + ":901-920" for i in range(50)]
    for lot in lots:
        client.ok(f"LIST {lot}")
        client.ok(f"PROTECT {lot}")
    return ",".join(lots)


def open_most_offers():
    """Puts Ann in 1,000 of the largest negotiations, and returns each workshop's side of them."""
    sides = {name: list_largest_side(name) for name in ["ann"] + TRADERS[:20]}
    for name in TRADERS[:20]:
        trader = Client(name)
        for _ in range(50):
            trader.ok(f"OFFER ann {sides[name]} FOR {sides['ann']} 3600")
    return sides


def fill_stock(name, count):
    client = Client(name)
    for listed in range(0, count, 999):
        client.ok(f"LIST {name}-fill-{listed}:1-{min(999, count - listed)}")


def open_largest_link(maker, partners, own_sides, their_sides):
    """One line can't hold all of these sides, so each partner counters with them. Returns the numbers."""
    offers = list(zip(partners, own_sides, their_sides))
    parts = [f"{name} {own.split(',')[0]} FOR {theirs.split(',')[0]}" for name, own, theirs in offers]
    ids = maker.ok(f"LINK {' AND '.join(parts)} 3600")[0].split(",")
    for id, (name, own, theirs) in zip(ids, offers):
        Client(name).ok(f"COUNTER {id} 1 {theirs} FOR {own} 3600")
    return ids
