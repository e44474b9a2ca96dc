#!/usr/bin/env python3
"""Has strangers flood the built server, which has little memory, in the middle of a recording."""
import random
import socket
import time

from harness import PORT, Editor, allow_connections, running_server

STRANGERS = 1000
LINES = [
    b"",
    b"cue",
    b"cue 01:00:00;00 5",
    b"record",
    b"release\nrequest",
    b"status",
    b"status".ljust(256),
    b"status".ljust(257),
]


def flood(commands):
    """Connects a stranger that sends as much as it can, and reads none of its replies."""
    stranger = socket.socket()
    stranger.setsockopt(socket.SOL_SOCKET, socket.SO_RCVBUF, 2048)
    try:
        stranger.connect(("127.0.0.1", PORT))
        stranger.setblocking(False)
        stranger.send(commands)
    except ConnectionError:
        pass  # The server is full, and has turned it away.
    return stranger


def record_through(commands):
    ann, bo, cy = Editor(), Editor(), Editor()
    ann.send("request\nrecord")
    ann.expect("ok in-control")
    ann.expect("ok recording 00:00:00;00")
    bo.ask("request", "ok waiting 1")

    # A listener that's short of memory drops clients that are partway through a line.
    cy.socket.sendall(b"request\nreq")
    cy.expect("ok waiting 2")

    strangers = [flood(commands) for _ in range(STRANGERS)]
    for _ in range(500):
        ann.expect_status("recording", "in-control")
        bo.ask("request", "ok waiting 1")
        time.sleep(0.005)

    cy.ask("uest", "ok waiting 2")
    for stranger in strangers:
        stranger.close()


def drawn_commands(seed):
    draw = random.Random(seed)
    lines = draw.choices(draw.sample(LINES, draw.randint(2, 3)), k=50_000)
    return b"\n".join(lines)


allow_connections(STRANGERS)
floods = [(line + b"\n") * 200_000 for line in LINES] + [drawn_commands(seed) for seed in range(3)]
for commands in floods:
    print(f"a flood of {commands[:30]}", flush=True)
    with running_server(memory="32M"):
        record_through(b"request\n" + commands[:400_000])
