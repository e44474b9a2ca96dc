#!/usr/bin/env python3
"""Has strangers flood the built server, which has little memory, in the middle of a recording."""
import os
import socket
import time

from editors import PORT, Editor, allow_connections, running_server

STRANGERS = 1000

os.environ["STET_MEMORY"] = "32M"


def flood(commands):
    """Connects a stranger that sends as much as it can, and reads none of its replies."""
    stranger = socket.socket()
    stranger.setsockopt(socket.SOL_SOCKET, socket.SO_RCVBUF, 2048)
    stranger.connect(("127.0.0.1", PORT))
    stranger.setblocking(False)
    try:
        stranger.send(commands)
    except ConnectionError:
        pass  # The server is full, and has turned it away.
    return stranger


def record_through(commands):
    ann, bo = Editor(), Editor()
    ann.send("request\nrecord")
    ann.expect("ok in-control")
    ann.expect("ok recording 00:00:00;00")
    bo.send("request")
    bo.expect("ok waiting 1")

    strangers = [flood(commands) for _ in range(STRANGERS)]
    for _ in range(500):
        ann.send("status")
        status = ann.receive()
        assert status.startswith("ok recording ") and status.endswith(" in-control\n"), status
        bo.send("request")
        bo.expect("ok waiting 1")
        time.sleep(0.005)

    for stranger in strangers:
        stranger.close()


allow_connections(STRANGERS)
with running_server():
    record_through(b"request\n" + b"\n" * 200_000)
