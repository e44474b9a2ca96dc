#!/usr/bin/env python3
"""Has editors line up on the built server while 1,000 other clients flood it and read the replies."""
import contextlib
import multiprocessing
import selectors
import socket
import threading
import time

from editors import (
    Editor,
    allow_connections,
    let_time_pass,
    new_onlooker,
    place_told,
    running_server,
)

FLOODERS = 1000
CROWD = 2000


class Flooder:
    """Sends `text` over and over, without waiting for its replies."""

    def __init__(self, text):
        self.socket = Editor().socket
        # This only keeps the flood from using up the system's memory for sockets.
        self.socket.setsockopt(socket.SOL_SOCKET, socket.SO_SNDBUF, 16384)
        self.socket.setblocking(False)
        self.text = text
        self.unsent = b""

    def write(self):
        self.unsent = self.unsent or self.text
        with contextlib.suppress(BlockingIOError):
            self.unsent = self.unsent[self.socket.send(self.unsent) :]

    def read(self):
        replies = self.socket.recv(1 << 16)
        assert replies and b"bye" not in replies, "a flooder was disconnected"


def flood(new_flooder, has_begun, is_over):
    selector = selectors.DefaultSelector()
    for _ in range(FLOODERS):
        flooder = new_flooder()
        selector.register(flooder.socket, selectors.EVENT_READ | selectors.EVENT_WRITE, flooder)

    has_begun.set()
    while not is_over.is_set():
        for key, events in selector.select(0.1):
            if events & selectors.EVENT_READ:
                key.data.read()
            if events & selectors.EVENT_WRITE:
                key.data.write()


@contextlib.contextmanager
def flooding(new_flooder):
    """Floods the server from another process until the block ends."""
    context = multiprocessing.get_context("fork")
    has_begun, is_over = context.Event(), context.Event()
    process = context.Process(target=flood, args=(new_flooder, has_begun, is_over), daemon=True)
    process.start()
    try:
        assert has_begun.wait(30), "the flooders couldn't connect"
        yield
    finally:
        is_over.set()
        process.join()
    assert process.exitcode == 0, "a flooder failed"


def status_flooder():
    return Flooder(b"status\n" * 1000)


def controller():
    ann = Editor()
    ann.send("request")
    ann.expect("ok in-control")
    return ann


def ask_in_a_crowd(count):
    crowd = []
    for _ in range(count):
        crowd.append(Editor())
        crowd[-1].send("request")
    return crowd


def latecomer_goes_behind_a_crowd(wait):
    _ann, bo = controller(), new_onlooker()
    with flooding(status_flooder):
        time.sleep(1)
        crowd = ask_in_a_crowd(CROWD)
        wait(bo)
        bo.send("request")
        bo.expect(f"ok waiting {CROWD + 1}")
        assert sorted(map(place_told, crowd)) == list(range(1, CROWD + 1))


def one_busy_client_isnt_slowed():
    ann = controller()
    started = time.monotonic()
    sender = threading.Thread(target=ann.socket.sendall, args=(b"status\n" * 250_000,))
    sender.start()
    for _ in range(250_000):
        ann.expect("ok stopped 00:00:00;00 in-control")
    sender.join()
    assert time.monotonic() - started < 5


allow_connections(FLOODERS + CROWD)
with running_server():
    one_busy_client_isnt_slowed()
with running_server():
    latecomer_goes_behind_a_crowd(wait=lambda _: time.sleep(1))
with running_server():
    latecomer_goes_behind_a_crowd(wait=let_time_pass)
