#!/usr/bin/env python3
"""Has editors line up on the built server while 1,000 other clients flood it and read the replies."""
import contextlib
import multiprocessing
import random
import selectors
import socket
import threading
import time

from harness import (
    CROWD,
    Editor,
    allow_connections,
    ask_in_a_crowd,
    latecomer_goes_behind_a_crowd,
    let_time_pass,
    line_up,
    new_onlooker,
    place_told,
    running_server,
)

FLOODERS = 1000

# What a flooder sends over and over. Only a client that's in line may send the rest.
COMMANDS = [b"status\n", b"takes\n", b"take 1\n", b"play\n", b"cue\n", b"status".ljust(256) + b"\n"]
PASTES = [b"\n", b"a line of text\n", b"x" * 300 + b"\n", b"x" * 300]


class Flooder:
    """Sends `text` over and over. If it's patient, it waits for all the replies each time."""

    def __init__(self, text, is_patient=False, is_in_line=False):
        editor = Editor()
        if is_in_line:
            editor.send("request")
            place_told(editor)

        self.socket = editor.socket
        # This only keeps the flood from using up the system's memory for sockets.
        self.socket.setsockopt(socket.SOL_SOCKET, socket.SO_SNDBUF, 16384)
        self.socket.setblocking(False)
        self.text = text
        self.is_patient = is_patient
        self.unsent = b""
        self.replies_due = 0

    def write(self):
        if not self.unsent:
            if self.is_patient and self.replies_due:
                return
            self.unsent = self.text
            self.replies_due += self.text.count(b"\n")

        with contextlib.suppress(BlockingIOError):
            self.unsent = self.unsent[self.socket.send(self.unsent) :]

    def read(self):
        replies = self.socket.recv(1 << 16)
        assert replies and b"bye" not in replies, "a flooder was disconnected"
        self.replies_due -= replies.count(b"\n")


def flood(new_flooder, has_begun, is_over):
    selector = selectors.DefaultSelector()
    for _ in range(FLOODERS):
        flooder = new_flooder()
        selector.register(flooder.socket, selectors.EVENT_READ | selectors.EVENT_WRITE, flooder)

    has_begun.set()
    while not is_over.is_set():
        for key, events in selector.select(0.1):
            if events & selectors.EVENT_READ:
                key.data.read()
            if events & selectors.EVENT_WRITE:
                key.data.write()


@contextlib.contextmanager
def flooding(new_flooder):
    """Floods the server from another process until the block ends."""
    context = multiprocessing.get_context("fork")
    has_begun, is_over = context.Event(), context.Event()
    process = context.Process(target=flood, args=(new_flooder, has_begun, is_over), daemon=True)
    process.start()
    try:
        assert has_begun.wait(30), "the flooders couldn't connect"
        yield
    finally:
        is_over.set()
        process.join()
    assert process.exitcode == 0, "a flooder failed"


def status_flooder():
    return Flooder(b"status\n" * 1000)


def flood_doesnt_let_a_latecomer_pass(wait):
    [_ann], bo = line_up(1), new_onlooker()
    with flooding(status_flooder):
        time.sleep(1)
        latecomer_goes_behind_a_crowd(bo, first_place=1, wait=wait)


def short_burst_doesnt_wait_behind_the_flood():
    [_ann], bo, cy = line_up(1), Editor(), new_onlooker()
    with flooding(status_flooder):
        time.sleep(1)
        bo.send("status\n" * 500 + "request")
        let_time_pass(cy)
        cy.ask("request", "ok waiting 2")


def drawn_flooders(draw, is_in_line):
    """Returns a function that makes a mix of two kinds of flooder."""
    nonstop = draw.choice(PASTES if is_in_line else COMMANDS) * draw.choice([1, 1000])
    other = draw.choice(COMMANDS) * draw.choice([1, 3, 30, 1000])
    is_patient = draw.random() < 0.7
    share_of_others = draw.choice([0, 0.1, 0.5, 1])

    def new_flooder():
        if draw.random() < share_of_others:
            return Flooder(other, is_patient, is_in_line)
        return Flooder(nonstop, False, is_in_line)

    return new_flooder


def no_flood_lets_a_wave_get_ahead(seed):
    """Draws a flood. A crowd asks, then a connected editor, then more newcomers."""
    draw = random.Random(seed)
    is_in_line = seed % 3 == 0
    [_ann], onlooker = line_up(1), new_onlooker()
    bo = new_onlooker()
    with flooding(drawn_flooders(draw, is_in_line)):
        time.sleep(draw.choice([0, 1]))
        crowd = ask_in_a_crowd(CROWD)
        let_time_pass(onlooker)
        bo.send("request")
        let_time_pass(onlooker)
        waves = [crowd, [bo], ask_in_a_crowd(20)]

        first = 1 + FLOODERS * is_in_line
        for number, wave in enumerate(waves):
            places = list(range(first, first + len(wave)))
            assert sorted(map(place_told, wave)) == places, f"seed {seed}: wave {number} was passed"
            first += len(wave)


def one_busy_client_isnt_slowed():
    [ann] = line_up(1)
    started = time.monotonic()
    sender = threading.Thread(target=ann.socket.sendall, args=(b"status\n" * 250_000,))
    sender.start()
    for _ in range(250_000):
        ann.expect("ok stopped 00:00:00;00 in-control")
    sender.join()
    assert time.monotonic() - started < 5


allow_connections(FLOODERS + CROWD)
with running_server():
    one_busy_client_isnt_slowed()
with running_server():
    flood_doesnt_let_a_latecomer_pass(wait=lambda _: time.sleep(1))
with running_server():
    flood_doesnt_let_a_latecomer_pass(wait=let_time_pass)
for seed in range(9):
    with running_server():
        no_flood_lets_a_wave_get_ahead(seed)

# This goes last, when the other scripts have finished. A server that's starved of the processor may
# take its own delay for the flooders' slowing down (see the open question in NOTES.md).
with running_server():
    short_burst_doesnt_wait_behind_the_flood()
