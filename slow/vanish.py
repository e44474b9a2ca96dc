#!/usr/bin/env python3
"""Checks, on Linux's real TCP timers, how long a client whose machine vanishes keeps the deck.

It takes a little over three minutes, and uses PORT and the five ports after it:

    stet build && PROGRAM=tmp/main PORT=9000 slow/vanish.py
"""
import ctypes
import os
import socket
import struct
import subprocess
import time
from concurrent.futures import ThreadPoolExecutor

TIMEOUT = 180
SLACK = 15  # The system's long timers may fire several seconds late.
SO_ATTACH_FILTER = 26
SO_DETACH_FILTER = 27
BPF_RETURN = 6


class Editor:
    def __init__(self, port):
        self.socket = socket.create_connection(("127.0.0.1", port), timeout=TIMEOUT + SLACK)
        self.input = self.socket.makefile()

    def send(self, line):
        self.socket.sendall(f"{line}\n".encode())

    def expect(self, start):
        line = self.input.readline()
        assert line.startswith(start), f"expected {start!r}, but got {line!r}"
        return line

    def ask(self, line, start):
        self.send(line)
        return self.expect(start)

    def vanish(self):
        """Has this socket drop every packet unanswered, as a machine that's unplugged would."""
        time.sleep(1)  # Let it acknowledge what it has received.
        accept_nothing = ctypes.create_string_buffer(struct.pack("HBBI", BPF_RETURN, 0, 0, 0))
        program = struct.pack("HP", 1, ctypes.addressof(accept_nothing))
        self.socket.setsockopt(socket.SOL_SOCKET, SO_ATTACH_FILTER, program)

    def come_back(self):
        self.socket.setsockopt(socket.SOL_SOCKET, SO_DETACH_FILTER, 0)


def expect_granted_after_timeout(editor):
    started = time.monotonic()
    editor.expect("granted")
    waited = time.monotonic() - started
    assert TIMEOUT - 5 <= waited <= TIMEOUT + SLACK, f"control passed after {waited:.0f} s"


def controller_vanishes_while_recording(ann, bo, _cy):
    ann.ask("record", "ok recording")
    ann.vanish()
    expect_granted_after_timeout(bo)
    bo.ask("status", "ok stopped 00:03:")


def control_passes_to_a_client_that_has_vanished(ann, bo, cy):
    bo.vanish()
    ann.ask("release", "ok not-in-line")
    expect_granted_after_timeout(cy)


def waiting_client_vanishes_behind_a_silent_controller(ann, bo, cy):
    ann.ask("record", "ok recording")
    bo.vanish()
    time.sleep(TIMEOUT + SLACK)
    cy.ask("request", "ok waiting 1")
    ann.ask("status", "ok recording 00:03:")


def controller_outlasts_a_short_outage(ann, bo, _cy):
    ann.ask("record", "ok recording")
    time.sleep(55)  # The outage begins just before the first probe, which is the worst time.
    ann.vanish()
    time.sleep(100)
    ann.come_back()
    time.sleep(TIMEOUT + SLACK - 155)
    bo.ask("request", "ok waiting 1")
    ann.ask("status", "ok recording 00:03:")


def controller_vanishes_in_an_overlong_line(ann, bo, _cy):
    ann.ask("record", "ok recording")
    ann.socket.sendall(b"x" * 300)
    ann.vanish()
    expect_granted_after_timeout(bo)
    bo.ask("status", "ok stopped 00:03:")


def waiting_client_vanishes_in_a_line_behind_a_stray_key(ann, bo, cy):
    ann.ask("record", "ok recording")
    ann.socket.sendall(b" ")
    bo.socket.sendall(b"sta")
    bo.vanish()
    time.sleep(TIMEOUT + SLACK)
    cy.ask("request", "ok waiting 1")
    ann.ask("status", "ok recording 00:03:")


def run(case, port):
    server = subprocess.Popen(
        [os.environ["PROGRAM"], "--listen", f"127.0.0.1:{port}"], stdout=subprocess.PIPE
    )
    try:
        assert server.stdout.readline().startswith(b"listening on ")
        editors = [Editor(port) for _ in range(3)]
        for editor, standing in zip(editors, ["in-control", "waiting 1", "waiting 2"]):
            editor.ask("request", f"ok {standing}")
        case(*editors)
        print(f"passed: {case.__name__}", flush=True)
    finally:
        server.kill()
        server.wait()


cases = [
    controller_vanishes_while_recording,
    control_passes_to_a_client_that_has_vanished,
    waiting_client_vanishes_behind_a_silent_controller,
    controller_outlasts_a_short_outage,
    controller_vanishes_in_an_overlong_line,
    waiting_client_vanishes_in_a_line_behind_a_stray_key,
]
first_port = int(os.environ["PORT"])
with ThreadPoolExecutor(len(cases)) as pool:
    list(pool.map(run, cases, range(first_port, first_port + len(cases))))
