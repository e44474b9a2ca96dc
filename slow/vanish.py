#!/usr/bin/env python3
"""Checks, on Linux's real TCP timers, how long a client whose machine vanishes keeps the deck.

It takes a little over three minutes, and uses PORT and the five ports after it:

    stet build && PROGRAM=tmp/main PORT=9000 PYTHONPATH=test slow/vanish.py
"""
import ctypes
import socket
import struct
import time
from concurrent.futures import ThreadPoolExecutor

from harness import PORT, line_up, running_server

TIMEOUT = 180
SLACK = 15  # The system's long timers may fire several seconds late.
SO_ATTACH_FILTER = 26
SO_DETACH_FILTER = 27
BPF_RETURN = 6


def vanish(editor):
    """Has the editor's socket drop every packet unanswered, as a machine that's unplugged would."""
    time.sleep(1)  # Let it acknowledge what it has received.
    accept_nothing = ctypes.create_string_buffer(struct.pack("HBBI", BPF_RETURN, 0, 0, 0))
    program = struct.pack("HP", 1, ctypes.addressof(accept_nothing))
    editor.socket.setsockopt(socket.SOL_SOCKET, SO_ATTACH_FILTER, program)


def come_back(editor):
    editor.socket.setsockopt(socket.SOL_SOCKET, SO_DETACH_FILTER, 0)


def expect_granted_after_timeout(editor):
    started = time.monotonic()
    editor.expect("granted")
    waited = time.monotonic() - started
    assert TIMEOUT - 5 <= waited <= TIMEOUT + SLACK, f"control passed after {waited:.0f} s"


def controller_vanishes_while_recording(ann, bo, _cy):
    ann.ask("record", "ok recording 00:00:00;00")
    vanish(ann)
    expect_granted_after_timeout(bo)
    bo.expect_status("stopped", "in-control", minute="00:03")


def control_passes_to_a_client_that_has_vanished(ann, bo, cy):
    vanish(bo)
    ann.ask("release", "ok not-in-line")
    expect_granted_after_timeout(cy)


def waiting_client_vanishes_behind_a_silent_controller(ann, bo, cy):
    ann.ask("record", "ok recording 00:00:00;00")
    vanish(bo)
    time.sleep(TIMEOUT + SLACK)
    cy.ask("request", "ok waiting 1")
    ann.expect_status("recording", "in-control", minute="00:03")


def controller_outlasts_a_short_outage(ann, bo, _cy):
    ann.ask("record", "ok recording 00:00:00;00")
    time.sleep(55)  # The outage begins just before the first probe, which is the worst time.
    vanish(ann)
    time.sleep(100)
    come_back(ann)
    time.sleep(TIMEOUT + SLACK - 155)
    bo.ask("request", "ok waiting 1")
    ann.expect_status("recording", "in-control", minute="00:03")


def controller_vanishes_in_an_overlong_line(ann, bo, _cy):
    ann.ask("record", "ok recording 00:00:00;00")
    ann.socket.sendall(b"x" * 300)
    vanish(ann)
    expect_granted_after_timeout(bo)
    bo.expect_status("stopped", "in-control", minute="00:03")


def waiting_client_vanishes_in_a_line_behind_a_stray_key(ann, bo, cy):
    ann.ask("record", "ok recording 00:00:00;00")
    ann.socket.sendall(b" ")
    bo.socket.sendall(b"sta")
    vanish(bo)
    time.sleep(TIMEOUT + SLACK)
    cy.ask("request", "ok waiting 1")
    ann.expect_status("recording", "in-control", minute="00:03")


def run(case, port):
    with running_server(port=port):
        case(*line_up(3, port=port, timeout=TIMEOUT + SLACK))
    print(f"passed: {case.__name__}", flush=True)


cases = [
    controller_vanishes_while_recording,
    control_passes_to_a_client_that_has_vanished,
    waiting_client_vanishes_behind_a_silent_controller,
    controller_outlasts_a_short_outage,
    controller_vanishes_in_an_overlong_line,
    waiting_client_vanishes_in_a_line_behind_a_stray_key,
]
with ThreadPoolExecutor(len(cases)) as pool:
    list(pool.map(run, cases, range(PORT, PORT + len(cases))))
