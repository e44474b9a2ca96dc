#!/usr/bin/env python3
"""Checks, on the real clock, that `finished` comes within a frame of OUT after a long edit.

It takes two minutes, on an otherwise idle machine:

    stet build && PROGRAM=tmp/main PORT=9000 PYTHONPATH=test slow/long_edit.py
"""
import time

from harness import line_up, running_server

LENGTH = 120.12
FRAME = 0.033

with running_server():
    [ann] = line_up(1, timeout=LENGTH + 10)

    started = time.monotonic()
    ann.ask("edit 00:00:00;00 00:02:00;04 0", "ok recording 00:00:00;00")
    ann.expect("finished take 1 00:00:00;00 00:02:00;04 3600")
    late = time.monotonic() - started - LENGTH
    print(f"`finished` came {late * 1000:.1f} ms after OUT")
    assert 0 <= late <= FRAME
