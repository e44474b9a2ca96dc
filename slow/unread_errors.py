#!/usr/bin/env python3
"""Checks, on Linux's real TCP timers, that a paste whose errors go unread doesn't end a recording.

It takes 200 seconds:

    stet build && PROGRAM=tmp/main PORT=9000 PYTHONPATH=test slow/unread_errors.py
"""
import time

from harness import line_up, running_server

with running_server():
    ann, bo = line_up(2)
    ann.ask("record", "ok recording 00:00:00;00")

    ann.socket.sendall(b"a line of text\n" * 10_000)
    bo.socket.sendall(b"a line of text\n" * 50_000)
    time.sleep(200)

    for editor, standing in [(ann, "in-control"), (bo, "waiting 1")]:
        for _ in range(100):
            editor.expect("error unknown command")
        editor.expect("error too many bad lines")
        editor.expect_status("recording", standing)
