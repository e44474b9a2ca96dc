#!/usr/bin/env python3
"""Checks how the built server fails to start, and how a connection to it ends."""
import socket
import subprocess

from harness import PORT, PROGRAM, line_up, running_server


def exit_code(*arguments):
    return subprocess.run([PROGRAM, *arguments], capture_output=True, timeout=30).returncode


def second_server_fails_to_start_and_disturbs_nobody():
    ann, bo = line_up(2)
    assert exit_code() == 2
    assert exit_code("--listen", "nonsense") == 2
    assert exit_code("--listen", f"127.0.0.1:{PORT}") == 1
    ann.send("status")
    ann.expect("ok stopped 00:00:00;00 in-control")
    bo.send("status")
    bo.expect("ok stopped 00:00:00;00 waiting 1")


def half_close_is_a_disconnect_once_whole_lines_are_answered():
    ann, bo = line_up(2)
    ann.socket.sendall(b"cue 01:01:00;02 5\nstatus\nplay")
    ann.socket.shutdown(socket.SHUT_WR)
    ann.expect("ok cued 01:00:59;25")
    ann.expect("ok cued 01:00:59;25 in-control")
    assert ann.receive() == ""
    bo.expect("granted")
    bo.send("status")
    bo.expect("ok stopped 01:00:59;25 in-control")


with running_server():
    second_server_fails_to_start_and_disturbs_nobody()
with running_server():
    half_close_is_a_disconnect_once_whole_lines_are_answered()
