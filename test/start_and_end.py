#!/usr/bin/env python3
"""Checks how the built server starts and stops, and how an editor's turn on it ends."""
import socket
import subprocess
import time

from harness import PORT, PROGRAM, line_up, running_server


def exit_code(*arguments):
    return subprocess.run([PROGRAM, *arguments], capture_output=True, timeout=30).returncode


def deck_is_handed_over_and_the_server_stops_cleanly(server):
    ann, bo = line_up(2)
    bo.ask("play", "refused waiting 1")

    # The largest preroll is 2,413,663 frames more than a whole number of days.
    ann.ask("cue 00:00:00;00 9223372036854775807", "ok cued 01:37:44;01")
    ann.ask("cue 01:01:00;02 1", "ok cued 01:00:59;29")

    # On the real clock, the tape has crossed into the next minute by the time that Ann leaves.
    ann.ask("play", "ok playing 01:00:59;29")
    time.sleep(0.1)
    ann.ask("release", "ok not-in-line")
    bo.expect("granted")
    bo.expect_status("stopped", "in-control", minute="01:01")

    server.terminate()
    assert server.wait(timeout=10) == 0


def second_server_fails_to_start_and_disturbs_nobody():
    ann, bo = line_up(2)
    assert exit_code() == 2
    assert exit_code("--listen", "nonsense") == 2
    assert exit_code("--listen", f"127.0.0.1:{PORT}") == 1
    ann.ask("status", "ok stopped 00:00:00;00 in-control")
    bo.ask("status", "ok stopped 00:00:00;00 waiting 1")


def half_close_is_a_disconnect_once_whole_lines_are_answered():
    ann, bo = line_up(2)
    ann.socket.sendall(b"cue 01:01:00;02 5\nstatus\nplay")
    ann.socket.shutdown(socket.SHUT_WR)
    ann.expect("ok cued 01:00:59;25")
    ann.expect("ok cued 01:00:59;25 in-control")
    assert ann.receive() == ""
    bo.expect("granted")
    bo.ask("status", "ok stopped 01:00:59;25 in-control")


with running_server() as server:
    deck_is_handed_over_and_the_server_stops_cleanly(server)
with running_server():
    second_server_fails_to_start_and_disturbs_nobody()
with running_server():
    half_close_is_a_disconnect_once_whole_lines_are_answered()
