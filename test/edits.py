#!/usr/bin/env python3
"""Makes edits on the built server, by the real clock, while it's stalled, busy or short of memory."""
import signal
import socket
import time

from harness import Editor, line_up, running_server

ASKERS = 20


def stalled_server_records_just_the_edit(server):
    [ann] = line_up(1)
    ann.ask("edit 01:01:00;02 01:01:00;17 15", "ok prerolling 01:00:59;15")

    # The server sleeps through both points, and finds a command waiting when it wakes.
    server.send_signal(signal.SIGSTOP)
    time.sleep(1.5)
    ann.send("stop")
    server.send_signal(signal.SIGCONT)
    ann.expect("finished take 1 01:01:00;02 01:01:00;17 15")
    ann.expect("ok stopped 01:01:00;17")


def largest_edit_leaves_the_timer_working(_server):
    [ann] = line_up(1)
    ann.ask("edit 00:00:00;00 12:00:00;00 9223372036854775807", "ok prerolling 01:37:44;01")
    time.sleep(0.1)
    ann.ask("edit 23:59:59;28 00:00:00;03 0", "ok recording 23:59:59;28")
    ann.expect("finished take 1 23:59:59;28 00:00:00;03 5")


def stalled_server_reads_trims_too_late(server):
    [ann] = line_up(1)
    ann.ask("edit 00:00:10;00 00:01:10;02 0", "ok recording 00:00:10;00")

    # This trim is sent in time, but the tape has passed its OUT when the server reads it.
    server.send_signal(signal.SIGSTOP)
    ann.send("trim -1785\ntrim -0")
    time.sleep(1)
    server.send_signal(signal.SIGCONT)
    ann.expect("error the tape has already reached that frame")
    ann.expect("ok out 00:01:10;02")


def largest_trims_and_a_flood_of_them_add_up(_server):
    [ann] = line_up(1)
    ann.ask("edit 00:00:00;00 12:00:00;00 9223372036854775807", "ok prerolling 01:37:44;01")
    for frames in ["+1", "+9223372036854775807", "-9223372036854775808", "+" + "9" * 250]:
        ann.ask(f"trim {frames}", "error an edit runs from one frame to 12 hours")
    for _ in range(100):
        ann.send("\n".join(["trim -1294703", "trim +1294703"] * 1000))
        for _ in range(1000):
            ann.expect("ok out 00:00:00;01")
            ann.expect("ok out 12:00:00;00")

    # The timer is waiting for the old OUT, 12 hours away, when the trim comes.
    ann.ask("edit 00:00:00;00 12:00:00;00 90", "ok prerolling 23:59:57;00")
    time.sleep(0.1)
    ann.ask("trim -" + "1294703".zfill(250), "ok out 00:00:00;01")
    ann.expect("finished take 1 00:00:00;00 00:00:00;01 1")


# This takes 35 seconds, since no take is shorter than a frame.
def full_log_outlasts_a_flood_of_questions(_server):
    [ann] = line_up(1)

    def make_take(number):
        ann.ask("edit 00:00:01;00 00:00:01;01 0", "ok recording 00:00:01;00")
        ann.expect(f"finished take {number} 00:00:01;00 00:00:01;01 1")

    for number in range(1, 1001):
        make_take(number)

    # These read none of their replies.
    askers = [Editor() for _ in range(ASKERS)]
    for asker in askers:
        asker.socket.setsockopt(socket.SOL_SOCKET, socket.SO_RCVBUF, 2048)
        asker.socket.setblocking(False)
        asker.socket.send(b"takes\ntake 500\n" * 25_000)
    for number in range(1001, 1011):
        make_take(number)

    ann.send("takes\ntake 10\ntake 11")
    ann.expect("ok takes 1010")
    ann.expect("error no such take")
    ann.expect("ok take 11 00:00:01;00 00:00:01;01 1")


for check in [
    stalled_server_records_just_the_edit,
    largest_edit_leaves_the_timer_working,
    stalled_server_reads_trims_too_late,
    largest_trims_and_a_flood_of_them_add_up,
    full_log_outlasts_a_flood_of_questions,
]:
    print(check.__name__, flush=True)
    with running_server(memory="32M") as server:
        check(server)
