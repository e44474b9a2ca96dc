#!/usr/bin/env python3
"""Has clients in line paste without a break, to the built server with little memory."""
import contextlib
import threading
import time

from harness import Editor, line_up, running_server

MEGABYTE = b"x" * (1 << 20)
PASTERS = 20


@contextlib.contextmanager
def pasting(editors, start, text):
    """Has each editor send `start`, and then `text` over and over, until the block ends."""
    is_over = threading.Event()

    def paste(editor):
        editor.socket.sendall(start + text)
        while not is_over.is_set():
            editor.socket.sendall(text)

    threads = [threading.Thread(target=paste, args=(editor,)) for editor in editors]
    for thread in threads:
        thread.start()
    try:
        yield
    finally:
        is_over.set()
        for thread in threads:
            thread.join()


def recording_outlasts_a_line_far_larger_than_memory():
    ann, bo = line_up(2)
    ann.ask("record", "ok recording 00:00:00;00")
    for _ in range(1024):
        ann.socket.sendall(MEGABYTE)
    bo.expect_status("recording", "waiting 1")
    ann.ask("release", "error line too long")
    ann.expect_status("recording", "in-control")


def everyone_is_answered_while_lines_pour_in():
    ann, *pasters = line_up(1 + PASTERS)
    ann.ask("record", "ok recording 00:00:00;00")
    with pasting(pasters, start=b"request\n", text=MEGABYTE):
        # A reply isn't held back for the line that follows its command.
        for place, paster in enumerate(pasters, 1):
            paster.expect(f"ok waiting {place}")

        for _ in range(20):
            ann.expect_status("recording", "in-control")
            Editor().expect_status("recording", "not-in-line")
            time.sleep(0.05)

        ann.close()
        pasters[0].expect("granted")

    for paster in pasters:
        paster.ask("", "error line too long")


def notice_comes_while_pasting(text, errors):
    [ann] = line_up(1)
    with pasting([ann], start=b"edit 00:00:01;00 00:00:01;15 0\n", text=text):
        ann.expect("ok recording 00:00:01;00")
        for error in errors:
            ann.expect(f"error {error}")
        ann.expect("finished take 1 00:00:01;00 00:00:01;15 15")


def notice_comes_while_a_line_pours_in():
    notice_comes_while_pasting(MEGABYTE, errors=[])


def notice_comes_while_bad_lines_pour_in():
    errors = ["unknown command"] * 100 + ["too many bad lines"]
    notice_comes_while_pasting(b"a line of text\n" * 70_000, errors)


for check in [
    recording_outlasts_a_line_far_larger_than_memory,
    everyone_is_answered_while_lines_pour_in,
    notice_comes_while_a_line_pours_in,
    notice_comes_while_bad_lines_pour_in,
]:
    print(check.__name__, flush=True)
    with running_server(memory="32M"):
        check()
