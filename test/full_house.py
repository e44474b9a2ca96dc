#!/usr/bin/env python3
"""Fills the built server with as many editors as it admits, and passes the deck down the line."""
import time

from harness import Editor, allow_connections, line_up, running_server

EDITORS = 10_000


def deck_passes_down_the_longest_line():
    editors = line_up(EDITORS)
    Editor().expect("bye server full")
    editors[-1].ask("record", f"refused waiting {EDITORS - 1}")

    editors[0].ask("edit 00:00:59;29 00:01:00;02 1", "ok prerolling 00:00:59;28")
    editors[0].expect("finished take 1 00:00:59;29 00:01:00;02 1")
    editors[-1].ask("take 1", "ok take 1 00:00:59;29 00:01:00;02 1")

    # The first half take their turns.
    half = EDITORS // 2
    for place in range(half):
        editors[place].ask("cue 00:01:00;02 1", "ok cued 00:00:59;29")
        editors[place].close()
        editors[place + 1].expect("granted")

    # The rest leave all at once, apart from the last.
    for editor in editors[half:-1]:
        editor.close()
    editors[-1].expect("granted")
    editors[-1].ask("status", "ok stopped 00:00:59;29 in-control")


def little_memory_admits_fewer_until_one_leaves():
    editors = line_up(32)
    one_too_many = Editor()
    one_too_many.expect("bye server full")
    assert one_too_many.receive() == ""

    editors[0].close()
    editors[1].expect("granted")
    time.sleep(1)
    newcomer = Editor()
    newcomer.ask("request", "ok waiting 31")


allow_connections(EDITORS)

# The server admits one editor for each 512 KB, though these 10,000 use only about 140 MB.
with running_server(memory="5G"):
    deck_passes_down_the_longest_line()
with running_server(memory="16M"):
    little_memory_admits_fewer_until_one_leaves()
