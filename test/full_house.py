#!/usr/bin/env python3
"""Fills the built server with as many editors as it admits, and passes the deck down the line."""
import os
import time

from editors import Editor, allow_connections, running_server

EDITORS = 10_000

# The server admits fewer under a lower limit, though these editors use only about 140 MB.
os.environ["STET_MEMORY"] = "5G"

allow_connections(EDITORS)
with running_server():
    editors = []
    for place in range(EDITORS):
        editor = Editor()
        editor.send("request")
        editor.expect(f"ok waiting {place}" if place else "ok in-control")
        editors.append(editor)

    Editor().expect("bye server full")
    editors[-1].send("record")
    editors[-1].expect(f"refused waiting {EDITORS - 1}")

    editors[0].send("edit 00:00:59;29 00:01:00;02 1")
    editors[0].expect("ok prerolling 00:00:59;28")
    editors[0].expect("finished take 1 00:00:59;29 00:01:00;02 1")
    editors[-1].send("take 1")
    editors[-1].expect("ok take 1 00:00:59;29 00:01:00;02 1")

    # The first half take their turns.
    half = EDITORS // 2
    for place in range(half):
        editors[place].send("cue 00:01:00;02 1")
        editors[place].expect("ok cued 00:00:59;29")
        editors[place].close()
        editors[place + 1].expect("granted")

    # The rest leave all at once, apart from the last.
    for editor in editors[half:-1]:
        editor.close()
    editors[-1].expect("granted")
    editors[-1].send("status")
    editors[-1].expect("ok stopped 00:00:59;29 in-control")

# Each editor is allowed 512 KB, so this has room for 32.
os.environ["STET_MEMORY"] = "16M"
with running_server():
    editors = []
    for place in range(32):
        editor = Editor()
        editor.send("request")
        editor.expect(f"ok waiting {place}" if place else "ok in-control")
        editors.append(editor)

    one_too_many = Editor()
    one_too_many.expect("bye server full")
    assert one_too_many.receive() == ""

    editors[0].close()
    editors[1].expect("granted")
    time.sleep(1)
    newcomer = Editor()
    newcomer.send("request")
    newcomer.expect("ok waiting 31")
