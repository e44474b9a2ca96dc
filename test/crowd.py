#!/usr/bin/env python3
"""Has a crowd of editors ask for control faster than the built server can answer them."""
import time

from editors import Editor, allow_connections, running_server

CROWD = 2000


def look(onlooker):
    onlooker.send("status")
    onlooker.expect("ok stopped 00:00:00;00 not-in-line")


def new_onlooker():
    onlooker = Editor()
    look(onlooker)
    return onlooker


def let_time_pass(onlooker):
    """Makes whoever asks next plainly later, even on a slow machine.

    Requests that come within milliseconds of each other are a tie, which the server may read in
    any order. This gives it half a second in which it's seen to be running.
    """
    for _ in range(50):
        look(onlooker)
        time.sleep(0.01)


def latecomer_goes_behind_a_crowd():
    latecomer = new_onlooker()
    crowd = []
    for _ in range(CROWD):
        crowd.append(Editor())
        crowd[-1].send("request")

    let_time_pass(latecomer)
    latecomer.send("request")
    latecomer.expect(f"ok waiting {CROWD}")


allow_connections(CROWD)
with running_server():
    latecomer_goes_behind_a_crowd()
