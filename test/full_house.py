#!/usr/bin/env python3
"""Fills the built server with as many editors as it admits, and passes the deck down the line."""
import os
import resource
import socket
import subprocess
import sys

EDITORS = 10_000
FILES_NEEDED = EDITORS + 1000

_, max_files = resource.getrlimit(resource.RLIMIT_NOFILE)
if max_files != resource.RLIM_INFINITY and max_files < FILES_NEEDED:
    with open(os.environ["SKIP_FILE"], "w") as reason:
        reason.write(f"a process may open only {max_files} files")
    sys.exit(0)
resource.setrlimit(resource.RLIMIT_NOFILE, (FILES_NEEDED, max_files))

port = int(os.environ["PORT"])


class Editor:
    def __init__(self):
        self.socket = socket.create_connection(("127.0.0.1", port), timeout=30)
        self.input = self.socket.makefile()

    def send(self, line):
        self.socket.sendall(f"{line}\n".encode())

    def expect(self, expected):
        line = self.input.readline()
        assert line == f"{expected}\n", f"expected {expected!r}, but got {line!r}"

    def close(self):
        self.input.close()
        self.socket.close()


server = subprocess.Popen(
    [os.environ["PROGRAM"], "--listen", f"127.0.0.1:{port}"], stdout=subprocess.PIPE
)
try:
    assert server.stdout.readline().startswith(b"listening on ")
    editors = []
    for place in range(EDITORS):
        editor = Editor()
        editor.send("request")
        editor.expect(f"ok waiting {place}" if place else "ok in-control")
        editors.append(editor)

    Editor().expect("bye server full")
    editors[-1].send("record")
    editors[-1].expect(f"refused waiting {EDITORS - 1}")

    # The first half take their turns.
    half = EDITORS // 2
    for place in range(half):
        editors[place].send("cue 00:01:00;02 1")
        editors[place].expect("ok cued 00:00:59;29")
        editors[place].close()
        editors[place + 1].expect("granted")

    # The rest leave all at once, apart from the last.
    for editor in editors[half:-1]:
        editor.close()
    editors[-1].expect("granted")
    editors[-1].send("status")
    editors[-1].expect("ok stopped 00:00:59;29 in-control")
finally:
    server.kill()
    server.wait()
