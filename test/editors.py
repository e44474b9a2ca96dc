"""What the scripts share: the built server, and editors that talk to it on real sockets."""
import contextlib
import os
import resource
import socket
import subprocess
import sys
import time

PORT = int(os.environ["PORT"])


class Editor:
    def __init__(self):
        self.socket = socket.create_connection(("127.0.0.1", PORT), timeout=30)
        self.input = self.socket.makefile()

    def send(self, line):
        self.socket.sendall(f"{line}\n".encode())

    def receive(self):
        return self.input.readline()

    def expect(self, expected):
        line = self.receive()
        assert line == f"{expected}\n", f"expected {expected!r}, but got {line!r}"

    def close(self):
        self.input.close()
        self.socket.close()


def look(onlooker):
    onlooker.send("status")
    onlooker.expect("ok stopped 00:00:00;00 not-in-line")


def new_onlooker():
    onlooker = Editor()
    look(onlooker)
    return onlooker


def let_time_pass(onlooker):
    """Makes whoever asks next plainly later, even on a slow machine.

    Requests that come within milliseconds of each other are a tie, which the server may read in
    any order. This gives it half a second in which it's seen to be running.
    """
    for _ in range(50):
        look(onlooker)
        time.sleep(0.01)


def place_told(editor):
    reply = editor.receive()
    return 0 if reply == "ok in-control\n" else int(reply.removeprefix("ok waiting "))


def allow_connections(count):
    """Lets this script and its server open that many sockets, or else skips the script."""
    files_needed = count + 1000
    _, max_files = resource.getrlimit(resource.RLIMIT_NOFILE)
    if max_files != resource.RLIM_INFINITY and max_files < files_needed:
        with open(os.environ["SKIP_FILE"], "w") as reason:
            reason.write(f"a process may open only {max_files} files")
        sys.exit(0)
    resource.setrlimit(resource.RLIMIT_NOFILE, (files_needed, max_files))


@contextlib.contextmanager
def running_server(log=None):
    server = subprocess.Popen(
        [os.environ["PROGRAM"], "--listen", f"127.0.0.1:{PORT}"], stdout=subprocess.PIPE, stderr=log
    )
    try:
        assert server.stdout.readline().startswith(b"listening on ")
        yield server
    finally:
        server.kill()
        server.wait()
