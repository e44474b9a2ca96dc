"""What the scripts in test/ and slow/ share: the built server, and editors on real sockets."""
import contextlib
import os
import re
import resource
import socket
import subprocess
import sys
import tempfile
import time

PROGRAM = os.environ["PROGRAM"]
PORT = int(os.environ["PORT"])
CROWD = 2000


@contextlib.contextmanager
def running_server(memory=None, port=PORT):
    """Runs the server until the block ends, and expects that it stopped no connection's task.

    When memory runs out, it's luck whose task is stopped, so a check might not notice by itself.
    """
    command = [PROGRAM, "--listen", f"127.0.0.1:{port}"]
    environment = os.environ | ({"STET_MEMORY": memory} if memory else {})
    with tempfile.TemporaryFile("w+") as log:
        server = subprocess.Popen(command, env=environment, stdout=subprocess.PIPE, stderr=log)
        try:
            assert server.stdout.readline().startswith(b"listening on ")
            yield server
        finally:
            server.kill()
            server.wait()
            log.seek(0)
            logged = log.readlines()
            sys.stderr.writelines(logged)

    stops = [line for line in logged if line.startswith("task stopped")]
    assert not stops, stops[0]


def allow_connections(count):
    """Lets this script and its server open that many sockets, or else skips the script."""
    files_needed = count + 1000
    _, max_files = resource.getrlimit(resource.RLIMIT_NOFILE)
    if max_files != resource.RLIM_INFINITY and max_files < files_needed:
        with open(os.environ["SKIP_FILE"], "w") as reason:
            reason.write(f"a process may open only {max_files} files")
        sys.exit(0)
    resource.setrlimit(resource.RLIMIT_NOFILE, (files_needed, max_files))


class Editor:
    def __init__(self, port=PORT, timeout=30):
        self.socket = socket.create_connection(("127.0.0.1", port), timeout=timeout)
        self.input = self.socket.makefile()

    def send(self, line):
        self.socket.sendall(f"{line}\n".encode())

    def receive(self):
        """Returns the next line with its ending, or "" if the server has closed the connection."""
        return self.input.readline()

    def expect(self, expected):
        line = self.receive()
        assert line == f"{expected}\n", f"expected {expected!r}, but got {line!r}"

    def ask(self, line, expected):
        self.send(line)
        self.expect(expected)

    def expect_status(self, mode, standing, minute=r"\d\d:\d\d"):
        """Asks about a tape that has rolled by the real clock, so its frame isn't known."""
        self.send("status")
        line = self.receive()
        pattern = rf"ok {mode} {minute}:\d\d;\d\d {standing}\n"
        assert re.fullmatch(pattern, line), f"expected {pattern!r}, but got {line!r}"

    def close(self):
        self.input.close()
        self.socket.close()


def line_up(count, **options):
    """Connects that many editors to a fresh server. The first has control, and the rest wait."""
    editors = []
    for place in range(count):
        editors.append(Editor(**options))
        editors[-1].ask("request", f"ok waiting {place}" if place else "ok in-control")
    return editors


def new_onlooker():
    onlooker = Editor()
    look(onlooker)
    return onlooker


def look(onlooker):
    onlooker.ask("status", "ok stopped 00:00:00;00 not-in-line")


def let_time_pass(onlooker):
    """Makes whoever asks next plainly later, even on a slow machine.

    Requests that come within milliseconds of each other are a tie, which the server may read in
    any order. This gives it half a second in which it's seen to be running.
    """
    for _ in range(50):
        look(onlooker)
        time.sleep(0.01)


def ask_in_a_crowd(count):
    """Connects that many editors, which each send `request` and don't wait for the reply."""
    crowd = []
    for _ in range(count):
        crowd.append(Editor())
        crowd[-1].send("request")
    return crowd


def place_told(editor):
    """Reads the reply to `request`. The controller's place is 0."""
    reply = editor.receive()
    return 0 if reply == "ok in-control\n" else int(reply.removeprefix("ok waiting "))


def latecomer_goes_behind_a_crowd(latecomer, first_place, wait=let_time_pass):
    """Has a crowd of newcomers ask for control, and then an editor who was already connected."""
    crowd = ask_in_a_crowd(CROWD)
    wait(latecomer)
    latecomer.ask("request", f"ok waiting {first_place + CROWD}")
    assert sorted(map(place_told, crowd)) == list(range(first_place, first_place + CROWD))
