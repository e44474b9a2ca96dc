// What clients are told when the server shuts down, and what a restart forgets.
import server/scenarios { checkpoint, send_sigterm, start, write_bytes }
import ../main { line_up, receive, send, start_tape, wait_until, with_server }

test "a shutdown says goodbye to a client that's partway through a line" with scenarios {
  size = each(1, 300)
  with_server(() => {
    line_up(["ann"])
    expect send("ann", " ".repeat(size)) == ""
    since = checkpoint()
    send_sigterm()
    expect write_bytes("ann", "", 5s).bytes() == "bye shutting down\n"
    expect since.exit_codes() == [0]
  })
}

test "a shutdown doesn't wait for an idle client" with scenarios {
  with_server(() => {
    expect send("ann", "request\n") == "ok in-control\n"
    since = checkpoint()
    send_sigterm()
    expect since.exit_codes() == [0]
    elapsed_ms = checkpoint().at - since.at
    expect elapsed_ms < 1000
    expect receive("ann") == "bye shutting down\n"
  })
}

test "a shutdown in an edit sends only its goodbye, and a restart begins afresh" with scenarios {
  with_server(() => {
    line_up(["ann", "bo"])
    expect send("ann", "edit 00:00:10;00 00:00:10;05 0\n") == "ok recording 00:00:10;00\n"
    expect receive("ann") == "finished take 1 00:00:10;00 00:00:10;05 5\n"
    wait_until(start_tape("edit 01:00:00;00 01:01:00;02 0", "ok recording 01:00:00;00"), 1s)

    since = checkpoint()
    send_sigterm()
    for name in ["ann", "bo"] {
      reply = write_bytes(name, "", 1s)
      expect reply.bytes() == "bye shutting down\n" and reply.is_closed()
    }

    expect since.exit_codes() == [0]

    start([])
    expect send("cy", "status\ntakes\ntake 1\n")
      == "ok stopped 00:00:00;00 not-in-line\nok takes 0\nerror no such take\n"
  })
}
