// These tests run the real main on a simulated network and clock, so a wait takes no time and a
// race can be repeated.
import tasks
import server/scenarios { checkpoint, send_sigterm, write_bytes }

fn with_server(scenario: fn()) {
  scenarios.run(main, settings: ["--listen", "127.0.0.1:8090"], scenario)
}

// Sends text on the named connection, which stays open, and returns what arrives within a second.
fn send(connection: Str, text: Str) -> Text {
  write_bytes(connection, text, 1s).bytes().utf8_lossy()
}

fn receive(connection: Str) -> Text { send(connection, "") }

test "the first to ask gets control, and the others line up" with scenarios {
  with_server(() => {
    expect send("ann", "request\n") == "ok in-control\n"
    expect send("bo", "request\n") == "ok waiting 1\n"
    expect send("cy", "request\r\n") == "ok waiting 2\n"

    // Asking again changes nothing.
    expect send("bo", "request\n") == "ok waiting 1\n"
    expect send("ann", "request\n") == "ok in-control\n"
  })
}

test "clients that ask at once each get a different place" with scenarios {
  with_server(() => {
    replies = simulate(only: [], () => tasks.map_index(3, i => send("client-{i}", "request\n")))
    expect replies.sorted() == ["ok in-control\n", "ok waiting 1\n", "ok waiting 2\n"]
  })
}

test "a stranger that sends something other than a command is disconnected" with scenarios {
  with_server(() => {
    reply = write_bytes("stranger", "EHLO example\nrequest\n", 1s)
    expect reply.bytes() == "error unknown command\n"
    expect reply.is_closed()
    expect send("ann", "request\n") == "ok in-control\n"
  })
}

test "a line may have 256 bytes, and no more" with scenarios {
  with_server(() => {
    expect send("ann", "request".pad_end(256) + "\n") == "ok in-control\n"
    reply = write_bytes("bo", "request".pad_end(257) + "\n", 1s)
    expect reply.bytes() == "bye line too long\n"
    expect reply.is_closed()
  })
}

test "a shutdown doesn't wait for an idle client" with scenarios {
  with_server(() => {
    expect send("ann", "request\n") == "ok in-control\n"
    since = checkpoint()
    send_sigterm()
    expect since.exit_codes() == [0]
    elapsed_ms = checkpoint().at - since.at
    expect elapsed_ms < 1000
    expect receive("ann") == "bye shutting down\n"
  })
}
