// Joining and leaving the line, how control passes, and who is refused.
import tasks
import server/scenarios { close, wait }
import ../main { line_up, receive, send, start_tape, wait_until, with_server }

test "the first to ask gets control, and the others line up" with scenarios {
  with_server(() => {
    expect send("ann", "request\n") == "ok in-control\n"
    expect send("bo", "request\n") == "ok waiting 1\n"
    expect send("cy", "request\r\n") == "ok waiting 2\n"

    // Asking again changes nothing.
    expect send("bo", "request\n") == "ok waiting 1\n"
    expect send("ann", "request\n") == "ok in-control\n"
  })
}

test "clients that ask at once each get a different place" with scenarios {
  with_server(() => {
    replies = simulate(only: [], () => tasks.map_index(3, i => send("client-{i}", "request\n")))
    expect replies.sorted() == ["ok in-control\n", "ok waiting 1\n", "ok waiting 2\n"]
  })
}

test "a release passes control on, and asking again goes to the back" with scenarios {
  with_server(() => {
    line_up(["ann", "bo", "cy"])
    expect send("ann", "release\nrequest\n") == "ok not-in-line\nok waiting 2\n"
    expect receive("bo") == "granted\n"
    expect receive("cy") == ""
    expect send("bo", "request\n") == "ok in-control\n"
    expect send("cy", "request\n") == "ok waiting 1\n"
  })
}

test "a disconnect passes control on, even partway through a command" with scenarios {
  with_server(() => {
    line_up(["ann", "bo"])
    expect send("ann", "rel") == ""
    close("ann")
    expect receive("bo") == "granted\n"
    expect send("bo", "request\n") == "ok in-control\n"
  })
}

test "those behind a client that leaves the line move up" with scenarios {
  with_server(() => {
    line_up(["ann", "bo", "cy", "di"])
    expect send("bo", "release\n") == "ok not-in-line\n"
    expect send("di", "request\n") == "ok waiting 2\n"
    close("cy")
    expect send("stranger", "release\n") == "ok not-in-line\n"
    expect send("di", "request\n") == "ok waiting 1\n"
    expect send("ann", "request\n") == "ok in-control\n"
  })
}

test "the notice of control comes once, and before any reply that depends on it" with scenarios {
  with_server(() => {
    line_up(["ann", "bo"])
    (_, heard) = simulate(
      only: [],
      () => tasks.all(() => send("ann", "release\n"), () => send("bo", "request\n")),
    )
    transcript = heard + receive("bo")
    expect transcript is "granted\nok in-control\n" | "ok waiting 1\ngranted\n"
  })
}

test "a client that isn't in control is refused, and told its place" with scenarios {
  command = each(
    "cue 02:00:00;00 0\n",
    "play\n",
    "stop\n",
    "record\n",
    "edit 02:00:00;00 02:00:10;00 0\n",
    "trim +1\n",
  )
  with_server(() => {
    expect send("stranger", command) == "refused not-in-line\n"  // A free deck has to be asked for.
    line_up(["ann", "bo", "cy"])
    expect send("ann", "cue 01:00:00;00 0\n") == "ok cued 01:00:00;00\n"
    expect send("bo", command) == "refused waiting 1\n"
    expect send("cy", command) == "refused waiting 2\n"
    expect send("stranger", command) == "refused not-in-line\n"
    expect send("ann", "status\n") == "ok cued 01:00:00;00 in-control\n"

    expect send("ann", "release\n{command}") == "ok not-in-line\nrefused not-in-line\n"
    expect send("bo", "status\n") == "granted\nok stopped 01:00:00;00 in-control\n"
  })
}

test "the deck rolls until its controller leaves, and then stops where it is" with scenarios {
  (command, mode) = each(("play", "playing"), ("record", "recording"))
  does_disconnect = each(false, true)
  with_server(() => {
    line_up(["ann", "bo"])
    expect send("ann", "cue 01:01:00;02 30\n") == "ok cued 01:00:59;00\n"
    started_ms = start_tape(command, "ok {mode} 01:00:59;00")

    // Someone else's coming and going doesn't stop it.
    expect send("cy", "request\nrelease\n") == "ok waiting 2\nok not-in-line\n"
    close("cy")

    wait_until(started_ms, 2020ms)  // This is the middle of frame 60.
    if does_disconnect { close("ann") } else { _ = send("ann", "release\n") }
    expect receive("bo") == "granted\n"
    wait(10s)
    expect send("bo", "status\n") == "ok stopped 01:01:01;02 in-control\n"
  })
}

test "whatever fails, the deck is stopped and free once its editors have gone" with scenarios {
  with_server(() => {
    simulate(() => {
      _ = tasks.map_index(2, i => send("editor-{i}", "request\nrecord\n"))
      for i in 0..2 { close("editor-{i}") }
    })

    wait(1s)
    expect send("ann", "request\n") == "ok in-control\n"
    expect send("ann", "status\n").starts_with("ok stopped ")
  })
}
