// Who is dropped for being silent, slow or behind with their replies, and who is kept.
import server/scenarios { wait, write_bytes }
import ../main { line_up, receive, send, start_tape, wait_until, with_server }

test "a silent client keeps its control or its place, but an onlooker is dropped" with scenarios {
  with_server(() => {
    line_up(["ann", "bo", "onlooker"])
    expect send("onlooker", "release\n") == "ok not-in-line\n"
    wait(2h)
    expect receive("onlooker") == "bye idle\n"
    expect send("ann", "release\n") == "ok not-in-line\n"
    expect receive("bo") == "granted\n"
  })
}

test "a stray key doesn't end a recording" with scenarios {
  with_server(() => {
    line_up(["ann", "bo"])
    started_ms = start_tape("record", "ok recording 00:00:00;00")
    expect send("ann", " ") == ""
    wait(10m)
    expect receive("ann") == "" and receive("bo") == ""
    expect send("bo", "status\n").words().list() is ["ok", "recording", _, "waiting", "1"]

    wait_until(started_ms, 610_020ms)  // This is in frame 18,282.
    expect send("ann", "stop\n") == "ok stopped 00:10:10;00\n"
  })
}

test "a waiting client may take hours over a line, and is granted control partway" with scenarios {
  with_server(() => {
    line_up(["ann"])
    expect send("bo", "request\nst") == "ok waiting 1\n"
    wait(2h)
    expect send("bo", "a") == ""
    wait(2h)
    expect send("ann", "release\n") == "ok not-in-line\n"
    expect receive("bo") == "granted\n"
    wait(2h)
    expect send("bo", "tus\n") == "ok stopped 00:00:00;00 in-control\n"
  })
}

test "a client that isn't in line is dropped if it stalls in a line for a minute" with scenarios {
  (earlier_lines, replies) = each(
    ("", ""),
    ("play\n", "refused not-in-line\n"),
    ("request\nrelease\n", "ok in-control\nok not-in-line\n"),
  )
  with_server(() => {
    expect send("dee", "{earlier_lines}req") == replies
    wait(57s)
    expect receive("dee") == ""
    wait(3s)
    expect receive("dee") == "bye idle\n"
  })
}

// With Bo next in line, Ann sends the line 8,000 times, and reads nothing for five minutes.
fn send_and_stop_reading(line: Str) {
  line_up(["ann", "bo"])
  _ = write_bytes("ann", "{line}\n".repeat(8000), 0s)
  expect send("bo", "request\n") == "ok waiting 1\n"
  wait(5m)
}

test "a controller that leaves the replies to its commands unread loses control" with scenarios {
  with_server(() => {
    send_and_stop_reading("status")
    expect receive("bo") == "granted\n"
  })
}

test "a controller that leaves the errors for its overlong lines unread keeps control"
    with scenarios {
  with_server(() => {
    send_and_stop_reading("status".pad_end(257))
    expect receive("bo") == ""
  })
}
