// How an edit runs, is announced or is cut short.
import server/scenarios { close, wait }
import ../main { line_up, receive, send, start_tape, wait_until, with_server }

test "an hour after an edit, the deck is still on OUT, and its take is in the log" with scenarios {
  with_server(() => {
    line_up(["ann", "bo"])
    wait_until(start_tape("edit 01:01:00;02 01:01:02;00 60", "ok prerolling 01:00:58;00"), 4s)
    expect receive("ann") == "finished take 1 01:01:00;02 01:01:02;00 58\n"
    wait(1h)
    expect send("ann", "status\n") == "ok stopped 01:01:02;00 in-control\n"
    expect send("bo", "take 1\n") == "ok take 1 01:01:00;02 01:01:02;00 58\n"
  })
}

test "an edit runs through midnight, and is announced partway through a line" with scenarios {
  (typed, rest, reply) = each(
    (copy "sta", "tus", "ok stopped 00:00:00;03 in-control"),
    ("x".repeat(300), "stop", "error line too long"),
  )
  with_server(() => {
    line_up(["ann", "bo"])
    expect send("ann", "edit 23:59:59;28 00:00:00;03 0\n") == "ok recording 23:59:59;28\n"
    expect send("ann", typed) == "finished take 1 23:59:59;28 00:00:00;03 5\n"
    expect send("ann", "{rest}\n") == "{reply}\n"
    expect send("ann", "edit 00:00:00;01 00:00:00;02 3\n") == "ok prerolling 23:59:59;28\n"
    expect receive("ann") == "finished take 2 00:00:00;01 00:00:00;02 1\n"
  })
}

test "an edit may last 12 hours, and nothing that's refused disturbs it" with scenarios {
  with_server(() => {
    line_up(["ann", "bo"])
    started_ms = start_tape("edit 01:00:00;00 13:00:00;00 0", "ok recording 01:00:00;00")
    for name in ["ann", "bo"] {
      for points in [
        "01:00:00;00 13:00:00;01",
        "01:00:10;00 01:00:00;00",
        "01:00:00;00 01:00:00;00",
      ] {
        expect send(name, "edit {points} 0\n") == "error an edit runs from one frame to 12 hours\n"
      }

      expect send(name, "edit 01:00:00;00 01:01:00;00 x\n")
        == "error drop-frame timecode skips that label\n"
      expect send(name, "edit 01:00:00;00 01:00:10;00\n") == "error usage: edit IN OUT PREROLL\n"
    }

    expect send("bo", "edit 02:00:00;00 02:00:10;00 0\nrecord\nstop\n")
      == "refused waiting 1\n".repeat(3)
    wait_until(started_ms, 12h - 2s)
    expect receive("ann") == ""
    wait_until(started_ms, 12h)
    expect receive("ann") == "finished take 1 01:00:00;00 13:00:00;00 1294704\n"
  })
}

test "a short edit that replaces a long one is announced on time, to its own editor"
    with scenarios {
  does_control_pass = each(false, true)
  with_server(() => {
    line_up(["bo", "ann"])
    expect send("bo", "edit 01:00:00;00 01:00:01;00 300\n") == "ok prerolling 00:59:50;00\n"
    if does_control_pass {
      expect send("bo", "release\n") == "ok not-in-line\n" and receive("ann") == "granted\n"
    }

    (editor, other) = if does_control_pass { ("ann", "bo") } else { ("bo", "ann") }
    expect send(editor, "edit 02:00:00;00 02:00:00;15 0\n") == "ok recording 02:00:00;00\n"
    expect receive(editor) == "finished take 1 02:00:00;00 02:00:00;15 15\n"
    wait(30s)
    expect receive(editor) == "" and receive(other) == ""
  })
}

test "a disconnect cuts an edit short, and the next editor plays through its OUT" with scenarios {
  with_server(() => {
    line_up(["ann", "bo"])
    wait_until(start_tape("edit 00:10:00;00 00:11:00;02 30", "ok prerolling 00:09:59;00"), 3020ms)
    close("ann")
    expect receive("bo") == "granted\n"
    expect send("bo", "take 1\n") == "ok take 1 00:10:00;00 00:10:02;00 60\n"
    expect send("bo", "play\n") == "ok playing 00:10:02;00\n"
    wait(2m)
    expect receive("bo") == ""
    expect send("bo", "status\n").starts_with("ok playing ")
    expect send("bo", "takes\n") == "ok takes 1\n"
  })
}

test "record is an error in a preroll, and play rolls on past IN and OUT" with scenarios {
  with_server(() => {
    line_up(["ann", "bo"])
    started_ms = start_tape("edit 00:00:10;00 00:00:11;00 30", "ok prerolling 00:00:09;00")
    wait_until(started_ms, 520ms)
    expect send("ann", "record\nplay\n") == "error edit in progress\nok playing 00:00:09;15\n"
    wait_until(started_ms, 3020ms)
    expect send("ann", "status\ntakes\n") == "ok playing 00:00:12;00 in-control\nok takes 0\n"
  })
}

test "an edit that's cut short logs what it recorded, and nothing of it happens later"
    with scenarios {
  (command, reply, mode) = each(
    ("stop", "ok stopped 00:00:11;00", "stopped"),
    ("cue 00:00:11;00 0", "ok cued 00:00:11;00", "cued"),
    ("play", "ok playing 00:00:11;00", "playing"),
    ("edit 00:00:10;00 00:00:12;00 2589408", "ok prerolling 00:00:10;00", "prerolling"),
    ("release", "ok not-in-line", "stopped"),
  )
  with_server(() => {
    line_up(["ann"])
    wait_until(start_tape("edit 00:00:10;00 00:00:12;00 30", "ok prerolling 00:00:09;00"), 2020ms)
    expect send("ann", "record\n{command}\n") == "error edit in progress\n{reply}\n"
    wait(30s)
    expect send("ann", "takes\ntake 1\n") == "ok takes 1\nok take 1 00:00:10;00 00:00:11;00 30\n"
    expect send("ann", "status\n").starts_with("ok {mode} ")
  })
}
