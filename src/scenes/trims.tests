// Moving an edit's OUT while it runs.
import server/scenarios { checkpoint, close, wait }
import ../main {
  line_up, receive, receive_by, record_through, send, start_tape, wait_until, with_server,
}

test "trims add up across a dropped label, and it's still one take" with scenarios {
  with_server(() => {
    line_up(["ann", "bo"])
    started_ms = start_tape("edit 01:00:58;00 01:00:59;29 30", "ok prerolling 01:00:57;00")
    wait_until(started_ms, 2020ms)
    expect send("ann", "trim +1\ntrim +30\n") == "ok out 01:01:00;02\nok out 01:01:01;02\n"
    wait_until(started_ms, 3520ms)
    expect send("bo", "status\n") == "ok recording 01:01:00;17 waiting 1\n"
    expect receive_by("ann", started_ms, 4100ms) == "finished take 1 01:00:58;00 01:01:01;02 90\n"
    expect send("ann", "takes\n") == "ok takes 1\n"
  })
}

test "an edit that's trimmed earlier is announced at its new OUT, and not at its old one"
    with scenarios {
  with_server(() => {
    line_up(["ann", "bo"])
    started_ms = start_tape("edit 00:10:00;00 00:11:00;02 0", "ok recording 00:10:00;00")
    wait_until(started_ms, 1020ms)
    expect send("ann", "trim -1740\n") == "ok out 00:10:02;00\n"
    expect receive_by("ann", started_ms, 2100ms) == "finished take 1 00:10:00;00 00:10:02;00 60\n"
    wait(2m)
    expect send("ann", "status\n") == "ok stopped 00:10:02;00 in-control\n"
  })
}

test "an edit that replaces a trimmed one is the only one announced" with scenarios {
  with_server(() => {
    line_up(["ann", "bo"])
    lines = "edit 00:00:10;00 00:00:11;00 30\ntrim +300\nedit 00:00:59;29 00:01:00;03 30\n"
    started_ms = checkpoint().at
    expect send("ann", lines)
      == "ok prerolling 00:00:09;00\nok out 00:00:21;00\nok prerolling 00:00:58;29\n"
    expect receive_by("ann", started_ms, 1100ms) == "finished take 1 00:00:59;29 00:01:00;03 2\n"
    wait(15s)
    expect send("ann", "takes\n") == "ok takes 1\n"
  })
}

test "a trim keeps an edit between one frame and 12 hours, through midnight" with scenarios {
  with_server(() => {
    line_up(["ann", "bo"])
    started_ms = start_tape("edit 23:59:59;28 00:00:00;03 300", "ok prerolling 23:59:49;28")
    expect send("ann", "trim -5\ntrim +1294700\ntrim +99999999999999999999\n")
      == "error an edit runs from one frame to 12 hours\n".repeat(3)
    expect send("ann", "trim -0\n") == "ok out 00:00:00;03\n"
    expect send("ann", "trim +1294699\n") == "ok out 11:59:59;28\n"
    expect send("ann", "trim -1294703\n") == "ok out 23:59:59;29\n"
    expect receive_by("ann", started_ms, 10_100ms) == "finished take 1 23:59:59;28 23:59:59;29 1\n"
  })
}

test "a trim that's refused or malformed leaves the edit alone" with scenarios {
  with_server(() => {
    line_up(["ann", "bo"])
    started_ms = start_tape("edit 00:00:10;00 00:00:11;00 30", "ok prerolling 00:00:09;00")
    expect send("bo", "trim +30\ntrim +99999999999999999999\n") == "refused waiting 1\n".repeat(2)
    for name in ["ann", "bo"] {
      expect send(name, "trim\ntrim 30\ntrim +\ntrim + 30\ntrim +-3\ntrim +1.5\ntrim +1 +1\n")
        == "error usage: trim +FRAMES or -FRAMES\n".repeat(7)
    }

    expect receive_by("ann", started_ms, 2100ms) == "finished take 1 00:00:10;00 00:00:11;00 30\n"
  })
}

test "a trim with no edit in progress is an error, and a recording goes on" with scenarios {
  with_server(() => {
    line_up(["ann", "bo"])
    expect send("ann", "trim +1\ntrim +99999999999999999999\n")
      == "error no edit in progress\n".repeat(2)
    record_through(() => {
      expect send("ann", "trim +1\n") == "error no edit in progress\n"
    })
  })
}

test "a disconnect cuts a trimmed edit short, and the next editor can't trim it" with scenarios {
  with_server(() => {
    line_up(["ann", "bo"])
    started_ms = start_tape("edit 00:00:10;00 00:00:11;00 0", "ok recording 00:00:10;00")
    expect send("ann", "trim +060\n") == "ok out 00:00:13;00\n"
    wait_until(started_ms, 2020ms)
    close("ann")
    expect receive("bo") == "granted\n"
    expect send("bo", "trim +1\n") == "error no edit in progress\n"
    expect send("bo", "take 1\n") == "ok take 1 00:00:10;00 00:00:12;00 60\n"
    wait(1m)
    expect receive("bo") == ""
  })
}

test "a trim can't take back what's recorded, or restart an edit that has finished" with scenarios {
  with_server(() => {
    line_up(["ann", "bo"])
    started_ms = start_tape("edit 00:00:10;00 00:00:13;00 0", "ok recording 00:00:10;00")
    wait_until(started_ms, 2020ms)
    expect send("ann", "status\ntrim -30\ntrim -89\n")
      == "ok recording 00:00:12;00 in-control\n"
        + "error the tape has already reached that frame\n".repeat(2)

    logged = "take 1 00:00:10;00 00:00:13;00 90"
    expect receive_by("ann", started_ms, 3100ms) == "finished {logged}\n"
    expect send("ann", "trim +300\ntrim +0\n") == "error no edit in progress\n".repeat(2)
    wait(1m)
    expect send("ann", "status\ntake 1\n") == "ok stopped 00:00:13;00 in-control\nok {logged}\n"
  })
}
