// What is logged as a take, and how the log is read.
import server/scenarios { close, wait }
import ../main { line_up, receive, send, start_tape, wait_until, with_server }

test "a recording is logged once, when it ends, however it ends" with scenarios {
  ending = each("stop\n", "play\n", "cue 05:00:00;00 0\n", "release\n", "")
  with_server(() => {
    line_up(["ann", "bo"])
    expect send("ann", "cue 00:00:59;00 0\n") == "ok cued 00:00:59;00\n"
    started_ms = start_tape("record", "ok recording 00:00:59;00")
    expect send("cy", "takes\ntake 1\n") == "ok takes 0\nerror no such take\n"
    wait_until(started_ms, 2020ms)
    if ending == "" { close("ann") } else { _ = send("ann", ending) }

    logged = "ok takes 1\nok take 1 00:00:59;00 00:01:01;02 60\n"
    expect send("cy", "takes\ntake 1\n") == logged
    wait(10s)
    if ending != "" { close("ann") }
    close("bo")
    expect send("cy", "takes\ntake 1\n") == logged
  })
}

test "a second record carries a take on, and an edit ends it" with scenarios {
  with_server(() => {
    line_up(["ann", "bo"])
    expect send("ann", "cue 00:00:59;00 0\n") == "ok cued 00:00:59;00\n"
    started_ms = start_tape("record", "ok recording 00:00:59;00")
    wait_until(started_ms, 1020ms)
    expect send("ann", "record\ntakes\n") == "ok recording 00:01:00;02\nok takes 0\n"
    wait_until(started_ms, 2020ms)
    expect send("ann", "edit 05:00:00;00 05:00:01;00 2589408\ntake 1\n")
      == "ok prerolling 05:00:00;00\nok take 1 00:00:59;00 00:01:01;02 60\n"
    wait(1m)
    expect send("ann", "status\n").starts_with("ok prerolling ")

    position = send("ann", "stop\n").trim_prefix("ok stopped ").trim()
    expect send("ann", "record\nstop\ntakes\n")
      == "ok recording {position}\nok stopped {position}\nok takes 1\n"
  })
}

test "takes are numbered across editors, and count more than a day's frames" with scenarios {
  with_server(() => {
    line_up(["bo", "ann"])
    expect send("bo", "record\n") == "ok recording 00:00:00;00\n"
    close("bo")
    expect receive("ann") == "granted\n"
    expect send("ann", "cue 01:00:00;00 0\n") == "ok cued 01:00:00;00\n"
    wait_until(start_tape("record", "ok recording 01:00:00;00"), 25h)
    expect send("ann", "stop\ntake 2\n")
      == "ok stopped 02:00:00;02\nok take 2 01:00:00;00 02:00:00;02 2697302\n"
  })
}

test "only the latest 1,000 takes are kept, and anyone may ask about them" with scenarios {
  with_server(() => {
    line_up(["ann", "bo"])
    for number in 1..=1001 {
      expect send("ann", "edit 00:00:01;00 00:00:01;01 0\n")
        == "ok recording 00:00:01;00\nfinished take {number} 00:00:01;00 00:00:01;01 1\n"
    }

    expect send("cy", "take 1\n") == "error no such take\n"
    expect send("cy", "\n") == "error unknown command\n"
    expect send("cy", "takes\n") == "ok takes 1001\n"
    expect send("cy", "take 2\n") == "ok take 2 00:00:01;00 00:00:01;01 1\n"
    expect send("cy", "take 0\ntake 1002\ntake 99999999999999999999\n")
      == "error no such take\n".repeat(3)
    expect send("cy", "take\ntake -1\ntake 2 3\n") == "error usage: take NUMBER\n".repeat(3)
  })
}
