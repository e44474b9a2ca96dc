// Where a cue parks the deck, and what's wrong with a bad one.
import server/scenarios
import ../main { line_up, send, with_server }

test "a cue parks the deck its preroll before the cue point" with scenarios {
  with_server(() => {
    expect send("ann", "status\n") == "ok stopped 00:00:00;00 not-in-line\n"
    line_up(["ann", "bo"])
    expect send("ann", "cue 01:01:02;00 150\n") == "ok cued 01:00:56;28\n"
    expect send("bo", "status\n") == "ok cued 01:00:56;28 waiting 1\n"
    expect send("ann", "stop\n") == "ok stopped 01:00:56;28\n"
  })
}

test "a bad cue says what's wrong, and leaves the deck and the connection alone" with scenarios {
  (arguments, message) = each(
    ("01:00:00;00", "usage: cue HH:MM:SS;FF PREROLL"),
    ("01:00:00;00 5 5", "usage: cue HH:MM:SS;FF PREROLL"),
    ("01:00:00:00 5", "a drop-frame timecode is written HH:MM:SS;FF"),
    ("24:00:00;00 5", "a timecode runs from 00:00:00;00 to 23:59:59;29"),
    ("01:01:00;01 5", "drop-frame timecode skips that label"),
    ("01:00:00;00 -1", "a preroll is a whole number of frames"),
    ("01:00:00;00 1.5", "a preroll is a whole number of frames"),
    ("01:00:00;00 9223372036854775808", "the preroll is too large"),
    ("01:00:00;00 99999999999999999999", "the preroll is too large"),
  )
  with_server(() => {
    expect send("ann", "cue {arguments}\n") == "error {message}\n"
    line_up(["ann"])
    expect send("ann", "cue {arguments}\n") == "error {message}\n"
    expect send("ann", "status\n") == "ok stopped 00:00:00;00 in-control\n"
  })
}
