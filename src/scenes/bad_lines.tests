// Typos and other lines that aren't commands: whom they disconnect, and what they leave alone.
import server/scenarios { write_bytes }
import ../main { line_up, record_through, send, with_server }

test "a typo costs nobody their control or their place" with scenarios {
  with_server(() => {
    line_up(["ann", "bo"])
    expect send("ann", "relaese\nrequest\n") == "error unknown command\nok in-control\n"
    expect send("bo", "\nrequest\n") == "error unknown command\nok waiting 1\n"
  })
}

test "a bad line doesn't disturb a recording, whoever sends it" with scenarios {
  sender = each("ann", "bo", "stranger")
  (line, message) = each(
    (copy "stpo".bytes, "unknown command"),
    (copy "STOP".bytes, "unknown command"),
    (copy "stop now".bytes, "unknown command"),
    (copy "".bytes, "unknown command"),
    (concat(["stop", [0xff]]), "unknown command"),
    (copy "cue".bytes, "usage: cue HH:MM:SS;FF PREROLL"),
    (copy "cue 01:00:00:00 5".bytes, "a drop-frame timecode is written HH:MM:SS;FF"),
    (copy "cue 24:00:00;00 5".bytes, "a timecode runs from 00:00:00;00 to 23:59:59;29"),
    (copy "cue 01:01:00;00 5".bytes, "drop-frame timecode skips that label"),
    (copy "cue 01:00:00;00 x".bytes, "a preroll is a whole number of frames"),
    (copy "cue 01:00:00;00 9223372036854775808".bytes, "the preroll is too large"),
    (copy "edit 01:00:00;00 01:00:10;00".bytes, "usage: edit IN OUT PREROLL"),
    (copy "edit 01:00:10;00 01:00:00;00 0".bytes, "an edit runs from one frame to 12 hours"),
    (copy "trim -".bytes, "usage: trim +FRAMES or -FRAMES"),
    (copy "takes 1".bytes, "unknown command"),
    (copy "take +1".bytes, "usage: take NUMBER"),
  )
  with_server(() => record_through(() => {
    expect write_bytes(sender, concat([line, "\n"]), 1s).bytes() == "error {message}\n"
  }))
}

// The listener closes a connection that begins this way.
test "a web request pasted by the controller doesn't end a recording" with scenarios {
  with_server(() => record_through(() => {
    expect send("ann", "GET / HTTP/1.1\r\n") == "error unknown command\n"
  }))
}

test "a stranger that sends something other than a command is disconnected" with scenarios {
  greeting = each("EHLO example", "HELO mail", "")
  with_server(() => {
    reply = write_bytes("stranger", "{greeting}\nrequest\n", 1s)
    expect reply.bytes() == "error unknown command\n"
    expect reply.is_closed()
    expect send("ann", "request\n") == "ok in-control\n"
  })
}

test "a malformed command doesn't make a stranger an editor" with scenarios {
  (command, arguments) = each(
    ("cue", "HH:MM:SS;FF PREROLL"),
    ("edit", "IN OUT PREROLL"),
    ("trim", "+FRAMES or -FRAMES"),
    ("take", "NUMBER"),
  )
  with_server(() => {
    expect send("stranger", "{command}\n") == "error usage: {command} {arguments}\n"
    reply = write_bytes("stranger", "help\n", 1s)
    expect reply.bytes() == "error unknown command\n"
    expect reply.is_closed()
  })
}

test "a typo between turns doesn't disconnect an editor" with scenarios {
  with_server(() => {
    expect send("dee", "play\n") == "refused not-in-line\n"
    expect send("dee", "\nreqest\n") == "error unknown command\n".repeat(2)
    expect send("dee", "request\n") == "ok in-control\n"
    expect send("dee", "release\n") == "ok not-in-line\n"
    reply = write_bytes("dee", "\n", 1s)
    expect reply.bytes() == "error unknown command\n"
    expect not reply.is_closed()
  })
}

test "a trim of any size is a valid command, so a typo after it is forgiven" with scenarios {
  frames = each("+0", "-99999999999999999999")
  with_server(() => {
    expect send("dee", "trim {frames}\nhelp\nrequest\n")
      == "refused not-in-line\nerror unknown command\nok in-control\n"
  })
}
