// Lines that are over 256 bytes, arrive in pieces or never end.
import server/scenarios { close, wait, write_bytes }
import ../main { line_up, receive, record_through, send, with_server }

test "a line may have 256 bytes, and no more" with scenarios {
  with_server(() => {
    expect send("ann", "request".pad_end(256) + "\n") == "ok in-control\n"
    reply = write_bytes("bo", "request".pad_end(257) + "\n", 1s)
    expect reply.bytes() == "bye line too long\n"
    expect reply.is_closed()
  })
}

test "an overlong line gets an error, and the next line is read as usual" with scenarios {
  with_server(() => {
    line_up(["ann", "bo"])
    expect send("ann", "cue 01:01:00;02 5\n") == "ok cued 01:00:59;25\n"
    expect send("ann", "x".repeat(257) + "\n") == "error line too long\n"
    expect send("ann", "status".pad_end(256) + "\r\n") == "ok cued 01:00:59;25 in-control\n"
  })
}

test "a paste doesn't end a recording, and neither end of it is run" with scenarios {
  with_server(() => {
    line_up(["ann", "bo"])
    expect send("ann", "record\n") == "ok recording 00:00:00;00\n"
    spaces = " ".repeat(1_000_000)
    replies = send("ann", "stop{spaces[..300]}\n{spaces}release\nstatus\n")
    expect replies.starts_with("error line too long\nerror line too long\nok recording ")
    expect replies.ends_with(" in-control\n") and replies.count("\n") == 3
    expect receive("bo") == ""
  })
}

test "a client that has left the line is disconnected for an overlong line" with scenarios {
  with_server(() => {
    reply = write_bytes("ann", "request\nrelease\n{"x".repeat(257)}\n", 1s)
    expect reply.bytes() == "ok in-control\nok not-in-line\nbye line too long\n"
    expect reply.is_closed()
  })
}

test "a recording goes on when another client is thrown out" with scenarios {
  with_server(() => record_through(() => {
    expect send("cy", "request\nrelease\n") == "ok waiting 2\nok not-in-line\n"
    expect send("cy", "stop".pad_end(257) + "\n") == "bye line too long\n"
    expect send("di", "request\n") == "ok waiting 2\n"
  }))
}

test "a client is granted control partway through a line, short or overlong" with scenarios {
  with_server(() => {
    line_up(["ann", "bo"])
    expect send("cy", "request\n") == "ok waiting 2\n"
    expect send("bo", "sta") == ""
    expect send("cy", "x".repeat(300)) == ""
    expect send("ann", "release\n") == "ok not-in-line\n"
    expect receive("bo") == "granted\n"
    expect send("bo", "tus\n") == "ok stopped 00:00:00;00 in-control\n"
    expect send("bo", "release\n") == "ok not-in-line\n"
    expect receive("cy") == "granted\n"
    expect send("cy", "play\n") == "error line too long\n"
    expect send("cy", "status\n") == "ok stopped 00:00:00;00 in-control\n"
  })
}

test "a command that a disconnect cuts short isn't carried out" with scenarios {
  with_server(() => {
    line_up(["ann", "bo"])
    expect send("ann", "cue 01:00:00;00 15") == ""  // The preroll was to be 150.
    close("ann")
    expect receive("bo") == "granted\n"
    expect send("bo", "status\n") == "ok stopped 00:00:00;00 in-control\n"
  })
}

test "a close partway through an overlong line is a disconnect" with scenarios {
  with_server(() => {
    line_up(["ann", "bo"])
    expect send("ann", "record\n") == "ok recording 00:00:00;00\n"
    expect send("ann", "x".repeat(300)) == ""
    close("ann")
    expect receive("bo") == "granted\n"
    expect send("bo", "status\n").words().list() is ["ok", "stopped", _, "in-control"]
  })
}

// With 250 spaces, `status` is the longest line that's read, and with 251 it's too long.
table Piece   | text: Str | count: Size {
  status      | "status"  | 1
  line_feed   | "\n"      | 1
  crlf        | "\r\n"    | 1
  lone_return | "\r"      | 1
  space       | " "       | 1
  full_pad    | " "       | 250
  long_pad    | " "       | 251
  paste       | " "       | 70_000
}

// What happens after a piece is typed. It may go out with the next, or else be sent at once.
type Sequel = hold | send | send_and_stall | send_and_pass_control

type Typing = List<(Piece, Sequel)> where it.size <= 30

fn reply_to(line: Str, standing: Str) -> Text {
  if line.trim_suffix("\r").size > 256 { return "error line too long\n" }
  if line.trim() != "status" { return "error unknown command\n" }
  "ok stopped 00:00:00;00 {standing}\n"
}

test "a client in line gets one reply for each line, however it's cut up" (typing: Typing)
    with scenarios {
  with_server(() => {
    line_up(["ann", "bo"])
    ending: List<(Piece, Sequel)> = [(:line_feed, :hold), (:status, :hold), (:line_feed, :send)]
    var line = "", unsent = "", replies = "", standing = "waiting 1"
    for (piece, sequel) in typing + ending {
      text = piece.text.repeat(piece.count)
      unsent.add(text)
      line.add(text)
      if line.strip_suffix("\n") is some(whole_line) {
        replies.add(reply_to(whole_line, standing))
        line.clear()
      }

      if sequel is :hold { continue }
      expect send("bo", replace(edit unsent, "")) == replace(edit replies, "")
      if sequel is :send_and_stall { wait(10m) }
      if sequel is :send_and_pass_control and standing != "in-control" {
        close("ann")
        expect receive("bo") == "granted\n"
        standing = "in-control"
      }
    }
  })
}
