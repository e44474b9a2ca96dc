// Many bad lines in a row, of which a client in line gets errors for only the first 101.
import tasks
import server/scenarios { wait, write_bytes }
import ../main { line_up, receive, receive_by, send, start_tape, with_server }

const unknown = "error unknown command\n"
const too_many = "error too many bad lines\n"

test "a paste whose errors nobody reads costs nobody their recording or their place"
    with scenarios {
  with_server(() => {
    line_up(["ann", "bo"])
    expect send("ann", "record\n") == "ok recording 00:00:00;00\n"
    early_for_ann = write_bytes("ann", "a line of text\n".repeat(10_000), 0s).bytes()
    early_for_bo = write_bytes("bo", "a line of text\n".repeat(50_000), 0s).bytes()
    wait(200s)
    expect send("cy", "request\n") == "ok waiting 2\n"
    expect early_for_ann.utf8_lossy() + receive("ann") == unknown.repeat(100) + too_many
    expect early_for_bo.utf8_lossy() + receive("bo") == unknown.repeat(100) + too_many
    expect send("ann", "status\n").words().list() is ["ok", "recording", _, "in-control"]
    expect send("bo", "status\n").words().list() is ["ok", "recording", _, "waiting", "1"]
  })
}

test "bad lines of every kind count toward the 100 that are answered" with scenarios {
  overlong = "x".repeat(257)
  with_server(() => {
    line_up(["ann", "bo"])
    lines = "\n".repeat(98) + "cue\n{overlong}\ntrim 5\n{overlong}\nstpo\ntake 1\nstpo\n"
    expect send("ann", lines)
      == unknown.repeat(98)
        + "error usage: cue HH:MM:SS;FF PREROLL\nerror line too long\n"
        + "{too_many}error no such take\n{unknown}"
  })
}

test "a refused command starts the count again, and out of line there's no count" with scenarios {
  with_server(() => {
    line_up(["ann", "bo"])
    expect send("bo", "\n".repeat(100) + "play\n" + "\n".repeat(100))
      == unknown.repeat(100) + "refused waiting 1\n" + unknown.repeat(100)
    expect send("bo", "release\n") == "ok not-in-line\n"
    expect send("bo", "\n".repeat(150)) == unknown.repeat(150)
  })
}

test "bad lines count only from when a client joins the line" with scenarios {
  with_server(() => {
    line_up(["ann", "bo"])
    expect send("cy", "status\n" + "\n".repeat(150) + "request\n" + "\n".repeat(102) + "status\n")
      == "ok stopped 00:00:00;00 not-in-line\n"
        + unknown.repeat(150)
        + "ok waiting 2\n"
        + unknown.repeat(100)
        + too_many
        + "ok stopped 00:00:00;00 waiting 2\n"
  })
}

test "notices still come to a client whose bad lines get no reply" with scenarios {
  with_server(() => {
    line_up(["ann", "bo"])
    started_ms = start_tape("edit 00:00:10;00 00:00:11;00 30", "ok prerolling 00:00:09;00")
    for errors in tasks.map(["ann", "bo"], name => send(name, "\n".repeat(150))) {
      expect errors == unknown.repeat(100) + too_many
    }

    expect receive_by("ann", started_ms, 2100ms) == "finished take 1 00:00:10;00 00:00:11;00 30\n"
    expect send("ann", "release\n") == "ok not-in-line\n"
    expect receive("bo") == "granted\n"
    expect send("bo", "\n") == ""
    expect send("bo", "status\n") == "ok stopped 00:00:11;00 in-control\n"
  })
}

test "an overlong line that gets no reply holds up no notice, and its end isn't run"
    with scenarios {
  with_server(() => {
    line_up(["ann", "bo"])
    started_ms = start_tape("edit 00:00:10;00 00:00:11;00 30", "ok prerolling 00:00:09;00")
    expect send("ann", "\n".repeat(101) + "x".repeat(300)) == unknown.repeat(100) + too_many
    expect receive_by("ann", started_ms, 2100ms) == "finished take 1 00:00:10;00 00:00:11;00 30\n"
    expect send("ann", "record\n") == ""
    expect send("ann", "status\n") == "ok stopped 00:00:11;00 in-control\n"
  })
}

table BadKind | line: Str           | error: Str {
  blank       | ""                  | "unknown command"
  prose       | "stop the deck"     | "unknown command"
  malformed   | "cue 01:00:00:00 5" | "a drop-frame timecode is written HH:MM:SS;FF"
  overlong    | overlong_release    | "line too long"
}

const overlong_release: Text = "release".pad_end(257)

table PasteSize | lines: Size {
  one           | 1
  half          | 50
  just_under    | 99
  huge          | 4000
}

// A batch is one or more pastes, whose errors go unread for minutes, and then a valid command.
data Batch { first: (BadKind, PasteSize), more: Pastes, is_refusable: Bool }
type Pastes = List<(BadKind, PasteSize)> where it.size <= 3
type Batches = List<Batch> where it.size <= 3

test "no mix of unread pastes costs an editor anything, and just 101 lines in a row are answered" (
  is_controller: Bool,
  batches: Batches,
) with scenarios {
  (name, standing) = if is_controller { ("ann", "in-control") } else { ("bo", "waiting 1") }
  with_server(() => {
    line_up(["ann", "bo", "cy"])
    expect send("ann", "cue 01:00:00;00 0\n") == "ok cued 01:00:00;00\n"
    for batch in batches {
      var text = "", errors = List<Text>()
      for (kind, size) in List.filled(1, batch.first) + batch.more {
        text.add("{kind.line}\n".repeat(size.lines))
        errors.grow_by(size.lines, "error {kind.error}\n")
      }

      early = write_bytes(name, text, 0s).bytes().utf8_lossy()
      wait(10m)
      expect send("cy", "status\n") == "ok cued 01:00:00;00 waiting 2\n"
      expect early + receive(name)
        == errors.first_items(100).join("") + if errors.size > 100 { too_many } else { "" }
      if batch.is_refusable {
        reply = if is_controller { "error no edit in progress" } else { "refused {standing}" }
        expect send(name, "trim +1\n") == "{reply}\n"
      } else {
        expect send(name, "request\n") == "ok {standing}\n"
      }
    }
  })
}
