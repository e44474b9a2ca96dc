// These tests run the real main on a simulated network and clock, so a wait takes no time and a
// race can be repeated.
import tasks
import server/scenarios { checkpoint, close, send_sigterm, start, wait, write_bytes }
import ./timecode

pub fn with_server(scenario: fn()) {
  scenarios.run(main, settings: ["--listen", "127.0.0.1:8090"], scenario)
}

// Sends text on the named connection, which stays open, and returns what arrives within a second.
pub fn send(connection: Str, text: Str) -> Text {
  write_bytes(connection, text, 1s).bytes().utf8_lossy()
}

pub fn receive(connection: Str) -> Text { send(connection, "") }

// The first of these gets control, and the rest wait in order.
pub fn line_up(names: [Str]) {
  for name in names { expect send(name, "request\n").starts_with("ok ") }
}

// Has Ann, who is in control, set the tape rolling, and returns when she did.
pub fn start_tape(command: Str, reply: Str) -> Int {
  started_ms = checkpoint().at
  expect send("ann", "{command}\n") == "{reply}\n"
  started_ms
}

pub fn wait_until(started_ms: Int, elapsed: Duration) { wait(time_until(started_ms, elapsed)) }

// Returns what the connection has been sent by that time.
pub fn receive_by(connection: Str, started_ms: Int, elapsed: Duration) -> Text {
  write_bytes(connection, "", time_until(started_ms, elapsed)).bytes().utf8_lossy()
}

fn time_until(started_ms: Int, elapsed: Duration) -> Duration {
  Duration.from_ms(started_ms - checkpoint().at) + elapsed
}

// Records for 60 frames with Ann in control and Bo waiting, and expects that `interrupt` made no
// difference to the deck or to them.
pub fn record_through(interrupt: fn()) {
  line_up(["ann", "bo"])
  started_ms = start_tape("record", "ok recording 00:00:00;00")
  interrupt()
  wait_until(started_ms, 2020ms)  // This is the middle of frame 60.
  expect send("ann", "status\n") == "ok recording 00:00:02;00 in-control\n"
  expect send("bo", "request\n") == "ok waiting 1\n"
}

test "an hour after an edit, the deck is still on OUT, and its take is in the log" with scenarios {
  with_server(() => {
    line_up(["ann", "bo"])
    wait_until(start_tape("edit 01:01:00;02 01:01:02;00 60", "ok prerolling 01:00:58;00"), 4s)
    expect receive("ann") == "finished take 1 01:01:00;02 01:01:02;00 58\n"
    wait(1h)
    expect send("ann", "status\n") == "ok stopped 01:01:02;00 in-control\n"
    expect send("bo", "take 1\n") == "ok take 1 01:01:00;02 01:01:02;00 58\n"
  })
}

test "an edit runs through midnight, and is announced partway through a line" with scenarios {
  (typed, rest, reply) = each(
    (copy "sta", "tus", "ok stopped 00:00:00;03 in-control"),
    ("x".repeat(300), "stop", "error line too long"),
  )
  with_server(() => {
    line_up(["ann", "bo"])
    expect send("ann", "edit 23:59:59;28 00:00:00;03 0\n") == "ok recording 23:59:59;28\n"
    expect send("ann", typed) == "finished take 1 23:59:59;28 00:00:00;03 5\n"
    expect send("ann", "{rest}\n") == "{reply}\n"
    expect send("ann", "edit 00:00:00;01 00:00:00;02 3\n") == "ok prerolling 23:59:59;28\n"
    expect receive("ann") == "finished take 2 00:00:00;01 00:00:00;02 1\n"
  })
}

test "an edit may last 12 hours, and nothing that's refused disturbs it" with scenarios {
  with_server(() => {
    line_up(["ann", "bo"])
    started_ms = start_tape("edit 01:00:00;00 13:00:00;00 0", "ok recording 01:00:00;00")
    for name in ["ann", "bo"] {
      for points in [
        "01:00:00;00 13:00:00;01",
        "01:00:10;00 01:00:00;00",
        "01:00:00;00 01:00:00;00",
      ] {
        expect send(name, "edit {points} 0\n") == "error an edit runs from one frame to 12 hours\n"
      }

      expect send(name, "edit 01:00:00;00 01:01:00;00 x\n")
        == "error drop-frame timecode skips that label\n"
      expect send(name, "edit 01:00:00;00 01:00:10;00\n") == "error usage: edit IN OUT PREROLL\n"
    }

    expect send("bo", "edit 02:00:00;00 02:00:10;00 0\nrecord\nstop\n")
      == "refused waiting 1\n".repeat(3)
    wait_until(started_ms, 12h - 2s)
    expect receive("ann") == ""
    wait_until(started_ms, 12h)
    expect receive("ann") == "finished take 1 01:00:00;00 13:00:00;00 1294704\n"
  })
}

test "a short edit that replaces a long one is announced on time, to its own editor"
    with scenarios {
  does_control_pass = each(false, true)
  with_server(() => {
    line_up(["bo", "ann"])
    expect send("bo", "edit 01:00:00;00 01:00:01;00 300\n") == "ok prerolling 00:59:50;00\n"
    if does_control_pass {
      expect send("bo", "release\n") == "ok not-in-line\n" and receive("ann") == "granted\n"
    }

    (editor, other) = if does_control_pass { ("ann", "bo") } else { ("bo", "ann") }
    expect send(editor, "edit 02:00:00;00 02:00:00;15 0\n") == "ok recording 02:00:00;00\n"
    expect receive(editor) == "finished take 1 02:00:00;00 02:00:00;15 15\n"
    wait(30s)
    expect receive(editor) == "" and receive(other) == ""
  })
}

test "a disconnect cuts an edit short, and the next editor plays through its OUT" with scenarios {
  with_server(() => {
    line_up(["ann", "bo"])
    wait_until(start_tape("edit 00:10:00;00 00:11:00;02 30", "ok prerolling 00:09:59;00"), 3020ms)
    close("ann")
    expect receive("bo") == "granted\n"
    expect send("bo", "take 1\n") == "ok take 1 00:10:00;00 00:10:02;00 60\n"
    expect send("bo", "play\n") == "ok playing 00:10:02;00\n"
    wait(2m)
    expect receive("bo") == ""
    expect send("bo", "status\n").starts_with("ok playing ")
    expect send("bo", "takes\n") == "ok takes 1\n"
  })
}

test "record is an error in a preroll, and play rolls on past IN and OUT" with scenarios {
  with_server(() => {
    line_up(["ann", "bo"])
    started_ms = start_tape("edit 00:00:10;00 00:00:11;00 30", "ok prerolling 00:00:09;00")
    wait_until(started_ms, 520ms)
    expect send("ann", "record\nplay\n") == "error edit in progress\nok playing 00:00:09;15\n"
    wait_until(started_ms, 3020ms)
    expect send("ann", "status\ntakes\n") == "ok playing 00:00:12;00 in-control\nok takes 0\n"
  })
}

test "an edit that's cut short logs what it recorded, and nothing of it happens later"
    with scenarios {
  (command, reply, mode) = each(
    ("stop", "ok stopped 00:00:11;00", "stopped"),
    ("cue 00:00:11;00 0", "ok cued 00:00:11;00", "cued"),
    ("play", "ok playing 00:00:11;00", "playing"),
    ("edit 00:00:10;00 00:00:12;00 2589408", "ok prerolling 00:00:10;00", "prerolling"),
    ("release", "ok not-in-line", "stopped"),
  )
  with_server(() => {
    line_up(["ann"])
    wait_until(start_tape("edit 00:00:10;00 00:00:12;00 30", "ok prerolling 00:00:09;00"), 2020ms)
    expect send("ann", "record\n{command}\n") == "error edit in progress\n{reply}\n"
    wait(30s)
    expect send("ann", "takes\ntake 1\n") == "ok takes 1\nok take 1 00:00:10;00 00:00:11;00 30\n"
    expect send("ann", "status\n").starts_with("ok {mode} ")
  })
}

test "trims add up across a dropped label, and it's still one take" with scenarios {
  with_server(() => {
    line_up(["ann", "bo"])
    started_ms = start_tape("edit 01:00:58;00 01:00:59;29 30", "ok prerolling 01:00:57;00")
    wait_until(started_ms, 2020ms)
    expect send("ann", "trim +1\ntrim +30\n") == "ok out 01:01:00;02\nok out 01:01:01;02\n"
    wait_until(started_ms, 3520ms)
    expect send("bo", "status\n") == "ok recording 01:01:00;17 waiting 1\n"
    expect receive_by("ann", started_ms, 4100ms) == "finished take 1 01:00:58;00 01:01:01;02 90\n"
    expect send("ann", "takes\n") == "ok takes 1\n"
  })
}

test "an edit that's trimmed earlier is announced at its new OUT, and not at its old one"
    with scenarios {
  with_server(() => {
    line_up(["ann", "bo"])
    started_ms = start_tape("edit 00:10:00;00 00:11:00;02 0", "ok recording 00:10:00;00")
    wait_until(started_ms, 1020ms)
    expect send("ann", "trim -1740\n") == "ok out 00:10:02;00\n"
    expect receive_by("ann", started_ms, 2100ms) == "finished take 1 00:10:00;00 00:10:02;00 60\n"
    wait(2m)
    expect send("ann", "status\n") == "ok stopped 00:10:02;00 in-control\n"
  })
}

test "an edit that replaces a trimmed one is the only one announced" with scenarios {
  with_server(() => {
    line_up(["ann", "bo"])
    lines = "edit 00:00:10;00 00:00:11;00 30\ntrim +300\nedit 00:00:59;29 00:01:00;03 30\n"
    started_ms = checkpoint().at
    expect send("ann", lines)
      == "ok prerolling 00:00:09;00\nok out 00:00:21;00\nok prerolling 00:00:58;29\n"
    expect receive_by("ann", started_ms, 1100ms) == "finished take 1 00:00:59;29 00:01:00;03 2\n"
    wait(15s)
    expect send("ann", "takes\n") == "ok takes 1\n"
  })
}

test "a trim keeps an edit between one frame and 12 hours, through midnight" with scenarios {
  with_server(() => {
    line_up(["ann", "bo"])
    started_ms = start_tape("edit 23:59:59;28 00:00:00;03 300", "ok prerolling 23:59:49;28")
    expect send("ann", "trim -5\ntrim +1294700\ntrim +99999999999999999999\n")
      == "error an edit runs from one frame to 12 hours\n".repeat(3)
    expect send("ann", "trim -0\n") == "ok out 00:00:00;03\n"
    expect send("ann", "trim +1294699\n") == "ok out 11:59:59;28\n"
    expect send("ann", "trim -1294703\n") == "ok out 23:59:59;29\n"
    expect receive_by("ann", started_ms, 10_100ms) == "finished take 1 23:59:59;28 23:59:59;29 1\n"
  })
}

test "a trim that's refused or malformed leaves the edit alone" with scenarios {
  with_server(() => {
    line_up(["ann", "bo"])
    started_ms = start_tape("edit 00:00:10;00 00:00:11;00 30", "ok prerolling 00:00:09;00")
    expect send("bo", "trim +30\ntrim +99999999999999999999\n") == "refused waiting 1\n".repeat(2)
    for name in ["ann", "bo"] {
      expect send(name, "trim\ntrim 30\ntrim +\ntrim + 30\ntrim +-3\ntrim +1.5\ntrim +1 +1\n")
        == "error usage: trim +FRAMES or -FRAMES\n".repeat(7)
    }

    expect receive_by("ann", started_ms, 2100ms) == "finished take 1 00:00:10;00 00:00:11;00 30\n"
  })
}

test "a trim with no edit in progress is an error, and a recording goes on" with scenarios {
  with_server(() => {
    line_up(["ann", "bo"])
    expect send("ann", "trim +1\ntrim +99999999999999999999\n")
      == "error no edit in progress\n".repeat(2)
    record_through(() => {
      expect send("ann", "trim +1\n") == "error no edit in progress\n"
    })
  })
}

test "a disconnect cuts a trimmed edit short, and the next editor can't trim it" with scenarios {
  with_server(() => {
    line_up(["ann", "bo"])
    started_ms = start_tape("edit 00:00:10;00 00:00:11;00 0", "ok recording 00:00:10;00")
    expect send("ann", "trim +060\n") == "ok out 00:00:13;00\n"
    wait_until(started_ms, 2020ms)
    close("ann")
    expect receive("bo") == "granted\n"
    expect send("bo", "trim +1\n") == "error no edit in progress\n"
    expect send("bo", "take 1\n") == "ok take 1 00:00:10;00 00:00:12;00 60\n"
    wait(1m)
    expect receive("bo") == ""
  })
}

test "a trim can't take back what's recorded, or restart an edit that has finished" with scenarios {
  with_server(() => {
    line_up(["ann", "bo"])
    started_ms = start_tape("edit 00:00:10;00 00:00:13;00 0", "ok recording 00:00:10;00")
    wait_until(started_ms, 2020ms)
    expect send("ann", "status\ntrim -30\ntrim -89\n")
      == "ok recording 00:00:12;00 in-control\n"
        + "error the tape has already reached that frame\n".repeat(2)

    logged = "take 1 00:00:10;00 00:00:13;00 90"
    expect receive_by("ann", started_ms, 3100ms) == "finished {logged}\n"
    expect send("ann", "trim +300\ntrim +0\n") == "error no edit in progress\n".repeat(2)
    wait(1m)
    expect send("ann", "status\ntake 1\n") == "ok stopped 00:00:13;00 in-control\nok {logged}\n"
  })
}

type Editor = ann | bo | cy

table Action   | line: Str {
  request      | "request"
  release      | "release"
  cue          | "cue 00:01:00;02 10"
  play         | "play"
  record       | "record"
  long_edit    | "edit 00:01:00;02 01:01:00;02 10"
  short_edit   | "edit 00:00:59;29 00:01:00;02 1"
  trim_later   | "trim +107892"
  trim_earlier | "trim -107891"
  stop         | "stop"
  typo         | "stpo"
  bad_cue      | "cue 00:01:00;00 10"
  hang_up      | ""
}

type Actions = List<(Editor, Action)> where it.size <= 20

// The server as README.md describes it. The tape's position is a frame count.
type Model {
  line: List<Editor> = [],
  owed_notice: Editor? = none,
  mode: Text = "stopped",
  start: Int = 0,
  rolling_since_ms: Int? = none,
  take_start: Int? = none,
  out_point: Int? = none,
  takes: List<Text> = [],
}

fn Model.position(self, now_ms: Int) -> Int {
  @start + (now_ms - (@rolling_since_ms else now_ms)) * 30 / 1001
}

fn Model.display(self, now_ms: Int) -> Text {
  position = @position(now_ms)
  mode = if @take_start is some(start) and position < start { "prerolling" } else { @mode[..] }
  "{mode} {timecode.from_frame_count(position)}"
}

fn Model.end_take(edit self, end: Int) {
  @out_point = none
  if @take_start.take() is some(start) and start < end {
    points = "{timecode.from_frame_count(start)} {timecode.from_frame_count(end)}"
    @takes.push("take {@takes.size + 1} {points} {end - start}")
  }
}

fn Model.standing(self, editor: Editor) -> Text {
  place = @line.find(editor) else return "not-in-line"
  if place == 0 { "in-control" } else { "waiting {place}" }
}

fn Model.park(edit self, mode: Str, position: Int) {
  @mode = mode
  @start = position
  @rolling_since_ms = none
}

fn Model.leave(edit self, editor: Editor, now_ms: Int) {
  if @line.first() == editor {
    @end_take(@position(now_ms))
    @park("stopped", @position(now_ms))
    @owed_notice = @line.get(1)
  }

  @line.retain(other => other != editor)
}

// The trims are of about an hour, so OUT is either long ahead or among the first frames recorded.
fn Model.trim(edit self, frames: Int, now_ms: Int) -> Text {
  out_point = frames + (@out_point else return "error no edit in progress\n")
  if not (1 <= out_point - 1800 <= 1_294_704) {
    return "error an edit runs from one frame to 12 hours\n"
  }

  if out_point <= @position(now_ms) { return "error the tape has already reached that frame\n" }
  @out_point = out_point
  "ok out {timecode.from_frame_count(out_point)}\n"
}

// Takes an action, and returns the reply.
fn Model.act(edit self, editor: Editor, action: Action, now_ms: Int) -> Text {
  if @line.first() == editor and action is :cue | :play | :stop | :long_edit | :short_edit {
    @end_take(@position(now_ms))
  }

  match action {
    :request => if not @line.has(editor) { @line.push(editor) }
    :release | :hang_up => @leave(editor, now_ms)
    :typo => return "error unknown command\n"
    :bad_cue => return "error drop-frame timecode skips that label\n"
    _ if @line.first() != editor => return "refused {@standing(editor)}\n"
    :cue => @park("cued", 1790)
    :stop => @park("stopped", @position(now_ms))
    :record if @out_point is not none => return "error edit in progress\n"
    :long_edit => {
      @park("recording", 1790)
      @rolling_since_ms = now_ms
      @take_start = 1800
      @out_point = 109_692
    }
    :trim_later => return @trim(107_892, now_ms)
    :trim_earlier => return @trim(-107_891, now_ms)
    :short_edit => {
      // This is over in two frames, while the test is still listening to its reply.
      @park("stopped", 1800)
      @take_start = 1799
      @end_take(1800)
      return "ok prerolling 00:00:59;28\nfinished {@takes[@takes.size - 1]}\n"
    }
    :play | :record => {
      if action is :record { @take_start = @take_start else @position(now_ms) }
      @mode = if action is :play { "playing" } else { "recording" }
      @rolling_since_ms = @rolling_since_ms else now_ms
    }
  }

  "ok {if action is :request | :release { @standing(editor) } else { @display(now_ms) }}\n"
}

// Returns the time. A line takes a millisecond or two to arrive, so one that's sent at the edge of
// a frame could land on either side.
fn wait_for_mid_frame(model: Model) -> Int {
  if model.rolling_since_ms is some(since_ms) {
    elapsed_ms = checkpoint().at - since_ms
    next_frame = elapsed_ms * 30 / 1001 + 1
    wait(Duration.from_ms(next_frame * 1001 / 30 + 16 - elapsed_ms))
  }

  checkpoint().at
}

test "every line that the server sends agrees with a plain model" (actions: Actions)
    with scenarios {
  with_server(() => {
    // Beginning with a recording and a line gives even a short list something to disturb.
    opening: List<(Editor, Action)> = [(:ann, :request), (:bo, :request), (:ann, :record)]
    var model = Model {}
    for (editor, action) in opening + actions {
      expected = model.act(editor, action, wait_for_mid_frame(model))
      if action is :hang_up {
        close(editor.name)
      } else {
        reply = write_bytes(editor.name, "{action.line}\n", 1s)
        expect reply.bytes().utf8_lossy() == expected
        expect not reply.is_closed()  // Each connection has begun with `request` or `status`.
      }

      if model.owed_notice.take() is some(next) { expect receive(next.name) == "granted\n" }
      for other in Editor.all {
        status = "ok {model.display(wait_for_mid_frame(model))} {model.standing(other)}\n"
        expect send(other.name, "status\n") == status
      }

      expect send(editor.name, "takes\n") == "ok takes {model.takes.size}\n"
    }

    for index, logged in model.takes { expect send("cy", "take {index + 1}\n") == "ok {logged}\n" }
  })
}
