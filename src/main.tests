// These tests run the real main on a simulated network and clock, so a wait takes no time and a
// race can be repeated.
import tasks
import server/scenarios { checkpoint, close, send_sigterm, start, wait, write_bytes }
import ./timecode

pub fn with_server(scenario: fn()) {
  scenarios.run(main, settings: ["--listen", "127.0.0.1:8090"], scenario)
}

// Sends text on the named connection, which stays open, and returns what arrives within a second.
pub fn send(connection: Str, text: Str) -> Text {
  write_bytes(connection, text, 1s).bytes().utf8_lossy()
}

pub fn receive(connection: Str) -> Text { send(connection, "") }

// The first of these gets control, and the rest wait in order.
pub fn line_up(names: [Str]) {
  for name in names { expect send(name, "request\n").starts_with("ok ") }
}

// Has Ann, who is in control, set the tape rolling, and returns when she did.
pub fn start_tape(command: Str, reply: Str) -> Int {
  started_ms = checkpoint().at
  expect send("ann", "{command}\n") == "{reply}\n"
  started_ms
}

pub fn wait_until(started_ms: Int, elapsed: Duration) { wait(time_until(started_ms, elapsed)) }

// Returns what the connection has been sent by that time.
pub fn receive_by(connection: Str, started_ms: Int, elapsed: Duration) -> Text {
  write_bytes(connection, "", time_until(started_ms, elapsed)).bytes().utf8_lossy()
}

fn time_until(started_ms: Int, elapsed: Duration) -> Duration {
  Duration.from_ms(started_ms - checkpoint().at) + elapsed
}

// Records for 60 frames with Ann in control and Bo waiting, and expects that `interrupt` made no
// difference to the deck or to them.
pub fn record_through(interrupt: fn()) {
  line_up(["ann", "bo"])
  started_ms = start_tape("record", "ok recording 00:00:00;00")
  interrupt()
  wait_until(started_ms, 2020ms)  // This is the middle of frame 60.
  expect send("ann", "status\n") == "ok recording 00:00:02;00 in-control\n"
  expect send("bo", "request\n") == "ok waiting 1\n"
}

type Editor = ann | bo | cy

table Action   | line: Str {
  request      | "request"
  release      | "release"
  cue          | "cue 00:01:00;02 10"
  play         | "play"
  record       | "record"
  long_edit    | "edit 00:01:00;02 01:01:00;02 10"
  short_edit   | "edit 00:00:59;29 00:01:00;02 1"
  trim_later   | "trim +107892"
  trim_earlier | "trim -107891"
  stop         | "stop"
  typo         | "stpo"
  bad_cue      | "cue 00:01:00;00 10"
  hang_up      | ""
}

type Actions = List<(Editor, Action)> where it.size <= 20

// The server as README.md describes it. The tape's position is a frame count.
type Model {
  line: List<Editor> = [],
  owed_notice: Editor? = none,
  mode: Text = "stopped",
  start: Int = 0,
  rolling_since_ms: Int? = none,
  take_start: Int? = none,
  out_point: Int? = none,
  takes: List<Text> = [],
}

fn Model.position(self, now_ms: Int) -> Int {
  @start + (now_ms - (@rolling_since_ms else now_ms)) * 30 / 1001
}

fn Model.display(self, now_ms: Int) -> Text {
  position = @position(now_ms)
  mode = if @take_start is some(start) and position < start { "prerolling" } else { @mode[..] }
  "{mode} {timecode.from_frame_count(position)}"
}

fn Model.end_take(edit self, end: Int) {
  @out_point = none
  if @take_start.take() is some(start) and start < end {
    points = "{timecode.from_frame_count(start)} {timecode.from_frame_count(end)}"
    @takes.push("take {@takes.size + 1} {points} {end - start}")
  }
}

fn Model.standing(self, editor: Editor) -> Text {
  place = @line.find(editor) else return "not-in-line"
  if place == 0 { "in-control" } else { "waiting {place}" }
}

fn Model.park(edit self, mode: Str, position: Int) {
  @mode = mode
  @start = position
  @rolling_since_ms = none
}

fn Model.leave(edit self, editor: Editor, now_ms: Int) {
  if @line.first() == editor {
    @end_take(@position(now_ms))
    @park("stopped", @position(now_ms))
    @owed_notice = @line.get(1)
  }

  @line.retain(other => other != editor)
}

// The trims are of about an hour, so OUT is either long ahead or among the first frames recorded.
fn Model.trim(edit self, frames: Int, now_ms: Int) -> Text {
  out_point = frames + (@out_point else return "error no edit in progress\n")
  if not (1 <= out_point - 1800 <= 1_294_704) {
    return "error an edit runs from one frame to 12 hours\n"
  }

  if out_point <= @position(now_ms) { return "error the tape has already reached that frame\n" }
  @out_point = out_point
  "ok out {timecode.from_frame_count(out_point)}\n"
}

// Takes an action, and returns the reply.
fn Model.act(edit self, editor: Editor, action: Action, now_ms: Int) -> Text {
  if @line.first() == editor and action is :cue | :play | :stop | :long_edit | :short_edit {
    @end_take(@position(now_ms))
  }

  match action {
    :request => if not @line.has(editor) { @line.push(editor) }
    :release | :hang_up => @leave(editor, now_ms)
    :typo => return "error unknown command\n"
    :bad_cue => return "error drop-frame timecode skips that label\n"
    _ if @line.first() != editor => return "refused {@standing(editor)}\n"
    :cue => @park("cued", 1790)
    :stop => @park("stopped", @position(now_ms))
    :record if @out_point is not none => return "error edit in progress\n"
    :long_edit => {
      @park("recording", 1790)
      @rolling_since_ms = now_ms
      @take_start = 1800
      @out_point = 109_692
    }
    :trim_later => return @trim(107_892, now_ms)
    :trim_earlier => return @trim(-107_891, now_ms)
    :short_edit => {
      // This is over in two frames, while the test is still listening to its reply.
      @park("stopped", 1800)
      @take_start = 1799
      @end_take(1800)
      return "ok prerolling 00:00:59;28\nfinished {@takes[@takes.size - 1]}\n"
    }
    :play | :record => {
      if action is :record { @take_start = @take_start else @position(now_ms) }
      @mode = if action is :play { "playing" } else { "recording" }
      @rolling_since_ms = @rolling_since_ms else now_ms
    }
  }

  "ok {if action is :request | :release { @standing(editor) } else { @display(now_ms) }}\n"
}

// Returns the time. A line takes a millisecond or two to arrive, so one that's sent at the edge of
// a frame could land on either side.
fn wait_for_mid_frame(model: Model) -> Int {
  if model.rolling_since_ms is some(since_ms) {
    elapsed_ms = checkpoint().at - since_ms
    next_frame = elapsed_ms * 30 / 1001 + 1
    wait(Duration.from_ms(next_frame * 1001 / 30 + 16 - elapsed_ms))
  }

  checkpoint().at
}

test "every line that the server sends agrees with a plain model" (actions: Actions)
    with scenarios {
  with_server(() => {
    // Beginning with a recording and a line gives even a short list something to disturb.
    opening: List<(Editor, Action)> = [(:ann, :request), (:bo, :request), (:ann, :record)]
    var model = Model {}
    for (editor, action) in opening + actions {
      expected = model.act(editor, action, wait_for_mid_frame(model))
      if action is :hang_up {
        close(editor.name)
      } else {
        reply = write_bytes(editor.name, "{action.line}\n", 1s)
        expect reply.bytes().utf8_lossy() == expected
        expect not reply.is_closed()  // Each connection has begun with `request` or `status`.
      }

      if model.owed_notice.take() is some(next) { expect receive(next.name) == "granted\n" }
      for other in Editor.all {
        status = "ok {model.display(wait_for_mid_frame(model))} {model.standing(other)}\n"
        expect send(other.name, "status\n") == status
      }

      expect send(editor.name, "takes\n") == "ok takes {model.takes.size}\n"
    }

    for index, logged in model.takes { expect send("cy", "take {index + 1}\n") == "ok {logged}\n" }
  })
}
