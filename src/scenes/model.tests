// Drawn actions from three editors, checked against a plain model of the whole server.
import server/scenarios { checkpoint, close, wait, write_bytes }
import ../main { receive, send, with_server }
import ../timecode

type Editor = ann | bo | cy

table Action   | line: Str {
  request      | "request"
  release      | "release"
  cue          | "cue 00:01:00;02 10"
  play         | "play"
  record       | "record"
  long_edit    | "edit 00:01:00;02 01:01:00;02 10"
  short_edit   | "edit 00:00:59;29 00:01:00;02 1"
  trim_later   | "trim +107892"
  trim_earlier | "trim -107891"
  stop         | "stop"
  typo         | "stpo"
  bad_cue      | "cue 00:01:00;00 10"
  hang_up      | ""
}

// The points in those lines, as frame counts. They're worked out by hand, and not by the code under
// test. The first minute has 1,800 frames and the next skips two labels, so 00:01:00;02 is frame
// 1,800.
const minute_mark = 1800
const frames_per_hour = 107_892
const cued_position = minute_mark - 10
const long_edit_in = minute_mark
const long_edit_out = minute_mark + frames_per_hour
const short_edit_in = minute_mark - 1
const short_edit_out = minute_mark

type Actions = List<(Editor, Action)> where it.size <= 20

// The server as README.md describes it. The tape's position is a frame count.
type Model {
  line: List<Editor> = [],
  owed_notice: Editor? = none,
  mode: Text = "stopped",
  start: Int = 0,
  rolling_since_ms: Int? = none,
  take_start: Int? = none,
  out_point: Int? = none,
  takes: List<Text> = [],
}

fn Model.position(self, now_ms: Int) -> Int {
  @start + (now_ms - (@rolling_since_ms else now_ms)) * 30 / 1001
}

fn Model.display(self, now_ms: Int) -> Text {
  position = @position(now_ms)
  mode = if @take_start is some(start) and position < start { "prerolling" } else { @mode[..] }
  "{mode} {timecode.from_frame_count(position)}"
}

fn Model.end_take(edit self, end: Int) {
  @out_point = none
  if @take_start.take() is some(start) and start < end {
    points = "{timecode.from_frame_count(start)} {timecode.from_frame_count(end)}"
    @takes.push("take {@takes.size + 1} {points} {end - start}")
  }
}

fn Model.standing(self, editor: Editor) -> Text {
  place = @line.find(editor) else return "not-in-line"
  if place == 0 { "in-control" } else { "waiting {place}" }
}

fn Model.park(edit self, mode: Str, position: Int) {
  @mode = mode
  @start = position
  @rolling_since_ms = none
}

fn Model.leave(edit self, editor: Editor, now_ms: Int) {
  if @line.first() == editor {
    @end_take(@position(now_ms))
    @park("stopped", @position(now_ms))
    @owed_notice = @line.get(1)
  }

  @line.retain(other => other != editor)
}

// The trims are of about an hour, so OUT is either long ahead or among the first frames recorded.
fn Model.trim(edit self, frames: Int, now_ms: Int) -> Text {
  out_point = frames + (@out_point else return "error no edit in progress\n")
  if not (1 <= out_point - long_edit_in <= 12 * frames_per_hour) {
    return "error an edit runs from one frame to 12 hours\n"
  }

  if out_point <= @position(now_ms) { return "error the tape has already reached that frame\n" }
  @out_point = out_point
  "ok out {timecode.from_frame_count(out_point)}\n"
}

// Takes an action, and returns the reply.
fn Model.act(edit self, editor: Editor, action: Action, now_ms: Int) -> Text {
  if @line.first() == editor and action is :cue | :play | :stop | :long_edit | :short_edit {
    @end_take(@position(now_ms))
  }

  match action {
    :request => if not @line.has(editor) { @line.push(editor) }
    :release | :hang_up => @leave(editor, now_ms)
    :typo => return "error unknown command\n"
    :bad_cue => return "error drop-frame timecode skips that label\n"
    _ if @line.first() != editor => return "refused {@standing(editor)}\n"
    :cue => @park("cued", cued_position)
    :stop => @park("stopped", @position(now_ms))
    :record if @out_point is not none => return "error edit in progress\n"
    :long_edit => {
      @park("recording", cued_position)
      @rolling_since_ms = now_ms
      @take_start = long_edit_in
      @out_point = long_edit_out
    }
    :trim_later => return @trim(frames_per_hour, now_ms)
    :trim_earlier => return @trim(1 - frames_per_hour, now_ms)
    :short_edit => {
      // This is over in two frames, while the test is still listening to its reply.
      @park("stopped", short_edit_out)
      @take_start = short_edit_in
      @end_take(short_edit_out)
      return "ok prerolling 00:00:59;28\nfinished {@takes[@takes.size - 1]}\n"
    }
    :play | :record => {
      if action is :record { @take_start = @take_start else @position(now_ms) }
      @mode = if action is :play { "playing" } else { "recording" }
      @rolling_since_ms = @rolling_since_ms else now_ms
    }
  }

  "ok {if action is :request | :release { @standing(editor) } else { @display(now_ms) }}\n"
}

// Returns the time. A line takes a millisecond or two to arrive, so one that's sent at the edge of
// a frame could land on either side.
fn wait_for_mid_frame(model: Model) -> Int {
  if model.rolling_since_ms is some(since_ms) {
    elapsed_ms = checkpoint().at - since_ms
    next_frame = elapsed_ms * 30 / 1001 + 1
    wait(Duration.from_ms(next_frame * 1001 / 30 + 16 - elapsed_ms))
  }

  checkpoint().at
}

test "every line that the server sends agrees with a plain model" (actions: Actions)
    with scenarios {
  with_server(() => {
    // Beginning with a recording and a line gives even a short list something to disturb.
    opening: List<(Editor, Action)> = [(:ann, :request), (:bo, :request), (:ann, :record)]
    var model = Model {}
    for (editor, action) in opening + actions {
      expected = model.act(editor, action, wait_for_mid_frame(model))
      if action is :hang_up {
        close(editor.name)
      } else {
        reply = write_bytes(editor.name, "{action.line}\n", 1s)
        expect reply.bytes().utf8_lossy() == expected
        expect not reply.is_closed()  // Each connection has begun with `request` or `status`.
      }

      if model.owed_notice.take() is some(next) { expect receive(next.name) == "granted\n" }
      for other in Editor.all {
        status = "ok {model.display(wait_for_mid_frame(model))} {model.standing(other)}\n"
        expect send(other.name, "status\n") == status
      }

      expect send(editor.name, "takes\n") == "ok takes {model.takes.size}\n"
    }

    for index, logged in model.takes { expect send("cy", "take {index + 1}\n") == "ok {logged}\n" }
  })
}
