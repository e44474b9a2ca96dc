// The text of the commands and the replies.
import ./deck { BadTrim, Display, Edit, EditLength }
import ./suite { Command, Reply, Standing }
import ./takes { Take }
import ./timecode { Frames, Timecode, spells }

pub table BadLine       | message: Str {
  too_long              | "line too long"
  unknown_command       | "unknown command"
  cue_usage             | "usage: cue HH:MM:SS;FF PREROLL"
  malformed_timecode    | "a drop-frame timecode is written HH:MM:SS;FF"
  timecode_out_of_range | "a timecode runs from 00:00:00;00 to 23:59:59;29"
  skipped_label         | "drop-frame timecode skips that label"
  bad_preroll           | "a preroll is a whole number of frames"
  preroll_too_large     | "the preroll is too large"
  edit_usage            | "usage: edit IN OUT PREROLL"
  bad_edit_length       | "an edit runs from one frame to 12 hours"
  trim_usage            | "usage: trim +FRAMES or -FRAMES"
  take_usage            | "usage: take NUMBER"
}

// What a client in line is sent in place of a bad line's own error, before its errors stop.
pub const too_many_errors_line = "error too many bad lines\n"

// What a waiting client is sent, without asking, when control passes to it.
pub const granted_line = "granted\n"

// What the controller is sent, without asking, when its edit reaches OUT.
pub fn finished_line(logged: Take) -> Text { "finished {take_text(logged)}\n" }

pub fn parse_command(line: [u8]) -> Command {
  // A typo is never taken for a command, and a command has just the arguments that were typed.
  claim never panics
  claim if succeeds { says(line.word_list(), result) }

  text = line.utf8() else fail BadLine.unknown_command
  match text.words().list() {
    ["request"] => :request
    ["release"] => :release
    ["status"] => :status
    ["takes"] => :count_takes
    ["take", number] if is_digits(number) => :show_take(number.to_int())
    ["take", ..] => fail BadLine.take_usage
    ["cue", point, preroll] => :operate(:cue(parse_point(point), parse_preroll(preroll)))
    ["cue", ..] => fail BadLine.cue_usage
    ["edit", in_word, out_word, preroll] =>
      :operate(:make_edit(parse_edit(in_word, out_word, preroll)))
    ["edit", ..] => fail BadLine.edit_usage
    ["trim", frames] if is_signed_number(frames) => :trim(frames.to_int())
    ["trim", ..] => fail BadLine.trim_usage
    ["play"] => :operate(:play)
    ["stop"] => :operate(:stop)
    ["record"] => :operate(:record)
    else => fail BadLine.unknown_command
  }
}

// The leftmost fault is the one that's reported, and the length is checked last.
fn parse_edit(in_word: Str, out_word: Str, preroll_word: Str) -> Edit {
  in_point = parse_point(in_word)
  out_point = parse_point(out_word)
  preroll = parse_preroll(preroll_word)
  length = EditLength.of(in_point.frames_until(out_point)) else fail BadLine.bad_edit_length
  Edit { in_point, length, preroll }
}

fn parse_point(word: Str) -> Timecode {
  timecode.parse(word) catch problem {
    match problem {
      :malformed => fail BadLine.malformed_timecode
      :out_of_range => fail BadLine.timecode_out_of_range
      :skipped => fail BadLine.skipped_label
    }
  }
}

fn parse_preroll(word: Str) -> Frames {
  if not is_digits(word) { fail BadLine.bad_preroll }
  word.to_int() else fail BadLine.preroll_too_large
}

fn is_digits(word: Str) -> Bool { word.bytes.all(byte => byte.is_digit()) }

fn is_signed_number(word: Str) -> Bool {
  digits = word.strip_prefix("+") else word.strip_prefix("-") else return false
  not digits.is_empty() and is_digits(digits)
}

pub fn reply_line(reply: Reply) -> Text {
  match reply {
    :standing(standing) => "ok {standing_text(standing)}\n"
    :status(display, standing) => "ok {display_text(display)} {standing_text(standing)}\n"
    :take_count(count) => "ok takes {count}\n"
    :found_take(found) => "ok {take_text(found)}\n"
    :no_such_take => "error no such take\n"
    :done(display) => "ok {display_text(display)}\n"
    :edit_in_progress => "error edit in progress\n"
    :trimmed(out_point) => "ok out {out_point}\n"
    :not_trimmed(problem) => "error {trim_message(problem)}\n"
    :refused(standing) => "refused {standing_text(standing)}\n"
  }
}

pub fn error_line(problem: BadLine) -> Text { "error {problem.message}\n" }

table trim_message(problem: BadTrim) -> Str {
  :no_edit         => "no edit in progress"
  :bad_length      => BadLine.bad_edit_length.message
  :already_reached => "the tape has already reached that frame"
}

fn display_text(display: Display) -> Text { "{display.mode.name} {display.position}" }

fn take_text(logged: Take) -> Text {
  Take { number, recording } = logged
  "take {number} {recording.start} {recording.end()} {recording.frames}"
}

fn standing_text(standing: Standing) -> Text {
  match standing {
    :in_control => "in-control"
    :waiting(place) => "waiting {place}"
    :not_in_line => "not-in-line"
  }
}

// This is the specification that the claims use. It shares nothing with the code above.
spec fn says(words: [[u8]], command: Command) -> Bool {
  match command {
    :request => words.size == 1 and words[0] == "request"
    :release => words.size == 1 and words[0] == "release"
    :status => words.size == 1 and words[0] == "status"
    :count_takes => words.size == 1 and words[0] == "takes"
    :show_take(number) => words.size == 2
      and words[0] == "take"
      and parsed_int(words[1]) is some(typed)
      and if number is some(read_as) { read_as == typed } else { typed > Int.max_value() }
    :operate(:play) => words.size == 1 and words[0] == "play"
    :operate(:stop) => words.size == 1 and words[0] == "stop"
    :operate(:record) => words.size == 1 and words[0] == "record"
    :operate(:cue(point, preroll)) => words.size == 3
      and words[0] == "cue"
      and spells(words[1], point)
      and parsed_int(words[2]) == preroll
    :operate(:make_edit(plan)) => words.size == 4
      and words[0] == "edit"
      and spells(words[1], plan.in_point)
      and spells(words[2], plan.in_point.plus(plan.length))
      and parsed_int(words[3]) == plan.preroll
    :trim(frames) => words.size == 2
      and words[0] == "trim"
      and (words[1].starts_with("+") or words[1].starts_with("-"))
      and parsed_int(words[1]) is some(typed)
      and if frames is some(read_as) {
        read_as == typed
      } else {
        typed < Int.min_value() or typed > Int.max_value()
      }
  }
}
