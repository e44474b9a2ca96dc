const start = MonotonicTime.distant_past()

fn cued_at(point: Str, preroll: Frames) -> Deck {
  new().after(:cue(timecode.parse(point), preroll), start)
}

fn edit_of(in_point: Str, length: EditLength, preroll: Frames) -> Operation {
  :make_edit(Edit { in_point: timecode.parse(in_point), length, preroll })
}

fn shown(deck: Deck, elapsed: Duration) -> Text {
  display = deck.display(start + elapsed)
  "{display.mode.name} {display.position}"
}

test "the tape moves at 30,000 frames in 1,001 seconds" {
  (elapsed, position) = each(
    (0s, "00:00:00;00"),
    (33_366us, "00:00:00;00"),
    (33_367us, "00:00:00;01"),
    (1001ms, "00:00:01;00"),
    (60_059ms, "00:00:59;29"),
    (60_060ms, "00:01:00;02"),
    (1h, "01:00:00;00"),
    (24h, "00:00:00;02"),  // Drop-frame timecode gains 2.6 frames a day on the clock.
  )
  expect shown(new().after(:play, start), elapsed) == "playing {position}"
  expect shown(new().after(:record, start), elapsed) == "recording {position}"
}

test "playing through the preroll arrives at the cue point" (point: Timecode, preroll: u16) {
  deck = new().after(:cue(point, preroll), start).after(:play, start)
  preroll_time = (Int(preroll) * 1_001_000).ceil_div(30) * 1us
  expect deck.display(start + preroll_time).position == point
}

test "a stopped or cued deck stays where it is" {
  cued = cued_at("10:00:00;00", 30)
  expect shown(cued, 1h) == "cued 09:59:59;00"
  stopped = cued.after(:play, start + 1h).after(:stop, start + 1h + 2002ms)
  expect shown(stopped, 2h) == "stopped 10:00:01;00"
}

test "a cue ends a recording" {
  deck = new().after(:record, start).after(:cue(timecode.parse("00:05:00;02"), 1), start + 5s)
  expect shown(deck, 1h) == "cued 00:04:59;29"
}

test "switching between play and record doesn't hold the tape back" {
  var deck = new()
  for tick in 0..1001 {
    deck = deck.after(if tick % 2 == 0 { :record } else { :play }, start + tick * 10ms)
  }

  expect shown(deck, 10_010ms) == "recording 00:00:10;00"
}

test "before a tape started to move, it's where it started" {
  deck = cued_at("10:00:00;00", 0).after(:record, start + 1h)
  expect shown(deck, 0s) == "recording 10:00:00;00"
  expect shown(deck.after(:stop, start), 2h) == "stopped 10:00:00;00"
}

fn recorded_text(deck: Deck, elapsed: Duration) -> Text {
  recording = deck.recorded(start + elapsed) else return "nothing"
  "{recording.start} {recording.end()} {recording.frames}"
}

test "a recording counts its whole frames, even for over a day" {
  (elapsed, recorded) = each(
    (0s, "nothing"),
    (33_366us, "nothing"),
    (33_367us, "00:00:59;00 00:00:59;01 1"),
    (2002ms, "00:00:59;00 00:01:01;02 60"),
    (86_399_914ms, "00:00:59;00 00:00:59;00 2589408"),
    (25h, "00:00:59;00 01:00:59;02 2697302"),
  )
  expect recorded_text(cued_at("00:00:59;00", 0).after(:record, start), elapsed) == recorded
}

test "a recording leaves out what was played before it" {
  playing = new().after(:play, start)
  expect recorded_text(playing, 1020ms) == "nothing"
  recording = playing.after(:record, start + 1020ms)
  expect recorded_text(recording, 1030ms) == "nothing"
  expect recorded_text(recording, 3020ms) == "00:00:01;00 00:00:03;00 60"
}

test "a second record carries a recording on, and anything else ends it" {
  deck = new().after(:record, start)
  expect deck.recording_ended_by(:record, start + 1020ms) is none
  expect recorded_text(deck.after(:record, start + 1020ms), 2020ms) == "00:00:00;00 00:00:02;00 60"

  operation =
    each(Operation.play, :stop, :cue(timecode.midnight, 0), edit_of("05:00:00;00", 1, 200_000))
  expect deck.recording_ended_by(operation, start + 1020ms)
    == Recording { start: timecode.midnight, frames: 30 }
  expect recorded_text(deck.after(operation, start + 1020ms), 1h) == "nothing"
}

test "an edit punches in and out on the microsecond, however late anyone looks" {
  (elapsed, display, recorded) = each(
    (0s, "prerolling 01:00:58;00", "nothing"),
    (2_001_999us, "prerolling 01:00:59;29", "nothing"),
    (2_002_000us, "recording 01:01:00;02", "nothing"),
    (2_035_367us, "recording 01:01:00;03", "01:01:00;02 01:01:00;03 1"),
    (3_937_266us, "recording 01:01:01;29", "01:01:00;02 01:01:01;29 57"),
    (3_937_267us, "stopped 01:01:02;00", "01:01:00;02 01:01:02;00 58"),
    (100_000h, "stopped 01:01:02;00", "01:01:00;02 01:01:02;00 58"),
  )
  deck = new().after(edit_of("01:01:00;02", 58, 60), start)
  expect shown(deck, elapsed) == display and recorded_text(deck, elapsed) == recorded
}

test "a preroll of over a day passes IN and OUT without recording" {
  deck = new().after(edit_of("05:00:00;00", 30, 2_589_408 + 30), start)
  expect shown(deck, 1020ms) == "prerolling 05:00:00;00"
  expect shown(deck, 2020ms) == "prerolling 05:00:01;00"
  expect recorded_text(deck, 24h) == "nothing"
  expect shown(deck, 24h + 1s) == "recording 05:00:00;02"
  expect recorded_text(deck, 25h) == "05:00:00;00 05:00:01;00 30"
}

test "the largest preroll never ends" {
  deck = new().after(edit_of("00:00:00;00", 1_294_704, Int.max_value()), start)
  expect shown(deck, 0s) == "prerolling 01:37:44;01"
  expect deck.display(MonotonicTime.distant_future()).mode is :prerolling
  expect deck.edit_end_time() is none
}

test "record changes nothing during an edit, and starts from OUT after it" {
  deck = new().after(edit_of("00:00:10;00", 30, 30), start)
  expect deck.after(:record, start + each(0s, 1s, 2_001_999us)) == deck
  expect deck.recording_ended_by(:record, start + 2_001_999us) is none

  expect deck.recording_ended_by(:record, start + 1h)?.frames == 30
  expect recorded_text(deck.after(:record, start + 1h), 1h + 1001ms) == "00:00:11;00 00:00:12;00 30"
}

test "play rolls on from an edit as if it had played all along, or else from OUT" {
  deck = new().after(edit_of("00:00:10;00", 30, 30), start)
  playing = deck.after(:play, start + each(0s, 520ms, 2_001_999us))
  expect playing == cued_at("00:00:10;00", 30).after(:play, start)
  expect shown(deck.after(:play, start + 1h), 1h + 1001ms) == "playing 00:00:12;00"
}

test "an edit's end time is the first moment that it's finished" (
  point: Timecode,
  length: EditLength,
  preroll: u32,
) {
  deck = new().after(:make_edit(Edit { in_point: point, length, preroll }), start)
  end_time = deck.edit_end_time() else panic("the edit never ends")
  expect deck.finished_edit(end_time - 1us) is none
  expect deck.finished_edit(end_time) == Recording { start: point, frames: length }
}

test "a trim gives the edit that would have been made with the new OUT" {
  (frames, out_point) =
    each((0, "01:00:59;29"), (1, "01:01:00;02"), (-28, "01:00:59;01"), (1_294_645, "13:00:58;00"))
  now = start + each(0s, 520ms, 2020ms)
  var deck = new().after(edit_of("01:00:58;00", 59, 30), start)
  expect deck.trim(frames, now) == timecode.parse(out_point)
  expect deck == new().after(edit_of("01:00:58;00", 59 + frames, 30), start)
}

// Returns the new OUT, or else the reason, once it has checked that nothing changed.
fn trim_text(deck: Deck, frames: Int?, elapsed: Duration) -> Text {
  var trimmed = deck
  out_point = trimmed.trim(frames, start + elapsed) catch problem {
    expect trimmed == deck
    return problem.name
  }

  "{out_point}"
}

test "a trim can't make an edit too short or too long, however large it is" {
  frames: Int? = each(-30, -31, 1_294_675, 2_589_408, Int.max_value(), Int.min_value(), none)
  deck = new().after(edit_of("00:00:10;00", 30, 30), start)
  expect trim_text(deck, frames, each(0s, 1520ms)) == "bad_length"
}

test "OUT can be trimmed until the microsecond that the tape reaches it, or its new place" {
  (frames, elapsed, answer) = each(
    (-29, 1_034_366us, "00:00:10;01"),
    (-29, 1_034_367us, "already_reached"),
    (-29, 2_001_999us, "already_reached"),
    (-1, 1_968_633us, "00:00:10;29"),
    (-1, 1_968_634us, "already_reached"),
    (0, 2_001_999us, "00:00:11;00"),
    (1, 2_001_999us, "00:00:11;01"),
    (0, 2_002_000us, "no_edit"),
    (300, 2_002_000us, "no_edit"),
  )
  expect trim_text(new().after(edit_of("00:00:10;00", 30, 30), start), frames, elapsed) == answer
}

test "a preroll that has passed OUT on its way round the day doesn't stop a trim" {
  deck = new().after(edit_of("05:00:00;00", 30, each(2_589_408, Int.max_value())), start)
  expect trim_text(deck, -29, 10s) == "05:00:00;01"
}

test "only an edit can be trimmed" {
  deck = new().after(each(Operation.play, :stop, :record, :cue(timecode.midnight, 0)), start)
  frames: Int? = each(0, 1, none)
  expect trim_text(deck, frames, 1s) == "no_edit"
}
