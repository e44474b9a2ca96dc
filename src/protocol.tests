// The claims would allow a parser that refused everything.
test "every cue can be typed" (point: Timecode, preroll: Frames) {
  expect parse_command("cue {point} {preroll}") == :operate(:cue(point, preroll))
}

test "every edit can be typed" (plan: Edit) {
  line = "edit {plan.in_point} {plan.in_point.plus(plan.length)} {plan.preroll}"
  expect parse_command(line) == :operate(:make_edit(plan))
}

test "an edit's leftmost fault is reported, and its length is checked last" {
  (arguments, problem) = each(
    ("", BadLine.edit_usage),
    ("x x", :edit_usage),
    ("01:00:00;00 01:00:10;00 0 0", :edit_usage),
    ("01:00:00:00 24:00:00;00 x", :malformed_timecode),
    ("01:01:00;00 24:00:00;00 x", :skipped_label),
    ("01:00:00;00 24:00:00;00 x", :timecode_out_of_range),
    ("01:00:00;00 01:00:00;00 -1", :bad_preroll),
    ("01:00:00;00 01:00:00;00 9223372036854775808", :preroll_too_large),
    ("01:00:00;00 01:00:00;00 0", :bad_edit_length),
    ("18:00:00;00 06:00:00;01 0", :bad_edit_length),
  )
  _ = parse_command("edit {arguments}") catch found {
    expect found == problem
    return
  }

  panic("the edit was accepted")
}

test "every trim can be typed" (frames: Frames) {
  zeros = "0".repeat(each(0, 30))
  expect parse_command("trim +{zeros}{frames}") == :trim(frames)
  expect parse_command("trim -{zeros}{frames}") == :trim(-frames)
}

test "every take can be asked for" (number: Frames) {
  expect parse_command("take {number}") == :show_take(number)
  expect parse_command("take {"0".repeat(30)}{number}") == :show_take(number)
}

test "white space around a command's words doesn't matter" {
  expect parse_command(" \tstop ") == :operate(:stop)
  expect parse_command("cue  00:00:00;00\t007") == :operate(:cue(timecode.midnight, 7))
}
