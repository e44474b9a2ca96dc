// The claims would allow a parser that refused everything.
test "every cue can be typed" (point: Timecode, preroll: Frames) {
  expect parse_command("cue {point} {preroll}") == :operate(:cue(point, preroll))
}

test "every take can be asked for" (number: Frames) {
  expect parse_command("take {number}") == :show_take(number)
  expect parse_command("take {"0".repeat(30)}{number}") == :show_take(number)
}

test "white space around a command's words doesn't matter" {
  expect parse_command(" \tstop ") == :operate(:stop)
  expect parse_command("cue  00:00:00;00\t007") == :operate(:cue(timecode.midnight, 7))
}
