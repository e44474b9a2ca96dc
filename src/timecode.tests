test "well-known labels have their frame counts" {
  (text, count) = each(
    ("00:00:00;00", 0),
    ("00:00:59;29", 1799),
    ("00:01:00;02", 1800),
    ("00:02:00;02", 3598),
    ("00:09:59;29", 17_981),
    ("00:10:00;00", 17_982),
    ("01:00:00;00", 107_892),
    ("23:59:59;29", 2_589_407),
  )
  expect parse(text).frame_count() == count
  expect "{from_frame_count(count)}" == text
}

test "labels 00 and 01 are skipped at each minute except every tenth" {
  minute = each(0..60)
  text = "07:{minute.zero_pad(2)}:00;{each("00", "01")}"
  if [0, 10, 20, 30, 40, 50].has(minute) {
    expect "{parse(text)}" == text
  } else {
    expect parse(text) fails :skipped
  }
}

test "each field has its range" {
  expect parse(each("24:00:00;00", "00:60:00;00", "00:00:60;00", "00:00:00;30")) fails :out_of_range
}

test "only HH:MM:SS;FF is a timecode" {
  text = each(
    "",
    "01:00:00:00",
    "1:00:00;00",
    "01:00:00;000",
    "+1:00:00;00",
    "01:00:0x;00",
    "é:00:00;00",
  )
  expect parse(text) fails :malformed
}

test "a timecode's text reads back the same" (count: FrameCount) {
  timecode = from_frame_count(count)
  expect parse("{timecode}") == timecode
}

test "a preroll crosses minutes, hours and midnight" {
  (point, preroll, parked) = each(
    ("01:01:00;02", 0, "01:01:00;02"),
    ("01:01:00;02", 1, "01:00:59;29"),
    ("01:01:00;03", 1, "01:01:00;02"),
    ("01:01:02;00", 150, "01:00:56;28"),
    ("01:10:00;02", 1, "01:10:00;01"),
    ("01:10:00;00", 1, "01:09:59;29"),
    ("01:10:02;00", 150, "01:09:57;00"),
    ("01:03:00;02", 3597, "01:00:59;29"),
    ("01:00:00;00", 1, "00:59:59;29"),
    ("00:00:00;00", 1, "23:59:59;29"),
    ("12:34:56;07", 2_589_408, "12:34:56;07"),
  )
  expect "{parse(point).minus(preroll)}" == parked
}

// This lists the labels straight from the spec's words, so it also checks the claims' own model.
test "every label of the day is one frame after the one before it" {
  set_time_limit(120s)
  var count = 0, before = parse("23:59:59;29")
  for minute in 0..24 * 60 {
    first = if minute % 10 == 0 { 0 } else { 2 }
    for index in first..60 * 30 {
      timecode = Timecode(minute / 60, minute % 60, index / 30, index % 30)
      expect timecode.frame_count() == count
      expect from_frame_count(count) == timecode
      expect timecode.minus(1) == before
      before = timecode
      count += 1
    }
  }

  expect count == frames_per_day
}
