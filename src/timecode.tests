test "well-known labels have their frame counts" {
  (text, count) = each(
    ("00:00:00;00", 0),
    ("00:00:59;29", 1799),
    ("00:01:00;02", 1800),
    ("00:02:00;02", 3598),
    ("00:09:59;29", 17_981),
    ("00:10:00;00", 17_982),
    ("01:00:00;00", 107_892),
    ("23:59:59;29", 2_589_407),
  )
  expect parse(text).frame_count() == count
  expect "{from_frame_count(count)}" == text
}

test "labels 00 and 01 are skipped at each minute except every tenth" {
  minute = each(0..60)
  text = "07:{minute.zero_pad(2)}:00;{each("00", "01")}"
  if [0, 10, 20, 30, 40, 50].has(minute) {
    expect "{parse(text)}" == text
  } else {
    expect parse(text) fails :skipped
  }
}

test "each field has its range" {
  expect parse(each("24:00:00;00", "00:60:00;00", "00:00:60;00", "00:00:00;30")) fails :out_of_range
}

test "only HH:MM:SS;FF is a timecode" {
  text = each(
    "",
    "01:00:00:00",
    "1:00:00;00",
    "01:00:00;000",
    "+1:00:00;00",
    "01:00:0x;00",
    "é:00:00;00",
  )
  expect parse(text) fails :malformed
}

test "a timecode's text reads back the same" (count: FrameCount) {
  timecode = from_frame_count(count)
  expect parse("{timecode}") == timecode
}
