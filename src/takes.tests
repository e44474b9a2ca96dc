import ./timecode

// Each recording's length is its number, so no two are alike.
fn recording_for(number: Int) -> Recording {
  Recording { start: timecode.midnight, frames: number }
}

test "the log keeps the latest 1,000 takes under their own numbers" {
  count = each(0, 1, 999, 1000, 1001, 2500)
  var log = new()
  for number in 1..=count { log.add(recording_for(number)) }

  expect log.count == count
  for number in -1..=count + 1 {
    if number >= 1 and count - 1000 < number <= count {
      expect log.get(number) == Take { number, recording: recording_for(number) }
    } else {
      expect log.get(number) is none
    }
  }

  expect log.get(Int.min_value()) is none and log.get(Int.max_value()) is none
}
