// Drop-frame timecode, which labels the frames of 29.97 frame-per-second video. It counts 30 labels
// a second, and skips 00 and 01 at the start of each minute except every tenth.

const labels_per_second = 30
const skipped_labels = 2
const frames_per_full_minute = 60 * labels_per_second
const frames_per_short_minute = frames_per_full_minute - skipped_labels
const frames_per_ten_minutes = frames_per_full_minute + 9 * frames_per_short_minute
const frames_per_day = 24 * 6 * frames_per_ten_minutes

// The number of frames since 00:00:00;00.
pub type FrameCount = Int where 0 <= it < frames_per_day

// A length of tape, in frames.
pub type Frames = Int where it >= 0

pub type Timecode {
  pub readonly hours: Int,
  pub readonly minutes: Int,
  pub readonly seconds: Int,
  pub readonly frames: Int,
}
  // No timecode, however it's made, is out of range or a skipped label.
  claim is_label(@hours, @minutes, @seconds, @frames)

pub const midnight = Timecode { hours: 0, minutes: 0, seconds: 0, frames: 0 }

pub type BadTimecode = malformed | out_of_range | skipped

pub fn Timecode.new(hours: Int, minutes: Int, seconds: Int, frames: Int) -> Timecode {
  claim succeeds == is_label(hours, minutes, seconds, frames)
  claim if succeeds { result == Timecode { hours, minutes, seconds, frames } }

  is_in_range =
    0 <= hours < 24 and 0 <= minutes < 60 and 0 <= seconds < 60 and 0 <= frames < labels_per_second
  if not is_in_range { fail BadTimecode.out_of_range }
  if minutes % 10 != 0 and seconds == 0 and frames < skipped_labels { fail BadTimecode.skipped }
  Timecode { hours, minutes, seconds, frames }
}

pub fn Timecode.frame_count(self) -> FrameCount {
  claim never panics

  minute = @hours * 60 + @minutes
  short_minutes = minute - minute / 10
  (minute * 60 + @seconds) * labels_per_second + @frames - short_minutes * skipped_labels
}

pub fn from_frame_count(count: FrameCount) -> Timecode {
  claim never panics
  claim result.frame_count() == count

  // Each ten minutes are a full one and then nine short ones. Count the short ones that have begun,
  // and put back the labels that they skipped.
  rest = count % frames_per_ten_minutes
  short_minutes = count / frames_per_ten_minutes * 9
    + if rest < frames_per_full_minute {
      0
    } else {
      (rest - skipped_labels) / frames_per_short_minute
    }

  label = count + short_minutes * skipped_labels
  second = label / labels_per_second
  Timecode {
    hours: second / 3600,
    minutes: second / 60 % 60,
    seconds: second % 60,
    frames: label % labels_per_second,
  }
}

pub proof fn frame_count_round_trips(timecode: Timecode) {
  claim from_frame_count(timecode.frame_count()) == timecode
}

// Returns the timecode that is `distance` frames earlier. Before midnight comes 23:59:59;29.
pub fn Timecode.minus(self, distance: Frames) -> Timecode {
  claim never panics
  claim label_of(result) == stepped_back(label_of(self), distance)

  proof steps_back_count_down(self, distance)
  from_frame_count((@frame_count() - distance).floor_mod(frames_per_day))
}

// Returns the timecode that is `distance` frames later. After 23:59:59;29 comes midnight.
pub fn Timecode.plus(self, distance: Frames) -> Timecode {
  claim never panics
  claim result.minus(distance) == self

  proof frame_count_round_trips(self)
  from_frame_count((@frame_count() + distance % frames_per_day) % frames_per_day)
}

pub proof fn back_then_forward(point: Timecode, back: Frames, forward: Frames) {
  claim point.minus(back).plus(forward)
    == if forward < back { point.minus(back - forward) } else { point.plus(forward - back) }
}

pub proof fn forward_twice(point: Timecode, first: Frames, total: Frames) {
  claim if first <= total { point.plus(first).plus(total - first) == point.plus(total) }
}

// Returns how far forward `later` is, through midnight if need be.
pub fn Timecode.frames_until(self, later: Timecode) -> FrameCount {
  claim @plus(result) == later

  proof frame_count_round_trips(later)
  (later.frame_count() - @frame_count()).floor_mod(frames_per_day)
}

// Reads `HH:MM:SS;FF`. A colon before the frames is refused, since it marks non-drop timecode,
// which names a different frame.
pub fn parse(text: Str) -> Timecode {
  claim never panics
  claim if succeeds { spells(text, result) }
  claim every timecode: Timecode {
    if spells(text, timecode) { succeeds }
  }

  [h1, h2, ':', m1, m2, ':', s1, s2, ';', f1, f2] = text.bytes else fail BadTimecode.malformed
  Timecode(two_digits(h1, h2), two_digits(m1, m2), two_digits(s1, s2), two_digits(f1, f2))
}

fn two_digits(tens: u8, ones: u8) -> Int {
  if not tens.is_digit() or not ones.is_digit() { fail BadTimecode.malformed }
  Int(tens - '0') * 10 + Int(ones - '0')
}

pub Timecode is Shown {
  fn text(self) -> Text {
    claim spells(result, self)

    "{@hours.zero_pad(2)}:{@minutes.zero_pad(2)}:{@seconds.zero_pad(2)};{@frames.zero_pad(2)}"
  }
}

// The rest is the specification that the claims use. It shares nothing with the code above.

spec fn is_label(hours: Int, minutes: Int, seconds: Int, frames: Int) -> Bool {
  0 <= hours <= 23
    and 0 <= minutes <= 59
    and 0 <= seconds <= 59
    and 0 <= frames <= 29
    and not is_skipped(minutes, seconds, frames)
}

spec fn is_skipped(minutes: Int, seconds: Int, frames: Int) -> Bool {
  seconds == 0 and (frames == 0 or frames == 1) and minutes % 10 != 0
}

// The text is the timecode's `HH:MM:SS;FF`.
pub spec fn spells(text: [u8], timecode: Timecode) -> Bool {
  text.size == 11
    and text[2] == ':'
    and text[5] == ':'
    and text[8] == ';'
    and are_digits_of(text[0], text[1], timecode.hours)
    and are_digits_of(text[3], text[4], timecode.minutes)
    and are_digits_of(text[6], text[7], timecode.seconds)
    and are_digits_of(text[9], text[10], timecode.frames)
}

spec fn are_digits_of(tens: Int, ones: Int, number: Int) -> Bool {
  tens == Int('0') + number / 10 and ones == Int('0') + number % 10
}

pub spec data Label { hours: Int, minutes: Int, seconds: Int, frames: Int }

pub spec fn label_of(timecode: Timecode) -> Label {
  Timecode { hours, minutes, seconds, frames } = timecode
  Label { hours, minutes, seconds, frames }
}

// Turns the digits back by one, like an odometer, whether or not that label is skipped.
spec fn turned_back(label: Label) -> Label {
  if label.frames > 0 { return Label { ..label, frames: label.frames - 1 } }
  if label.seconds > 0 {
    return Label { ..label, seconds: label.seconds - 1, frames: 29 }
  }

  if label.minutes > 0 {
    return Label { ..label, minutes: label.minutes - 1, seconds: 59, frames: 29 }
  }

  Label {
    hours: if label.hours > 0 { label.hours - 1 } else { 23 },
    minutes: 59,
    seconds: 59,
    frames: 29,
  }
}

// The label of the frame before. If that would be the skipped 01, it passes over 01 and 00.
spec fn previous(label: Label) -> Label {
  back = turned_back(label)
  if is_skipped(back.minutes, back.seconds, back.frames) {
    turned_back(turned_back(back))
  } else {
    back
  }
}

pub spec fn stepped_back(label: Label, steps: Int) -> Label {
  if steps <= 0 { label } else { previous(stepped_back(label, steps - 1)) }
}

proof fn a_step_back_counts_down(count: FrameCount) {
  claim previous(label_of(from_frame_count(count)))
    == label_of(from_frame_count((count - 1).floor_mod(frames_per_day)))
}

// Each step back takes one from the frame count, so by induction n steps take n.
proof fn steps_back_count_down(start: Timecode, steps: Frames) {
  claim stepped_back(label_of(start), steps)
    == label_of(from_frame_count((start.frame_count() - steps).floor_mod(frames_per_day)))

  if steps == 0 {
    frame_count_round_trips(start)  // With no steps, this is just the round trip.
  } else {
    steps_back_count_down(start, steps - 1)
    a_step_back_counts_down((start.frame_count() - (steps - 1)).floor_mod(frames_per_day))
  }
}
