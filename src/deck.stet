// The simulated tape deck. It doesn't know who is in control. No timer moves its tape: the position
// is worked out from the time whenever someone looks. So is where an edit punches in and out, which
// is why a late server can't record a frame too many.
import ./timecode { Frames, Timecode, label_of, stepped_back }

// 29.97 frames a second is exactly 30,000 frames in 1,001 seconds, or 3 in 100.1 ms.
const frames_per_cycle = 3
const micros_per_cycle = 100_100

// Where and when the tape started to move.
pub data Roll { start: Timecode, since: MonotonicTime }

const frames_in_12_hours = 1_294_704

pub type EditLength = Int where 1 <= it <= frames_in_12_hours

// An edit rolls for `preroll` frames up to `in_point`, and then records `length` frames.
pub data Edit { in_point: Timecode, length: EditLength, preroll: Frames }

// A deck that's recording had played `lead_in` frames of its roll when it started to record.
// An edit stays on the deck after it has finished, until the next operation.
pub type Deck =
  | stopped(Timecode)
  | cued(Timecode)
  | playing(Roll)
  | recording(roll: Roll, lead_in: Frames)
  | editing(plan: Edit, since: MonotonicTime)

pub type Operation = cue(point: Timecode, preroll: Frames) | play | stop | record | make_edit(Edit)

pub type BadTrim = no_edit | bad_length | already_reached

pub type Mode = stopped | cued | playing | prerolling | recording

// What the deck's front panel shows.
pub data Display { mode: Mode, position: Timecode }

// An unbroken stretch of tape that has been recorded. It may go round the day more than once.
pub data Recording { start: Timecode, frames: Frames } where frames >= 1

// The frame after the last one.
pub fn Recording.end(self) -> Timecode { @start.plus(@frames) }

pub fn new() -> Deck { :stopped(timecode.midnight) }

pub fn Deck.display(self, now: MonotonicTime) -> Display {
  claim never panics
  claim terminates
  claim match self {
    :stopped(position) => result.mode is :stopped and result.position == position
    :cued(position) => result.mode is :cued and result.position == position
    :playing(roll) => result.mode is :playing and has_rolled_to(roll, result.position, now)
    :recording(roll, _) => result.mode is :recording and has_rolled_to(roll, result.position, now)
    :editing(plan, since) => shows_edit(result, plan, frames_gone_by(since, now))
  }

  match self {
    :stopped(position) => Display { mode: :stopped, position }
    :cued(position) => Display { mode: :cued, position }
    :playing(roll) => Display { mode: :playing, position: roll.position(now) }
    :recording(roll, _) => Display { mode: :recording, position: roll.position(now) }
    :editing(plan, since) => plan.display(frames_between(since, now))
  }
}

// An edit is in progress from the start of its preroll until the tape reaches OUT.
pub fn Deck.is_in_edit(self, now: MonotonicTime) -> Bool {
  claim result == (self is :editing(plan, since) and not has_reached_out(plan, since, now))

  self is :editing(_, _) and @display(now).mode is not :stopped
}

// Returns the deck as it is after an operation.
pub fn Deck.after(self, operation: Operation, now: MonotonicTime) -> Deck {
  claim never panics
  claim terminates
  claim match operation {
    :cue(point, preroll) =>
      result is :cued(parked) and label_of(parked) == stepped_back(label_of(point), preroll)
    :play => result is :playing(roll) and carries_on(self, roll, now)
    :make_edit(plan) => result == :editing(plan, now)
    :stop => result == :stopped(@display(now).position)
    :record if self is :recording(_, _) or @is_in_edit(now) => result == self
    :record => result is :recording(roll, lead_in)
      and carries_on(self, roll, now)
      and lead_in == frames_gone_by(roll.since, now)
  }

  // Only a cue or an edit makes the tape jump.
  claim if operation is :play | :stop | :record {
    result.display(now).position == @display(now).position
  }

  match operation {
    :cue(point, preroll) => :cued(point.minus(preroll))
    :play => :playing(@roll(now))
    :stop => :stopped(@display(now).position)
    :record if self is :recording(_, _) or @is_in_edit(now) => self
    :record => {
      roll = @roll(now)
      :recording(roll, frames_between(roll.since, now))
    }
    :make_edit(plan) => :editing(plan, now)
  }
}

// Moves the OUT of the edit in progress, and returns the new one. `frames` is negative to move it
// earlier, and none if it's too large for an Int.
pub fn Deck.trim(edit self, frames: Int?, now: MonotonicTime) -> Timecode {
  claim never panics
  claim match trim_fault(old self, frames, now) {
    some(fault) => fails fault and self == old self
    none => succeeds and has_moved_out(old self, self, frames, result)
  }

  :editing(plan, since) = self else fail BadTrim.no_edit
  if not @is_in_edit(now) { fail BadTrim.no_edit }

  sum = plan.length.checked_add(frames else fail BadTrim.bad_length) else fail BadTrim.bad_length
  length = EditLength.of(sum) else fail BadTrim.bad_length

  // The deck would have had to punch out already, and what it has recorded can't be taken back.
  if frames_between(since, now) - plan.preroll >= length { fail BadTrim.already_reached }

  self = :editing(Edit { ..plan, length }, since)
  plan.in_point.plus(length)
}

// Returns what the deck has recorded since its last break, if that's a frame or more.
pub fn Deck.recorded(self, now: MonotonicTime) -> Recording? {
  claim (result?.frames else 0) == frames_recorded(self, now)

  // It runs from where the deck was when it began to record, up to where the deck is now.
  claim if result is some(recording) {
    recording.end() == @display(now).position and match self {
      :recording(roll, lead_in) =>
        stepped_back(label_of(recording.start), lead_in) == label_of(roll.start)
      :editing(plan, _) => recording.start == plan.in_point
      :stopped(_) | :cued(_) | :playing(_) => false
    }
  }

  // Whenever anyone looks, an edit has recorded nothing outside its points.
  claim if self is :editing(plan, _) and result is some(recording) {
    recording.start == plan.in_point and recording.frames <= plan.length
  }

  (start, frames) = match self {
    :stopped(_) | :cued(_) | :playing(_) => return none
    :recording(roll, lead_in) => {
      gone_by = frames_between(roll.since, now)
      proof timecode.forward_twice(roll.start, lead_in, gone_by)
      (roll.start.plus(lead_in), gone_by - lead_in)
    }
    :editing(plan, since) => {
      gone_by = frames_between(since, now)
      proof timecode.back_then_forward(plan.in_point, plan.preroll, gone_by)
      (plan.in_point, min(gone_by - plan.preroll, plan.length))
    }
  }

  if frames < 1 { none } else { Recording { start, frames } }
}

// Returns what an edit recorded, if the deck has stopped by itself on its OUT, and is still there.
pub fn Deck.finished_edit(self, now: MonotonicTime) -> Recording? {
  claim if self is :editing(plan, since) and has_reached_out(plan, since, now) {
    result == Recording { start: plan.in_point, frames: plan.length }
  } else {
    result is none
  }

  if self is :editing(_, _) and not @is_in_edit(now) { @recorded(now) } else { none }
}

// Returns when the deck's edit reaches OUT, unless its preroll is too long for any clock.
pub fn Deck.edit_end_time(self) -> MonotonicTime? {
  claim never panics
  claim every now: MonotonicTime {
    if self is :editing(plan, since) and now < MonotonicTime.distant_future() {
      has_reached_out(plan, since, now) == (result is some(end_time) and now >= end_time)
    }
  }

  :editing(plan, since) = self else return none
  frames = i128(plan.preroll) + plan.length
  micros = try Int.of((frames * micros_per_cycle + frames_per_cycle - 1) / frames_per_cycle)
  since + try Duration.checked_from_micros(micros)
}

// Returns the recording that an operation would leave behind. Only `record` can carry one on.
pub fn Deck.recording_ended_by(self, operation: Operation, now: MonotonicTime) -> Recording? {
  // What has been recorded is either left behind whole or still on the deck, and never both.
  claim if result is none {
    @after(operation, now).recorded(now) == @recorded(now)
  } else {
    result == @recorded(now) and @after(operation, now).recorded(now) is none
  }

  if operation is :record and @display(now).mode is :recording { none } else { @recorded(now) }
}

// A tape that is already moving keeps its roll. A new one would lose the part of a frame that has
// gone by, so the tape would fall behind at each `play` or `record`.
fn Deck.roll(self, now: MonotonicTime) -> Roll {
  match self {
    :playing(roll) | :recording(roll, _) => roll
    :editing(plan, since) if @is_in_edit(now) => Roll { start: plan.parking_point(), since }
    :stopped(_) | :cued(_) | :editing(_, _) => Roll { start: @display(now).position, since: now }
  }
}

fn Edit.parking_point(self) -> Timecode { @in_point.minus(@preroll) }

// The mode goes by the frames that have gone by. A preroll of a day or more passes IN on its way.
fn Edit.display(self, gone_by: Frames) -> Display {
  claim shows_edit(result, self, gone_by)

  proof timecode.back_then_forward(@in_point, @preroll, gone_by)
  if gone_by - @preroll >= @length {
    return Display { mode: :stopped, position: @in_point.plus(@length) }
  }

  Display {
    mode: if gone_by < @preroll { :prerolling } else { :recording },
    position: @parking_point().plus(gone_by),
  }
}

fn Roll.position(self, now: MonotonicTime) -> Timecode { @start.plus(frames_between(@since, now)) }

// The clock never goes back, but this has an answer for any time. Every release comes through here,
// and one that panicked would leave the deck with a client that has gone.
fn frames_between(since: MonotonicTime, now: MonotonicTime) -> Frames {
  if now < since { return 0 }
  (now - since).micros() * frames_per_cycle / micros_per_cycle
}

// The rest is the specification that the claims use. It shares nothing with the code above.

// This counts whole frames, at 30,000 in 1,001 seconds.
spec fn frames_gone_by(since: MonotonicTime, now: MonotonicTime) -> Int {
  max((now - since).micros(), 0) * 30_000 / 1_001_000_000
}

// The tape has moved by as many frames as have gone by.
spec fn has_rolled_to(roll: Roll, position: Timecode, now: MonotonicTime) -> Bool {
  stepped_back(label_of(position), frames_gone_by(roll.since, now)) == label_of(roll.start)
}

spec fn has_reached_out(plan: Edit, since: MonotonicTime, now: MonotonicTime) -> Bool {
  frames_gone_by(since, now) >= plan.preroll + plan.length
}

// An edit prerolls until it's at IN, records from there, and stays on OUT.
spec fn shows_edit(display: Display, plan: Edit, gone_by: Int) -> Bool {
  past_in = gone_by - plan.preroll
  here = label_of(display.position)
  in_point = label_of(plan.in_point)
  if past_in < 0 {
    display.mode is :prerolling and here == stepped_back(in_point, -past_in)
  } else if past_in < plan.length {
    display.mode is :recording and stepped_back(here, past_in) == in_point
  } else {
    display.mode is :stopped and stepped_back(here, plan.length) == in_point
  }
}

spec fn frames_recorded(deck: Deck, now: MonotonicTime) -> Int {
  match deck {
    :stopped(_) | :cued(_) | :playing(_) => 0
    :recording(roll, lead_in) => max(frames_gone_by(roll.since, now) - lead_in, 0)
    :editing(plan, since) if has_reached_out(plan, since, now) => plan.length
    :editing(plan, since) => max(frames_gone_by(since, now) - plan.preroll, 0)
  }
}

pub spec fn trim_fault(deck: Deck, frames: Int?, now: MonotonicTime) -> BadTrim? {
  :editing(plan, since) = deck else return :no_edit
  if has_reached_out(plan, since, now) { return :no_edit }

  distance = frames else return :bad_length
  length = plan.length + distance
  if length < 1 or length > 1_294_704 { return :bad_length }
  if frames_gone_by(since, now) >= plan.preroll + length { :already_reached } else { none }
}

// OUT has moved by just that many frames, to `out_point`, and the rest of the edit is as it was.
pub spec fn has_moved_out(before: Deck, after: Deck, frames: Int?, out_point: Timecode) -> Bool {
  before is :editing(plan, since)
    and after is :editing(trimmed, trimmed_since)
    and frames is some(distance)
    and trimmed.length == plan.length + distance
    and stepped_back(label_of(out_point), trimmed.length) == label_of(plan.in_point)
    and trimmed.in_point == plan.in_point
    and trimmed.preroll == plan.preroll
    and trimmed_since == since
}

// A tape at rest starts now from where it is, and one that's moving isn't disturbed.
spec fn carries_on(deck: Deck, roll: Roll, now: MonotonicTime) -> Bool {
  match deck {
    :stopped(position) | :cued(position) => roll.start == position and roll.since == now
    :playing(earlier) | :recording(earlier, _) => roll == earlier
    :editing(plan, since) if not has_reached_out(plan, since, now) => roll.since == since
      and label_of(roll.start) == stepped_back(label_of(plan.in_point), plan.preroll)
    :editing(plan, _) => roll.since == now
      and stepped_back(label_of(roll.start), plan.length) == label_of(plan.in_point)
  }
}
