// The simulated tape deck. It doesn't know who is in control. No timer moves its tape: the position
// is worked out from the time whenever someone looks.
import ./timecode { Frames, Timecode, label_of, stepped_back }

// 29.97 frames a second is exactly 30,000 frames in 1,001 seconds, or 3 in 100.1 ms.
const frames_per_cycle = 3
const micros_per_cycle = 100_100

// Where and when the tape started to move.
pub data Roll { start: Timecode, since: MonotonicTime }

// A deck that's recording had played `lead_in` frames of its roll when it started to record.
pub type Deck =
  | stopped(Timecode)
  | cued(Timecode)
  | playing(Roll)
  | recording(roll: Roll, lead_in: Frames)

pub type Operation = cue(point: Timecode, preroll: Frames) | play | stop | record

pub type Mode = stopped | cued | playing | recording

// What the deck's front panel shows.
pub data Display { mode: Mode, position: Timecode }

// An unbroken stretch of tape that has been recorded. It may go round the day more than once.
pub data Recording { start: Timecode, frames: Frames } where frames >= 1

// The frame after the last one.
pub fn Recording.end(self) -> Timecode { @start.plus(@frames) }

pub fn new() -> Deck { :stopped(timecode.midnight) }

pub fn Deck.display(self, now: MonotonicTime) -> Display {
  claim never panics
  claim terminates
  claim match self {
    :stopped(position) => result.mode is :stopped and result.position == position
    :cued(position) => result.mode is :cued and result.position == position
    :playing(roll) => result.mode is :playing and has_rolled_to(roll, result.position, now)
    :recording(roll, _) => result.mode is :recording and has_rolled_to(roll, result.position, now)
  }

  match self {
    :stopped(position) => Display { mode: :stopped, position }
    :cued(position) => Display { mode: :cued, position }
    :playing(roll) => Display { mode: :playing, position: roll.position(now) }
    :recording(roll, _) => Display { mode: :recording, position: roll.position(now) }
  }
}

// Returns the deck as it is after an operation.
pub fn Deck.after(self, operation: Operation, now: MonotonicTime) -> Deck {
  claim never panics
  claim terminates
  claim match operation {
    :cue(point, preroll) =>
      result is :cued(parked) and label_of(parked) == stepped_back(label_of(point), preroll)
    :play => result is :playing(roll) and carries_on(self, roll, now)
    :stop => result == :stopped(@display(now).position)
    :record => result is :recording(roll, _) and carries_on(self, roll, now)
  }

  // Only a cue makes the tape jump.
  claim if operation is not :cue(_, _) { result.display(now).position == @display(now).position }

  match operation {
    :cue(point, preroll) => :cued(point.minus(preroll))
    :play => :playing(@roll(now))
    :stop => :stopped(@display(now).position)
    :record if self is :recording(_, _) => self
    :record => :recording(@roll(now), @roll(now).frames(now))
  }
}

// Returns what the deck has recorded since its last break, if that's a frame or more.
pub fn Deck.recorded(self, now: MonotonicTime) -> Recording? {
  :recording(roll, lead_in) = self else return none
  frames = roll.frames(now) - lead_in
  if frames < 1 { return none }
  Recording { start: roll.start.plus(lead_in), frames }
}

// Returns the recording that an operation would leave behind. Only `record` can carry one on.
pub fn Deck.recording_ended_by(self, operation: Operation, now: MonotonicTime) -> Recording? {
  if operation is :record and @display(now).mode is :recording { none } else { @recorded(now) }
}

// A tape that is already moving keeps its roll. A new one would lose the part of a frame that has
// gone by, so the tape would fall behind at each `play` or `record`.
fn Deck.roll(self, now: MonotonicTime) -> Roll {
  match self {
    :stopped(start) | :cued(start) => Roll { start, since: now }
    :playing(roll) | :recording(roll, _) => roll
  }
}

fn Roll.position(self, now: MonotonicTime) -> Timecode { @start.plus(@frames(now)) }

// The clock never goes back, but this has an answer for any time. Every release comes through here,
// and one that panicked would leave the deck with a client that has gone.
fn Roll.frames(self, now: MonotonicTime) -> Frames {
  if now < @since { return 0 }
  (now - @since).micros() * frames_per_cycle / micros_per_cycle
}

// The rest is the specification that the claims use. It shares nothing with the code above.

// The tape has moved by as many whole frames as have gone by, at 30,000 in 1,001 seconds.
spec fn has_rolled_to(roll: Roll, position: Timecode, now: MonotonicTime) -> Bool {
  frames = max((now - roll.since).micros(), 0) * 30_000 / 1_001_000_000
  stepped_back(label_of(position), frames) == label_of(roll.start)
}

// A tape at rest starts now from where it is, and one that's moving isn't disturbed.
spec fn carries_on(deck: Deck, roll: Roll, now: MonotonicTime) -> Bool {
  match deck {
    :stopped(position) | :cued(position) => roll.start == position and roll.since == now
    :playing(earlier) | :recording(earlier, _) => roll == earlier
  }
}
