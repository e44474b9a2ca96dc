// The simulated tape deck. It doesn't know who is in control. No timer moves its tape: the position
// is worked out from the time whenever someone looks.
import ./timecode { Frames, Timecode }

// 29.97 frames a second is exactly 30,000 frames in 1,001 seconds, or 3 in 100.1 ms.
const frames_per_cycle = 3
const micros_per_cycle = 100_100

// Where and when the tape started to move.
pub data Roll { start: Timecode, since: MonotonicTime }

pub type Deck = stopped(Timecode) | cued(Timecode) | playing(Roll) | recording(Roll)

pub type Operation = cue(point: Timecode, preroll: Frames) | play | stop | record

pub type Mode = stopped | cued | playing | recording

// What the deck's front panel shows.
pub data Display { mode: Mode, position: Timecode }

pub fn new() -> Deck { :stopped(timecode.midnight) }

pub fn Deck.display(self, now: MonotonicTime) -> Display {
  match self {
    :stopped(position) => Display { mode: :stopped, position }
    :cued(position) => Display { mode: :cued, position }
    :playing(roll) => Display { mode: :playing, position: roll.position(now) }
    :recording(roll) => Display { mode: :recording, position: roll.position(now) }
  }
}

// Returns the deck as it is after an operation.
pub fn Deck.after(self, operation: Operation, now: MonotonicTime) -> Deck {
  match operation {
    :cue(point, preroll) => :cued(point.minus(preroll))
    :play => :playing(@roll(now))
    :stop => :stopped(@display(now).position)
    :record => :recording(@roll(now))
  }
}

// A tape that is already moving keeps its roll. A new one would lose the part of a frame that has
// gone by, so the tape would fall behind at each `play` or `record`.
fn Deck.roll(self, now: MonotonicTime) -> Roll {
  match self {
    :stopped(start) | :cued(start) => Roll { start, since: now }
    :playing(roll) | :recording(roll) => roll
  }
}

fn Roll.position(self, now: MonotonicTime) -> Timecode {
  @start.plus((now - @since).micros() * frames_per_cycle / micros_per_cycle)
}
