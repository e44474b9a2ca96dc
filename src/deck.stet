// The simulated tape deck. It doesn't know who is in control.
import ./timecode { Frames, Timecode }

pub type Deck = stopped(Timecode) | cued(Timecode)

pub type Operation = cue(point: Timecode, preroll: Frames) | stop

pub type Mode = stopped | cued

// What the deck's front panel shows.
pub data Display { mode: Mode, position: Timecode }

pub fn new() -> Deck { :stopped(timecode.midnight) }

pub fn Deck.display(self) -> Display {
  match self {
    :stopped(position) => Display { mode: :stopped, position }
    :cued(position) => Display { mode: :cued, position }
  }
}

// Returns the deck as it is after an operation.
pub fn Deck.after(self, operation: Operation) -> Deck {
  match operation {
    :cue(point, preroll) => :cued(point.minus(preroll))
    :stop => :stopped(@display().position)
  }
}
