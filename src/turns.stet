// Makes clients that send lines ahead of their replies take turns.
//
// The listener shares the core with every connection that's ready to run. With 1,000 of those, it
// takes seconds to let in a crowd of newcomers, and a later request from an editor who's already
// connected gets ahead of theirs. A connection that's waiting here isn't ready to run. So however
// many are busy, the listener shares the core with only a few.
import semaphore { Semaphore }
import tasks

// Each client has its first turn without queueing, so long ones would let a flood begin unchecked.
const lines_per_turn = 25

// A client is flooding once it's this many bytes ahead, or has had this many turns, until it slows
// down enough to spend `slow_turn` on one. The listener reads 4,096 bytes at a time.
const bytes_per_burst = 4000
const turns_per_burst = 40
const slow_turn = 250ms

// Flooders have a queue of their own, so that a short burst doesn't wait behind them.
pub type Lane = burst | flood

pub type Queues { burst: Semaphore, flood: Semaphore }

pub shared port Turns = Queues { handle }

pub fn new() -> Queues { Queues { burst: Semaphore.new(1), flood: Semaphore.new(1) } }

fn Queues.handle(edit self, lane: Lane, request: semaphore.Request) -> semaphore.Response {
  match lane {
    :burst => @burst.handle(request)
    :flood => @flood.handle(request)
  }
}

// How hard one client has been sending.
pub type Pace {
  lines_this_turn: Int = 0,
  burst_turns_left: Int = turns_per_burst,
  since: MonotonicTime,
}

pub fn Pace.new() -> Pace { Pace { since: Clock.monotonic() } }

// Counts a line that's been sent ahead. If the client has used up its turn, it waits for another.
// It calls `before_queueing` first if other clients are ahead of it.
pub fn Pace.count_line<E>(edit self, bytes_ahead: Int, before_queueing: fn() fails E) {
  now = Clock.monotonic()
  if now - @since >= slow_turn {
    @burst_turns_left = turns_per_burst
    @since = now
  }

  if bytes_ahead >= bytes_per_burst { @burst_turns_left = 0 }
  @lines_this_turn += 1
  if @lines_this_turn < lines_per_turn { return }

  if @burst_turns_left > 0 {
    @burst_turns_left -= 1
    wait_for_turn(:burst, before_queueing)
  } else {
    wait_for_turn(:flood, before_queueing)
  }

  @lines_this_turn = 0
  @since = Clock.monotonic()  // Time in a queue doesn't count as slowing down.
}

fn wait_for_turn<E>(lane: Lane, before_queueing: fn() fails E) {
  if pass_through(lane, 0s) { return }
  before_queueing()
  _ = pass_through(lane, forever)  // If a shutdown cancels this, the next read ends the connection.
}

// A queue lets one client through each time that the other tasks have run. The permit isn't kept
// for the turn itself, since a client that stopped reading would then hold up the rest.
fn pass_through(lane: Lane, timeout: Duration) -> Bool {
  semaphore.with_permit_from(
    request => Turns.handle(lane, request),
    timeout,
    () => tasks.sleep(0s) is :woke,
  ) catch _ {
    false
  }
}
