// Makes clients that send lines ahead of their replies take turns.
//
// The listener shares the core with every connection that's ready to run. With 1,000 of those, it
// takes seconds to let in a crowd of newcomers, and a later request from an editor who's already
// connected gets ahead of theirs. A connection that's waiting here isn't ready to run. So however
// many are busy, the listener shares the core with only a few.
import semaphore { Semaphore }
import tasks

// Each client has its first turn without queueing, so long ones would let a flood begin unchecked.
const lines_per_turn = 25

// A client is flooding once it's this many bytes ahead, or has had this many turns, until it slows
// down enough to spend `slow_turn` on one. The listener reads 4,096 bytes at a time.
const bytes_per_burst = 4000
const turns_per_burst = 40
const slow_turn = 250ms

// Flooders have a queue of their own, so that a short burst doesn't wait behind them.
pub type Lane = burst | flood

pub type Queues { burst: Semaphore, flood: Semaphore }

pub shared port Turns = Queues { handle }

pub fn new() -> Queues { Queues { burst: Semaphore.new(1), flood: Semaphore.new(1) } }

fn Queues.handle(edit self, lane: Lane, request: semaphore.Request) -> semaphore.Response {
  match lane {
    :burst => @burst.handle(request)
    :flood => @flood.handle(request)
  }
}

// How hard one client has been sending.
pub type Pace {
  lane: Lane = :burst,
  turns_this_burst: Int = 0,
  lines_this_turn: Int = 0,
  // When it last left a queue, or was last found to have slowed down.
  turn_timed_from: MonotonicTime,
}

pub fn Pace.new() -> Pace { Pace { turn_timed_from: Clock.monotonic() } }

// Call this before reading a line that's been sent ahead. It returns at once while the client's
// turn lasts, and otherwise waits for the next, which in a flood may take a long time. If other
// clients are ahead in the queue, it calls `before_queueing` first.
pub fn Pace.wait_for_turn<E>(edit self, bytes_ahead: Int, before_queueing: fn() fails E) {
  @choose_lane(bytes_ahead, Clock.monotonic())
  @lines_this_turn += 1
  if @lines_this_turn < lines_per_turn { return }

  queue_in(@lane, before_queueing)
  if @lane is :burst { @turns_this_burst += 1 }
  @lines_this_turn = 0
  @turn_timed_from = Clock.monotonic()  // Time in a queue doesn't count as slowing down.
}

fn Pace.choose_lane(edit self, bytes_ahead: Int, now: MonotonicTime) {
  if now - @turn_timed_from >= slow_turn {
    @lane = :burst
    @turns_this_burst = 0
    @turn_timed_from = now
  }

  if bytes_ahead >= bytes_per_burst or @turns_this_burst >= turns_per_burst { @lane = :flood }
}

fn queue_in<E>(lane: Lane, before_queueing: fn() fails E) {
  if pass_through(lane, 0s) { return }
  before_queueing()
  _ = pass_through(lane, forever)  // If a shutdown cancels this, the next read ends the connection.
}

// A queue lets one client through each time that the other tasks have run. The permit isn't kept
// for the turn itself, since a client that stopped reading would then hold up the rest.
fn pass_through(lane: Lane, timeout: Duration) -> Bool {
  semaphore.with_permit_from(
    request => Turns.handle(lane, request),
    timeout,
    () => tasks.sleep(0s) is :woke,
  ) catch _ {
    false
  }
}
