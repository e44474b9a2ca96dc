// The log of takes, which numbers each recording that has ended, and keeps the latest.
import ./deck { Recording }

const takes_kept = 1000

pub data Take { number: Int, recording: Recording }

// Every command copies the suite, so the list is frozen, and only a new take copies it.
pub type TakeLog { pub readonly count: Int = 0, latest: Frozen<List<Recording>> = Frozen.of([]) }
  claim @latest.size == min(@count, takes_kept)

pub fn new() -> TakeLog { TakeLog {} }

pub fn TakeLog.add(edit self, recording: Recording) {
  claim @count == old @count + 1 and @get(@count) == Take { number: @count, recording }
  claim keeps_takes(old self, self)

  @count = @next_number()
  @latest = Frozen.of(@latest.last_items(takes_kept - 1) + [recording])
}

pub fn TakeLog.next_number(self) -> Int { @count.checked_add(1) else out_of_numbers() }

// At a take for every frame, this is ten billion years away.
pub fn out_of_numbers() -> never { panic("2^63 takes have been logged") }

pub fn TakeLog.get(self, number: Int) -> Take? {
  claim (result is not none) == (1 <= number <= @count and number > @count - 1000)
  claim if result is some(found) { found.number == number }

  forgotten = @count - @latest.size
  if not (forgotten < number <= @count) { return none }
  Take { number, recording: @latest[number - forgotten - 1] }
}

// Each take in the earlier log is the same in the later one, unless it has 1,000 after it there.
pub spec fn keeps_takes(earlier: TakeLog, later: TakeLog) -> Bool {
  earlier.count <= later.count and every number in max(later.count - 999, 1)..=earlier.count {
    later.get(number) == earlier.get(number)
  }
}
