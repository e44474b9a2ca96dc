// The edit suite: the deck, the line of clients that have asked for control of it, the log of what
// they have recorded, and their rules.
import shared_state { SharedState }
import ./deck { BadTrim, Deck, Display, Operation, Recording, has_moved_out, trim_fault }
import ./takes { Take, TakeLog, keeps_takes }
import ./timecode { Timecode, label_of, stepped_back }

pub type ClientId = distinct Int

// A client that is waiting in place 1 is the next to get control.
pub type Standing = in_control | waiting(place: Int) | not_in_line

// A number is none if it's too large for an Int, and so for any take or trim.
pub type Command =
  | request
  | release
  | status
  | count_takes
  | show_take(Int?)
  | operate(Operation)
  | trim(frames: Int?)

pub type Reply =
  | standing(Standing)
  | status(Display, Standing)
  | take_count(Int)
  | found_take(Take)
  | no_such_take
  | done(Display)
  | edit_in_progress
  | trimmed(out_point: Timecode)
  | not_trimmed(BadTrim)
  | refused(Standing)

// The first client in `line` is the one in control, so there can't be two, and the deck can't be
// free while someone waits. Each change copies the line, which the limit on connections keeps
// short.
pub type Suite {
  pub readonly deck: Deck = deck.new(),
  line: List<ClientId> = [],
  log: TakeLog = takes.new(),
  clients_admitted: Int = 0,
  ids_given: ProofOnly<List<ClientId>> = proof_only([]),
}
  // Nobody holds two places.
  claim every i in 0..@line.size {
    every j in 0..i { @line[i] != @line[j] }
  }

  // The deck is stopped whenever nobody is in control.
  claim if @line.is_empty() { @deck is :stopped(_) }

  // An id that has been given out is never forgotten, and the count has passed it.
  claim every method { (old @ids_given).is_prefix_of(@ids_given) }
  claim every id in @ids_given { Int(id) <= @clients_admitted }

  // Only a command changes the deck, the line or the log.
  claim every method except [handle] {
    @deck == old @deck and @line == old @line and @log == old @log
  }

pub shared port SharedSuite = SharedState<Suite>

pub fn new() -> SharedState<Suite> { shared_state.new(Suite {}) }

// Returns an id for a new connection.
pub fn Suite.admit(edit self) -> ClientId {
  // No two connections ever count as one client.
  claim not (old @ids_given).has(result)
  claim @ids_given == old @ids_given + [result]

  @clients_admitted += 1
  client = ClientId(@clients_admitted)
  @ids_given = proof_only(@ids_given + [client])
  client
}

pub fn Suite.controller(self) -> ClientId? { @line.first() }

pub fn Suite.standing(self, client: ClientId) -> Standing {
  claim match result {
    :in_control => @line.first() == client
    :waiting(place) => place >= 1 and @line.get(place) == client
    :not_in_line => not @line.has(client)
  }

  place = @line.find(client) else return :not_in_line
  if place == 0 { :in_control } else { :waiting(place) }
}

// Returns the take of the client's edit, from when it reaches OUT until the next operation.
pub fn Suite.finished_edit(self, client: ClientId, now: MonotonicTime) -> Take? {
  claim never panics except [takes.out_of_numbers]

  // Only the controller is told, and it's told what anyone who asks for that take will be.
  claim result?.recording == if @line.first() == client { @deck.finished_edit(now) } else { none }
  claim if result is some(finished) { @log_at(now).get(finished.number) == finished }

  if @controller() != client { return none }
  recording = try @deck.finished_edit(now)
  Take { number: @log.next_number(), recording }
}

// Returns the log as clients see it. An edit's take is in it from the moment that the edit
// finishes, though it isn't stored until the next operation.
fn Suite.log_at(self, now: MonotonicTime) -> TakeLog {
  claim has_gained(@log, result, @deck.finished_edit(now))

  var log = @log
  if @deck.finished_edit(now) is some(recording) { log.add(recording) }
  log
}

pub proof fn time_changes_no_take(suite: Suite, now: MonotonicTime, later: MonotonicTime) {
  require now <= later, suite.log.count < Int.max_value()
  claim keeps_takes(suite.log_at(now), suite.log_at(later))
}

// Carries out a client's command. This is the only way to change the deck, the line or the log, and
// a disconnect is a release.
pub fn Suite.handle(edit self, client: ClientId, command: Command, now: MonotonicTime) -> Reply {
  spec had_control = (old @line).first() == client
  claim never panics except [takes.out_of_numbers]

  // Nothing from a client that isn't in control changes the deck or the log.
  claim if not had_control { @deck == old @deck and @log == old @log }

  // An operation is carried out for the controller, except `record` during an edit. Anyone else is
  // refused and told their place.
  claim if command is :operate(operation) {
    if had_control and operation is :record and (old @deck).is_in_edit(now) {
      @deck == old @deck and result is :edit_in_progress
    } else if had_control {
      @deck == (old @deck).after(operation, now) and result == :done(@deck.display(now))
    } else {
      result == :refused(@standing(client))
    }
  }

  // A cue parks the deck where stepping back from the cue point, a frame at a time, would take it.
  claim if had_control and command is :operate(:cue(point, preroll)) {
    @deck is :cued(parked) and label_of(parked) == stepped_back(label_of(point), preroll)
  }

  // The controller's trim moves OUT as it asked, or else changes nothing and gives the reason.
  claim if command is :trim(frames) {
    if not had_control {
      result == :refused(@standing(client))
    } else if trim_fault(old @deck, frames, now) is some(fault) {
      result == :not_trimmed(fault) and @deck == old @deck
    } else {
      result is :trimmed(out_point) and has_moved_out(old @deck, @deck, frames, out_point)
    }
  }

  // No trim moves the tape, starts or ends a recording, or changes what has been recorded.
  claim if command is :trim(_) {
    @deck.display(now) == (old @deck).display(now)
      and @deck.recorded(now) == (old @deck).recorded(now)
      and @log == old @log
      and @log_at(now) == (old self).log_at(now)
  }

  // A client joins at the back, keeps its place if it asks again, and leaves only by its own
  // release.
  claim @line == match command {
    :request => if (old @line).has(client) { old @line } else { old @line + [client] }
    :release => without(old @line, client)
    :status | :count_takes | :show_take(_) | :operate(_) | :trim(_) => old @line
  }

  // Whatever one client sends, no other loses control, loses its place or moves back.
  claim every place, other in old @line {
    if other != client { @line.find(other) is some(new_place) and new_place <= place }
  }

  // When the controller releases, the deck stops where it is, and the client that has waited
  // longest has control.
  claim if had_control and command is :release {
    @deck == :stopped((old @deck).display(now).position) and @line.first() == (old @line).get(1)
  }

  claim if command is :request | :release { result == :standing(@standing(client)) }

  // A status is true of the deck and of its sender.
  claim if command is :status { result == :status(@deck.display(now), @standing(client)) }

  // So are the answers about takes.
  claim if command is :count_takes { result == :take_count(@log_at(now).count) }
  claim if command is :show_take(asked) {
    if asked is some(number) and @log_at(now).get(number) is some(found) {
      result == :found_take(found)
    } else {
      result is :no_such_take
    }
  }

  // Not even the controller changes the deck or the log by asking, or by asking for control again.
  claim if command is :request | :status | :count_takes | :show_take(_) {
    @deck == old @deck and @log == old @log
  }

  // Whatever the command, what the deck had recorded is either still on it, or is the next take.
  spec recorded = (old @deck).recorded(now)
  claim if @deck.recorded(now) == recorded {
    @log == old @log
  } else {
    @deck.recorded(now) is none and has_gained(old @log, @log, recorded)
  }

  // No command changes a take that a client could have seen.
  claim keeps_takes((old self).log_at(now), @log_at(now))

  has_control = @controller() == client
  match command {
    :request => {
      @line.push_unique(client)
      :standing(@standing(client))
    }
    :release => {
      if has_control { operate(edit @deck, edit @log, :stop, now) }
      if @line.find(client) is some(place) { _ = @line.remove(place) }
      :standing(:not_in_line)
    }
    :status => :status(@deck.display(now), @standing(client))
    :count_takes => :take_count(@log_at(now).count)
    :show_take(some(number)) => :found_take(@log_at(now).get(number) else return :no_such_take)
    :show_take(none) => :no_such_take
    :operate(operation) => {
      if not has_control { return :refused(@standing(client)) }
      if operation is :record and @deck.is_in_edit(now) { return :edit_in_progress }
      operate(edit @deck, edit @log, operation, now)
      :done(@deck.display(now))
    }
    :trim(frames) => {
      if not has_control { return :refused(@standing(client)) }
      :trimmed(@deck.trim(frames, now)) catch problem { :not_trimmed(problem) }
    }
  }
}

fn operate(edit deck: Deck, edit log: TakeLog, operation: Operation, now: MonotonicTime) {
  if deck.recording_ended_by(operation, now) is some(recording) { log.add(recording) }
  deck = deck.after(operation, now)
}

spec fn without(line: [ClientId], client: ClientId) -> [ClientId] {
  place = line.find(client) else return line
  line[..place] + line[place + 1..]
}

// The later log is the earlier one, with the recording as its next take if there is one.
spec fn has_gained(earlier: TakeLog, later: TakeLog, recorded: Recording?) -> Bool {
  recording = recorded else return later == earlier
  later.count == earlier.count + 1
    and later.get(later.count)?.recording == recording
    and keeps_takes(earlier, later)
}
