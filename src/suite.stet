// The edit suite: the line of clients that have asked for control, and its rules.
import shared_state { SharedState }

pub type ClientId = distinct Int

// A client that is waiting in place 1 is the next to get control.
pub type Standing = in_control | waiting(place: Int) | not_in_line

pub type Command = request | release

pub type Reply = standing(Standing)

// The first client in `line` is the one in control, so there can't be two, and the deck can't be
// free while someone waits. Each change copies the line, which the limit on connections keeps
// short.
pub type Suite { line: List<ClientId> = [], clients_admitted: Int = 0 }
  // Nobody holds two places.
  claim every i in 0..@line.size {
    every j in 0..i { @line[i] != @line[j] }
  }

pub shared port SharedSuite = SharedState<Suite>

pub fn new() -> SharedState<Suite> { shared_state.new(Suite {}) }

// Returns an id for a new connection.
pub fn Suite.admit(edit self) -> ClientId {
  @clients_admitted += 1
  ClientId(@clients_admitted)
}

pub fn Suite.controller(self) -> ClientId? { @line.first() }

pub fn Suite.standing(self, client: ClientId) -> Standing {
  claim match result {
    :in_control => @line.first() == client
    :waiting(place) => place >= 1 and @line.get(place) == client
    :not_in_line => not @line.has(client)
  }

  place = @line.find(client) else return :not_in_line
  if place == 0 { :in_control } else { :waiting(place) }
}

// Carries out a client's command. This is the only way to change the line, and a disconnect is a
// release.
pub fn Suite.handle(edit self, client: ClientId, command: Command) -> Reply {
  // A client joins at the back, keeps its place if it asks again, and leaves only by its own
  // release.
  claim @line == match command {
    :request => if (old @line).has(client) { old @line } else { old @line + [client] }
    :release => without(old @line, client)
  }

  // Whatever one client sends, no other loses control, loses its place or moves back.
  claim every place, other in old @line {
    if other != client { @line.find(other) is some(new_place) and new_place <= place }
  }

  // When the controller releases, the client that has waited longest has control.
  claim if command is :release and (old @line).first() == client {
    @line.first() == (old @line).get(1)
  }

  claim result == :standing(@standing(client))

  match command {
    :request => @line.push_unique(client)
    :release => if @line.find(client) is some(place) { _ = @line.remove(place) }
  }

  :standing(@standing(client))
}

spec fn without(line: [ClientId], client: ClientId) -> [ClientId] {
  place = line.find(client) else return line
  line[..place] + line[place + 1..]
}
