// A connection's only way to reach the suite. Each function here acts as the session's own client,
// so the code that reads lines can't act as anyone else.
import shared_state
import tasks
import ./suite { ClientId, Command, Reply, SharedSuite, Standing, Suite }

const control_passed = tasks.Notify.new()

// However a connection ends, even in a panic, its Session is dropped, and that releases its place.
pub unique type Session { pub readonly client: ClientId } cleanup disconnect(client)

// A command's reply, and where its sender stood just before and just after it.
pub data Outcome { before: Standing, reply: Reply, after: Standing }

pub fn open() -> Session {
  claim Suite.admit returned result.client
  claim shared_state.change<Suite, ClientId> returned result.client
  claim if succeeds { shared_state.change.calls.size == 1 }

  client = shared_state.change(SharedSuite, (suite, _) => {
    // Connecting changes neither the deck nor the line.
    claim suite.deck == (old suite).deck
    claim every other: ClientId { suite.standing(other) == (old suite).standing(other) }

    // The id comes from the shared suite, which remembers it. One from a copy would be given again.
    claim before Suite.admit(found) { identical(found, old suite) and not Suite.admit called }
    claim any Suite.admit(left) returned admitted { identical(left, suite) and admitted == result }

    suite.admit()
  })

  Session { client }
}

pub fn Session.run(self, command: Command) -> Outcome {
  claim before Suite.handle(_, sender, sent, _) { sender == @client and sent == command }
  claim carry_out returned result
  claim Suite.handle returned result.reply
  claim shared_state.change.calls.size == 1

  carry_out(@client, command)
}

pub fn Session.standing(self) -> Standing {
  claim Suite.standing(client: @client) returned result
  claim never uses shared_state.change

  shared_state.read(SharedSuite, suite => suite.standing(@client))
}

// This is woken when control passes to the session's client.
pub fn Session.control_passed(self) -> tasks.Notify { control_passed_to(@client) }

fn disconnect(client: ClientId) {
  claim before Suite.handle(_, sender, sent, _) { sender == client and sent is :release }
  claim Suite.handle returned _
  claim shared_state.change.calls.size == 1

  _ = carry_out(client, :release)
}

fn carry_out(client: ClientId, command: Command) -> Outcome {
  claim shared_state.change<Suite, Outcome> returned result

  shared_state.change(SharedSuite, (suite, tx) => {
    // Nothing that's done for any other client changes the controller's deck.
    claim if (old suite).standing(client) is not :in_control { suite.deck == (old suite).deck }

    // The change is one call of `handle`, at the present time, and nothing else.
    claim before Suite.handle(found, _, _, now) {
      identical(found, old suite) and last Clock.monotonic returned now and not Suite.handle called
    }

    claim any Suite.handle(left, _, _, _) returned reply {
      identical(left, suite) and reply == result.reply
    }

    claim result.before == (old suite).standing(client) and result.after == suite.standing(client)

    before = suite.standing(client)
    reply = suite.handle(client, command, Clock.monotonic())
    if before is :in_control and suite.controller() is some(next) and next != client {
      tx.wake_all(control_passed_to(next))
    }

    Outcome { before, reply, after: suite.standing(client) }
  })
}

fn control_passed_to(client: ClientId) -> tasks.Notify { control_passed.derive(Int(client)) }
