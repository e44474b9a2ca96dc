// A connection's only way to reach the suite. Each function here acts as the session's own client,
// so the code that reads lines can't act as anyone else.
import shared_state
import tasks
import ./suite { ClientId, Command, Reply, SharedSuite, Standing, Suite }
import ./takes { Take }
import ./wakeups

// However a connection ends, even in a panic, its Session is dropped, and that releases its place.
pub unique type Session { pub readonly client: ClientId } cleanup disconnect(client)

// A command's reply, and where its sender stood just before and just after it. `finished` is the
// take of an edit that had reached its OUT just before.
pub data Outcome { before: Standing, finished: Take?, reply: Reply, after: Standing }

pub fn open() -> Session {
  claim Suite.admit returned result.client
  claim shared_state.change<Suite, ClientId> returned result.client
  claim if succeeds { shared_state.change.calls.size == 1 }

  client = shared_state.change(SharedSuite, (suite, _) => {
    // Connecting changes neither the deck nor the line.
    claim suite.deck == (old suite).deck
    claim every other: ClientId { suite.standing(other) == (old suite).standing(other) }

    // The id comes from the shared suite, which remembers it. One from a copy would be given again.
    claim before Suite.admit(found) { identical(found, old suite) and not Suite.admit called }
    claim any Suite.admit(left) returned admitted { identical(left, suite) and admitted == result }

    suite.admit()
  })

  Session { client }
}

pub fn Session.run(self, command: Command) -> Outcome {
  claim before Suite.handle(_, sender, sent, _) { sender == @client and sent == command }
  claim carry_out returned result
  claim Suite.handle returned result.reply
  claim shared_state.change.calls.size == 1

  carry_out(@client, command)
}

pub fn Session.standing(self) -> Standing {
  claim Suite.standing(client: @client) returned result
  claim never uses shared_state.change

  shared_state.read(SharedSuite, suite => suite.standing(@client))
}

pub fn Session.finished_edit(self) -> Take? {
  claim Suite.finished_edit(client: @client) returned result
  claim before Suite.finished_edit(_, _, time) { last Clock.monotonic returned time }
  claim never uses shared_state.change

  now = Clock.monotonic()
  shared_state.read(SharedSuite, suite => suite.finished_edit(@client, now))
}

// This is woken when the session's client may be owed a notice.
pub fn Session.wakeup(self) -> tasks.Notify { wakeups.for_client(@client) }

fn disconnect(client: ClientId) {
  claim before Suite.handle(_, sender, sent, _) { sender == client and sent is :release }
  claim Suite.handle returned _
  claim shared_state.change.calls.size == 1

  _ = carry_out(client, :release)
}

fn carry_out(client: ClientId, command: Command) -> Outcome {
  claim shared_state.change<Suite, Outcome> returned result

  shared_state.change(SharedSuite, (suite, tx) => {
    // Nothing that's done for any other client changes the controller's deck.
    claim if (old suite).standing(client) is not :in_control { suite.deck == (old suite).deck }

    // The change is one call of `handle`, at the present time, and nothing else.
    claim before Suite.handle(found, _, _, time) {
      identical(found, old suite) and last Clock.monotonic returned time and not Suite.handle called
    }

    claim any Suite.handle(left, _, _, _) returned reply {
      identical(left, suite) and reply == result.reply
    }

    claim result.before == (old suite).standing(client) and result.after == suite.standing(client)
    claim last Clock.monotonic returned time
      and result.finished == (old suite).finished_edit(client, time)

    now = Clock.monotonic()
    before = suite.standing(client)
    finished = suite.finished_edit(client, now)
    reply = suite.handle(client, command, now)
    if before is :in_control and suite.controller() is some(next) and next != client {
      tx.wake_all(wakeups.for_client(next))
    }

    // Only an edit or a trim gives the timer a new time to wait for. Any other command can at most
    // end an edit, and then the timer does no harm: it looks at the deck again whenever it wakes.
    if before is :in_control and command is :operate(:make_edit(_)) | :trim(_) {
      tx.wake_all(wakeups.for_edit_timer)
    }

    Outcome { before, finished, reply, after: suite.standing(client) }
  })
}
