// Handles one connection: it reads each line, has the suite carry it out, and sends the reply.
import net
import shared_state
import tasks
import server/listener
import ./protocol
import ./suite { ClientId, Command, Reply, SharedSuite, Standing }

const max_line_size = 256
const control_passed = tasks.Notify.new()

pub const options: listener.Options = listener.Options {
  max_connections: 10_000,
  files_per_connection: 0,
  read_timeout: 60s,  // This still limits half a line from a client whose idle timeout is off.
  shutdown_timeout: 4s,
  limits: tasks.Limits { cpu: :per_slice(10s), memory: 1 << 20 },
}

// However a connection ends, even in a panic, its Session is dropped, and that releases its place.
unique type Session { client: ClientId } cleanup run_command(client, :release)

// A command's reply, and where its sender stood just before and just after it.
data Outcome { before: Standing, reply: Reply, after: Standing }

pub fn handle_connection(edit connection: listener.Connection) {
  session = Session { client: shared_state.change(SharedSuite, (suite, _) => suite.admit()) }
  client = session.client
  var last_told: Standing = :not_in_line
  loop {
    if is_owed_notice(last_told, current_standing(client)) {
      connection.send(protocol.granted_line)
      last_told = :in_control
    }

    // A long wait or a long recording needs no commands. TCP keepalive drops a dead client.
    connection.idle_timeout = if last_told is :not_in_line { options.idle_timeout } else { forever }
    connection.mark_idle()  // A shutdown doesn't wait for a connection that is between requests.
    line = connection.read_line_or(
      max_line_size,
      control_passed_to(client),
      () => is_owed_notice(last_told, current_standing(client)),
    ) else continue

    command = protocol.parse_command(line) catch problem {
      connection.send(protocol.error_line(problem))

      // A stranger may be speaking some other protocol, but a typo mustn't cost an editor the deck.
      if problem is :unknown_command and last_told is :not_in_line { return }
      continue
    }

    // Control may have passed while the line was on its way, and then the notice goes first.
    outcome = run_command(client, command)
    if is_owed_notice(last_told, outcome.before) { connection.send(protocol.granted_line) }
    connection.send(protocol.reply_line(outcome.reply))
    last_told = outcome.after
  }
}

fn run_command(client: ClientId, command: Command) -> Outcome {
  shared_state.change(SharedSuite, (suite, tx) => {
    before = suite.standing(client)
    reply = suite.handle(client, command, Clock.monotonic())
    if before is :in_control and suite.controller() is some(next) and next != client {
      tx.wake_all(control_passed_to(next))
    }

    Outcome { before, reply, after: suite.standing(client) }
  })
}

fn current_standing(client: ClientId) -> Standing {
  shared_state.read(SharedSuite, suite => suite.standing(client))
}

fn is_owed_notice(last_told: Standing, standing: Standing) -> Bool {
  last_told is :waiting(_) and standing is :in_control
}

fn control_passed_to(client: ClientId) -> tasks.Notify { control_passed.derive(Int(client)) }

// The listener calls this whenever a connection ends, unless handle_connection returned normally.
pub fn send_goodbye(socket: net.Conn, reason: listener.EndReason) {
  match reason {
    :full => _ = Net.write(socket, "bye server full\n")
    :draining => _ = Net.write(socket, "bye shutting down\n")
    :idle => _ = Net.write(socket, "bye idle\n")
    :too_long => _ = Net.write(socket, "bye line too long\n")
    :stopped(_) | :closed | :aborted => {}
  }
}
