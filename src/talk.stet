// Handles one connection: it reads each line, has the suite carry it out, and sends the reply.
import net
import shared_state
import tasks
import server/listener
import ./protocol
import ./suite { ClientId, Command, Reply, SharedSuite }

const max_line_size = 256

pub const options: listener.Options = listener.Options {
  max_connections: 10_000,
  files_per_connection: 0,
  shutdown_timeout: 4s,
  limits: tasks.Limits { cpu: :per_slice(10s), memory: 1 << 20 },
}

// However a connection ends, even in a panic, its Session is dropped, and that releases its place.
unique type Session { client: ClientId } cleanup run_command(client, :release)

pub fn handle_connection(edit connection: listener.Connection) {
  session = Session { client: shared_state.change(SharedSuite, (suite, _) => suite.admit()) }
  loop {
    connection.mark_idle()  // A shutdown doesn't wait for a connection that is between requests.
    line = connection.read_line(max_line_size)

    // A bad line closes the connection, since the client may be speaking some other protocol.
    command = protocol.parse_command(line) catch problem {
      return connection.send(protocol.error_line(problem))
    }

    connection.send(protocol.reply_line(run_command(session.client, command)))
  }
}

fn run_command(client: ClientId, command: Command) -> Reply {
  shared_state.change(SharedSuite, (suite, _) => suite.handle(client, command))
}

// The listener calls this whenever a connection ends, unless handle_connection returned normally.
pub fn send_goodbye(socket: net.Conn, reason: listener.EndReason) {
  match reason {
    :full => _ = Net.write(socket, "bye server full\n")
    :draining => _ = Net.write(socket, "bye shutting down\n")
    :idle => _ = Net.write(socket, "bye idle\n")
    :too_long => _ = Net.write(socket, "bye line too long\n")
    :stopped(_) | :closed | :aborted => {}
  }
}
