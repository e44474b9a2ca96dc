// Handles one connection, from its start to its end: it gets each command, has the suite carry it
// out, and sends the reply.
import net
import tasks
import server/listener { Connection }
import ./commands
import ./keepalive
import ./lines
import ./protocol
import ./replies { Told }
import ./session { Session }
import ./turns { Pace }

pub const options: listener.Options = listener.Options {
  max_connections: 10_000,
  files_per_connection: 0,
  // A client that never reads holds about 200 KB in buffers. The listener gives connections only
  // half of the memory limit, so it admits one for each 512 KB.
  memory_per_connection: 256 << 10,
  queues_new_callers: false,  // The listener's own queue lets later clients go first.
  shutdown_timeout: 4s,
  limits: tasks.Limits { cpu: :per_slice(10s), memory: 1 << 20 },
}

pub fn handle_connection(edit connection: Connection) {
  // A connection is one client. When it ends, that client is released, and nobody else.
  claim session.open.calls.size <= 1
  claim after session.open() returned opened { session.disconnect(opened.client) called }
  claim if succeeds or fails { session.disconnect.calls.size == 1 }

  // It runs nothing but the command that it has just read, and runs that once.
  claim before Session.run(_, command) {
    last commands.read_next returned some(typed)
      and command == typed
      and after Session.run returned _ { commands.read_next returned _ }
  }

  // It answers with that command's outcome.
  claim before Told.reply(_, _, outcome) { last Session.run returned outcome }

  // It reads on only once it has run that command, and tells the reader the truth about the client.
  claim before commands.read_next(_, _, told, _, is_stranger) {
    commands.read_next never failed _
      and after commands.read_next returned _ { Session.run returned _ }
      and is_stranger == (Session.run never called)
      and told.is_in_line() == was_left_in_line()
  }

  // No take's `finished` line is made twice, and `Told` sends each of those lines once.
  claim before protocol.finished_line(announced) {
    protocol.finished_line(announced) never returned _
  }

  // It hangs up only on a client that has never sent a valid command.
  claim if succeeds {
    protocol.parse_command never returned _ and Session.run never called
  }

  // Otherwise only a failed read or write ends the connection of a client in line.
  claim if fails { lines.had_to_end(was_left_in_line()) }

  // Nor may the listener drop that client for being silent or slow, or to make room for another.
  claim before Connection.read_line_or(reader, _, _, _) {
    if was_left_in_line() {
      reader.idle_timeout == forever
        and reader.read_timeout == forever
        and reader.evict_when_full is :never
    }
  }

  keepalive.drop_if_peer_vanishes(connection.socket)
  client = session.open()
  var told = Told(), pace = Pace(), is_stranger = true
  loop {
    invariant is_stranger == (Session.run never called)
    invariant is_stranger == (protocol.parse_command never returned _)
    invariant told.is_in_line() == was_left_in_line()
    invariant every protocol.finished_line(announced) returned _ {
      announced.number <= told.take_number
    }

    set_read_limits(edit connection, told.is_in_line())
    command =
      commands.read_next(edit connection, client, edit told, edit pace, is_stranger) else return
    is_stranger = false
    told.reply(edit connection, client.run(command))
  }
}

fn set_read_limits(edit connection: Connection, is_in_line: Bool) {
  // A long wait or a long recording needs no commands, and a stray key mustn't end either.
  connection.idle_timeout = if is_in_line { forever } else { options.idle_timeout }
  connection.read_timeout = connection.idle_timeout

  // A full listener would otherwise give a slow typist's connection to a newcomer.
  connection.evict_when_full = if is_in_line { :never } else { options.evict_when_full }
}

spec fn was_left_in_line() -> Bool {
  last Session.run returned outcome and outcome.after is not :not_in_line
}

// The listener calls this whenever a connection ends, unless handle_connection returned normally.
pub fn send_goodbye(socket: net.Conn, reason: listener.EndReason) {
  match reason {
    :full => _ = Net.write(socket, "bye server full\n")
    :draining => _ = Net.write(socket, "bye shutting down\n")
    :idle => _ = Net.write(socket, "bye idle\n")
    :too_long => _ = Net.write(socket, "bye line too long\n")
    :stopped(_) | :closed | :aborted => {}
  }
}
