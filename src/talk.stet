// Handles one connection: it reads each line, has the suite carry it out, and sends the reply.
import net
import tasks
import server/listener
import ./keepalive
import ./lines
import ./protocol { BadLine }
import ./replies { Told }
import ./session { Session }
import ./turns { Pace }

// After this many bad lines in a row, a client in line gets one more error, and then none.
const max_bad_lines_answered = 100

pub const options: listener.Options = listener.Options {
  max_connections: 10_000,
  files_per_connection: 0,
  memory_per_connection: 256 << 10,  // A client that never reads holds about 200 KB in buffers.
  queues_new_callers: false,         // The listener's own queue lets later clients go first.
  shutdown_timeout: 4s,
  limits: tasks.Limits { cpu: :per_slice(10s), memory: 1 << 20 },
}

pub fn handle_connection(edit connection: listener.Connection) {
  // A connection is one client, from start to end.
  claim session.open.calls.size <= 1

  // It runs nothing but what its client has just sent, so a bad line does nothing.
  claim never uses listener.Connection.read_line_or except [lines.read_next]
  claim never uses listener.Connection.skip except [lines.read_next]
  claim before protocol.parse_command(line) {
    last lines.read_next returned received and line == received
  }

  claim before Session.run(_, command) { last protocol.parse_command returned command }
  claim before Session.run(_, _) {
    after lines.read_next returned _ { protocol.parse_command called }
  }

  claim never uses protocol.error_line except [reject_line]

  // No line is run twice.
  claim before Session.run(_, _) {
    after Session.run returned _ { listener.Connection.read_line_or returned some(_) }
  }

  // It sends only the reply to the command that it has just run, an error, or a notice.
  claim before Told.reply(_, _, outcome) { last Session.run returned outcome }
  claim never uses listener.Connection.send except [Told.reply, Told.catch_up, reject_line]

  // No take's `finished` line is made twice, and `Told` sends each of those lines once.
  claim before protocol.finished_line(announced) {
    protocol.finished_line(announced) never returned _
  }

  // It hangs up over a typo only on a client that has never sent a valid command.
  claim if succeeds { protocol.parse_command never returned _ }

  // Nothing is run for a client whose unknown command came first, as in another protocol's traffic.
  claim before Session.run(_, _) {
    Session.run called or protocol.parse_command never failed :unknown_command
  }

  // It never hangs up on a client that's in line. Only a failed read or write ends that connection,
  // and a line that's too long doesn't count.
  claim if succeeds { not was_left_in_line() }
  claim if fails {
    listener.Connection.send failed _
      or listener.Connection.flush failed _
      or any listener.Connection.read_line_or failed reason { reason is not :too_long }
      or (listener.Connection.read_line_or failed :too_long and not was_left_in_line())
  }

  // Bad lines can't make a write fail either. However many a client in line sends, it's sent at
  // most 101 errors before its next valid command, which is too few to back up.
  claim before protocol.error_line(_) {
    after Session.run returned outcome {
      outcome.after is :not_in_line or Session.run called or protocol.error_line.calls.size <= 100
    }
  }

  // Nor may the listener drop that client for being silent or slow, or to make room for another.
  claim before listener.Connection.read_line_or(reader, _, _, _) {
    if was_left_in_line() {
      reader.idle_timeout == forever
        and reader.read_timeout == forever
        and reader.evict_when_full is :never
    }
  }

  // When it ends, its own client is released, and nobody else.
  claim after session.open() returned opened { session.disconnect(opened.client) called }
  claim if succeeds or fails { session.disconnect.calls.size == 1 }

  keepalive.drop_if_peer_vanishes(connection.socket)
  client = session.open()
  var told = Told()
  var has_sent_command = false
  var errors_in_a_row = 0
  var pace = Pace()
  loop {
    invariant was_left_in_line() == told.is_in_line()
    invariant has_sent_command == (Session.run called)
    invariant has_sent_command == (protocol.parse_command returned _)
    invariant has_sent_command or protocol.parse_command never failed :unknown_command
    invariant every protocol.finished_line(announced) returned _ {
      announced.number <= told.take_number
    }

    invariant after Session.run returned outcome {
      outcome.after is :not_in_line
        or Session.run called
        or protocol.error_line.calls.size <= errors_in_a_row
    }

    set_patience(edit connection, told.is_in_line())
    command = protocol.parse_command(
      lines.read_next(edit connection, client, edit told, edit pace)
    ) catch BadLine(problem) {
      reject_line(edit connection, problem, told.is_in_line(), edit errors_in_a_row)

      // A stranger may be speaking some other protocol, but a typo mustn't disconnect an editor.
      if problem is :unknown_command and not has_sent_command { return }
      continue
    }

    has_sent_command = true
    errors_in_a_row = 0

    told.reply(edit connection, client.run(command))
  }
}

fn set_patience(edit connection: listener.Connection, is_in_line: Bool) {
  // A long wait or a long recording needs no commands, and a stray key mustn't end either.
  connection.idle_timeout = if is_in_line { forever } else { options.idle_timeout }
  connection.read_timeout = connection.idle_timeout

  // A full listener would otherwise give a slow typist's connection to a newcomer.
  connection.evict_when_full = if is_in_line { :never } else { options.evict_when_full }
}

// Errors that are never read would back up, and cost a client in line its connection.
fn reject_line(
  edit connection: listener.Connection,
  problem: BadLine,
  is_in_line: Bool,
  edit errors_in_a_row: Int,
) {
  claim before listener.Connection.send(_, bytes) {
    last protocol.error_line returned error and bytes == error.bytes
  }

  if not is_in_line { return connection.send(protocol.error_line(problem)) }

  // With no reply to push it out, what's held back would wait for the end of the paste.
  if errors_in_a_row > max_bad_lines_answered { return connection.flush() }

  errors_in_a_row += 1
  error = if errors_in_a_row > max_bad_lines_answered { BadLine.too_many } else { problem }
  connection.send(protocol.error_line(error))
}

spec fn was_left_in_line() -> Bool {
  last Session.run returned outcome and outcome.after is not :not_in_line
}

// The listener calls this whenever a connection ends, unless handle_connection returned normally.
pub fn send_goodbye(socket: net.Conn, reason: listener.EndReason) {
  match reason {
    :full => _ = Net.write(socket, "bye server full\n")
    :draining => _ = Net.write(socket, "bye shutting down\n")
    :idle => _ = Net.write(socket, "bye idle\n")
    :too_long => _ = Net.write(socket, "bye line too long\n")
    :stopped(_) | :closed | :aborted => {}
  }
}
