// Waits for a client's next valid command, and answers the bad lines that come before it.
import server/listener { Connection, EndReason }
import ./lines
import ./protocol { BadLine }
import ./replies { Told, has_kept_track }
import ./session { Session }
import ./suite { Command }
import ./turns { Pace }

// After this many bad lines in a row, a client in line gets one more error, and then none.
const max_bad_lines_answered = 100

// Returns the next command, or none if the connection should be closed. A stranger is a client that
// has yet to send a valid command.
pub fn read_next(
  edit connection: Connection,
  client: Session,
  edit told: Told,
  edit pace: Pace,
  is_stranger: Bool,
) -> Command? {
  // The command is what the latest line spells, so a bad line does nothing.
  claim before protocol.parse_command(line) {
    last lines.read_next returned received and line == received
  }

  claim if succeeds and result is some(command) {
    last protocol.parse_command returned command
      and after lines.read_next returned _ { protocol.parse_command called }
      and after lines.read_next failed _ { protocol.parse_command called }
  }

  // It reads on only after a bad line that has ended.
  claim before lines.read_next(_, _, _, _) {
    protocol.parse_command never returned _ and lines.read_next never failed EndReason(_)
  }

  // It gives up if, and only if, a stranger sends an unknown command before any valid one.
  claim if succeeds {
    (result is none) == (is_stranger and protocol.parse_command failed :unknown_command)
      and (result is none) == (protocol.parse_command never returned _)
  }

  // No bad line ends the connection of a client in line.
  claim if fails { lines.had_to_end((old told).is_in_line()) }

  // Apart from notices, which `told` keeps track of, it sends only errors.
  claim if succeeds { has_kept_track(old told, told) }
  claim never uses Connection.send except [lines.read_next, send_error]
  claim before send_error(_, line) {
    line == protocol.too_many_errors_line
      or (last protocol.error_line returned error and line == error)
  }

  // However many bad lines a client in line sends, it's sent too few errors to back up.
  claim if (old told).is_in_line() { send_error.calls.size <= 101 }

  var errors_sent = 0
  loop {
    invariant protocol.parse_command never returned _
    invariant not (is_stranger and protocol.parse_command failed :unknown_command)
    invariant has_kept_track(old told, told)
    invariant if told.is_in_line() { send_error.calls.size == errors_sent <= 101 }

    command = protocol.parse_command(
      lines.read_next(edit connection, client, edit told, edit pace)
    ) catch BadLine(problem) {
      if told.is_in_line() {
        reject_within_limit(edit connection, problem, edit errors_sent)
      } else {
        send_error(edit connection, protocol.error_line(problem))
      }

      // A stranger may be speaking some other protocol, but a typo mustn't disconnect an editor.
      if problem is :unknown_command and is_stranger { return none }
      continue
    }

    return command
  }
}

// Errors that are never read would back up, and cost a client in line its connection.
fn reject_within_limit(edit connection: Connection, problem: BadLine, edit errors_sent: Int) {
  if errors_sent < max_bad_lines_answered {
    send_error(edit connection, protocol.error_line(problem))
  } else if errors_sent == max_bad_lines_answered {
    send_error(edit connection, protocol.too_many_errors_line)
  } else {
    // With no reply to push it out, what's held back would wait for the end of the paste.
    return connection.flush()
  }

  errors_sent += 1
}

// Every error for a bad line goes through here, so that a claim can count them.
fn send_error(edit connection: Connection, line: Str) {
  claim before Connection.send(_, bytes) { bytes == line.bytes and Connection.send never called }

  connection.send(line)
}
