// Waits for a client's next line, and keeps it up to date with its notices meanwhile.
import server/listener { Connection, EndReason }
import ./protocol { BadLine }
import ./replies { Told, has_kept_track }
import ./session { Session }
import ./turns { Pace }

const max_line_size = 256

// Returns the next line. An overlong one is thrown away, and fails with `BadLine.too_long` once it
// has ended. If the client isn't in line, it ends the connection at once instead.
pub fn read_next(
  edit connection: Connection,
  client: Session,
  edit told: Told,
  edit pace: Pace,
) -> List<u8> {
  // It reads one whole line, and returns it only if no part of it was found to be over 256 bytes.
  claim before Connection.read_line_or(_, max_bytes, _, _) {
    max_bytes == 256 and Connection.read_line_or never returned some(_)
  }

  claim if succeeds {
    last Connection.read_line_or returned some(received)
      and result == received
      and Connection.read_line_or never failed _
  }

  // An overlong line is reported only when its end has been read, so the next call can't return it.
  claim if fails BadLine(_) { last Connection.read_line_or returned some(_) }

  // However fast that line pours in, no reply or notice has to wait for its end.
  claim before Connection.read_line_or(_, _, _, _) {
    after Connection.read_line_or failed _ { Connection.flush returned _ }
  }

  // It ends the connection only for a failed read or write, or an overlong line from out of line.
  claim if fails EndReason(_) { had_to_end((old told).is_in_line()) }

  // It sends nothing but notices, and `told` keeps track of them.
  claim never uses Connection.send except [Told.catch_up]
  claim if succeeds or fails BadLine(_) { has_kept_track(old told, told) }

  var is_overlong = false
  loop {
    invariant is_overlong == (Connection.read_line_or failed _)
    invariant has_kept_track(old told, told)

    if told.is_behind(client) { told.catch_up(edit connection, client) }
    connection.mark_idle()  // A shutdown doesn't wait for a connection that is between requests.
    take_turn_if_ahead(edit connection, edit pace, is_overlong)

    received = connection.read_line_or(
      max_line_size,
      client.wakeup(),
      () => told.is_behind(client),
    ) catch :too_long {
      if not told.is_in_line() { fail EndReason.too_long }
      drop_what_has_arrived(edit connection)
      is_overlong = true
      continue
    }

    line = received else continue  // A notice is owed.
    if is_overlong { fail BadLine.too_long }
    return line
  }
}

// A client that waits for each reply has nothing buffered, so it never waits for a turn. Nor does
// anyone in a shutdown, which lets in no newcomers and has little time.
fn take_turn_if_ahead(edit connection: Connection, edit pace: Pace, is_overlong: Bool) {
  bytes_ahead = connection.buffered_size()
  if (bytes_ahead > 0 or is_overlong) and not listener.is_draining() {
    pace.wait_for_turn(bytes_ahead, () => connection.flush())
  }
}

// Drops the part of an overlong line that's here. `skip_line` would wait for the rest, and delay a
// notice.
fn drop_what_has_arrived(edit connection: Connection) {
  // It never drops the next line with it.
  claim before Connection.skip(reader, size) { not reader.buffered().first_items(size).has('\n') }

  connection.skip(connection.buffered().find_or_end('\n'))
  connection.flush()  // A read sends what's held back only if it has to wait, and it may never.
}

// A read or a write has failed. For a client in line, a line that's too long doesn't count.
pub spec fn had_to_end(is_in_line: Bool) -> Bool {
  Connection.send failed _
    or Connection.flush failed _
    or any Connection.read_line_or failed reason { reason is not :too_long or not is_in_line }
}
