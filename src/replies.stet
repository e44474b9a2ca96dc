// Sends a client its replies and its two notices, `granted` and `finished`. The suite says only how
// things stand, so a notice is owed whenever that's ahead of what the client has been told.
import server/listener { Connection }
import ./protocol
import ./session { Outcome, Session }
import ./suite { Standing }
import ./takes { Take }

// What one client has been told so far. `take_number` is that of the last take announced to it.
pub type Told { pub readonly standing: Standing = :not_in_line, pub readonly take_number: Int = 0 }

pub fn Told.new() -> Told { Told {} }

// Only a client's own commands put it in line or take it out, so this is never out of date.
pub fn Told.is_in_line(self) -> Bool { @standing is not :not_in_line }

// Sends the reply to a command. If control passed or an edit finished while that command was on its
// way, the notice goes first.
pub fn Told.reply(edit self, edit connection: Connection, outcome: Outcome) {
  claim before Told.send_notices(_, _, standing, finished) {
    standing == outcome.before and finished == outcome.finished
  }

  // Apart from those notices, it sends only the suite's own reply.
  claim before protocol.reply_line(reply) { reply == outcome.reply }
  claim never uses Connection.send except [Told.send_notices, send_reply]

  @send_notices(edit connection, outcome.before, outcome.finished)
  send_reply(edit connection, outcome.reply)
  @standing = outcome.after
}

// Sends any notice that's owed now, between commands.
pub fn Told.catch_up(edit self, edit connection: Connection, client: Session) {
  claim before Told.send_notices(_, _, standing, finished) {
    last Session.standing returned standing and last Session.finished_edit returned finished
  }

  claim never uses Connection.send except [Told.send_notices]

  @send_notices(edit connection, client.standing(), client.finished_edit())
}

// Returns whether `catch_up` has anything to send. This runs for every line, so it asks the suite
// only about the notice that the client could be owed.
pub fn Told.is_behind(self, client: Session) -> Bool {
  match @standing {
    :not_in_line => false
    :waiting(_) => @is_owed_granted(client.standing())
    :in_control => @unannounced(client.finished_edit()) is not none
  }
}

fn Told.send_notices(edit self, edit connection: Connection, standing: Standing, finished: Take?) {
  // It sends only a notice that is true.
  claim before protocol.finished_line(announced) { finished == announced }
  claim before Connection.send(_, bytes) {
    (bytes == protocol.granted_line.bytes and standing is :in_control)
      or (last protocol.finished_line returned notice and bytes == notice.bytes)
  }

  // A `finished` line is sent once for each time that it's made.
  claim before Connection.send(_, _) {
    after protocol.finished_line returned _ { Connection.send never called }
  }

  if @is_owed_granted(standing) {
    connection.send(protocol.granted_line)
    @standing = :in_control
  }

  if @unannounced(finished) is some(found) {
    connection.send(protocol.finished_line(found))
    @take_number = found.number
  }
}

fn send_reply(edit connection: Connection, reply: suite.Reply) {
  claim before Connection.send(_, bytes) {
    last protocol.reply_line returned line and bytes == line.bytes
  }

  connection.send(protocol.reply_line(reply))
}

fn Told.is_owed_granted(self, standing: Standing) -> Bool {
  @standing is :waiting(_) and standing is :in_control
}

// The suite goes on reporting a finished edit until the next operation, but it's announced once.
fn Told.unannounced(self, finished: Take?) -> Take? {
  if finished is some(found) and found.number > @take_number { found } else { none }
}

// `told` has kept track of the notices made since it was `earlier`, and they've moved nobody into
// the line or out of it.
pub spec fn has_kept_track(earlier: Told, told: Told) -> Bool {
  told.is_in_line() == earlier.is_in_line()
    and told.take_number >= earlier.take_number
    and every protocol.finished_line(announced) returned _ { announced.number <= told.take_number }
}
