// deck --listen HOST:PORT
//
// Lets editors queue for control of one simulated tape deck. README.md describes the protocol.

import cli
import net
import tasks
import server/listener { Connection }
import ./commands
import ./edit_timer
import ./lines
import ./replies { Told }
import ./session { Session }
import ./suite { SharedSuite }
import ./talk
import ./turns { Turns }

// The claims of these functions cover every way to reach the deck, the line and the log.
claim never uses SharedSuite except [
  session.open,
  Session.run,
  Session.standing,
  Session.finished_edit,
  edit_timer.run,
  session.disconnect,
]

claim never uses session.open except [talk.handle_connection]
claim never uses Session.run except [talk.handle_connection]
claim never uses session.disconnect except [talk.handle_connection]

// The claims of these cover every line that's read from a client, and every reply, error or notice.
claim never uses Connection.read_line_or except [lines.read_next]
claim never uses Connection.skip except [lines.drop_what_has_arrived]
claim never uses lines.read_next except [commands.read_next]
claim never uses Connection.send except [commands.read_next, Told.reply]

data Options is cli.Cli {
  listen: net.Address,  // where editors connect
}

// The exit code is 2 for a bad option, and 1 for any other failure.
fn main() {
  Options { listen: address } = cli.read<Options>("deck")
  with SharedSuite = suite.new(), Turns = turns.new() {
    has_listened = listener.serve(
      address.host,
      address.port,
      talk.options,
      port => Console.line("listening on {address.line_with_port(port)}"),
      connection => talk.handle_connection(edit connection),
      talk.send_goodbye,
      background: edit_timer.run,
    )
    if not has_listened { tasks.quit(1) }
  }
}
