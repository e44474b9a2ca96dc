// Has the system end a connection whose machine has vanished, since that machine can't say so.
import net
import sockets { SocketOption, Sockets }

// A client is dropped once its machine has acknowledged nothing for this long.
const vanish_timeout = 180s
const first_probe_after = 60s
const probe_interval = 10s

// Keepalive probes go only to a quiet connection. While a line such as `granted` is waiting to be
// acknowledged, it's the user timeout that applies, and without one Linux tries for 15 minutes.
pub fn drop_if_peer_vanishes(socket: net.Conn) {
  probes = (vanish_timeout - first_probe_after).ms() / probe_interval.ms()
  set_option(socket, :keepalive_idle, :time(first_probe_after))
  set_option(socket, :keepalive_interval, :time(probe_interval))
  set_option(socket, :keepalive_probes, :number(probes))
  set_option(socket, :user_timeout, :time(vanish_timeout))
}

// A client is still served on a system that lacks the option.
fn set_option(socket: net.Conn, option: SocketOption, value: sockets.OptionValue) {
  if Sockets.set_option(socket, option, value) is :failed(problem)
      and problem is not :absent | :closed {
    Log.line("couldn't set {option.name}, so a vanished client may be dropped late: {problem}")
  }
}
