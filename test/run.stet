// Checks the built server on real sockets. It's run with the program's path in PROGRAM and a free
// port in PORT.
import exec
import net
import settings
import tasks
import unix

fn main() {
  program = Env.get("PROGRAM") else panic("PROGRAM isn't set")
  port = settings.port("PORT") else panic("PORT isn't set")
  command = exec.any_program(program, ["--listen", "127.0.0.1:{port}"])
  :started(server) = exec.start(command, exec.Start { output: :pipe, error: :inherit })
    else panic("the server didn't start")
  if Exec.stream(server, :output)?.next() is none { panic("the server didn't start") }

  ann = net.connect("127.0.0.1", port)
  bo = net.connect("127.0.0.1", port)
  expect_reply(ann, "request", "ok in-control")
  expect_reply(bo, "request", "ok waiting 1")
  expect_reply(bo, "play", "refused waiting 1")

  // The largest preroll is 2,413,663 frames more than a whole number of days.
  expect_reply(ann, "cue 00:00:00;00 9223372036854775807", "ok cued 01:37:44;01")
  expect_reply(ann, "cue 01:01:00;02 1", "ok cued 01:00:59;29")

  // On the real clock, the tape has crossed into the next minute by the time that Ann leaves.
  expect_reply(ann, "play", "ok playing 01:00:59;29")
  _ = tasks.sleep(100ms)
  expect_reply(ann, "release", "ok not-in-line")
  if read_line(bo) != "granted" { panic("control didn't pass on") }
  bo.add("status\n".bytes)
  status = read_line(bo)
  if not status.starts_with("ok stopped 01:01:") {
    panic("the deck didn't roll and stop: {status}")
  }

  // On Windows, :term is a kill.
  stopped = exec.stop(server, :term, 10s)
  if stopped is not :exited(0) and Process.system() is not :windows {
    panic("the server didn't stop cleanly")
  }
}

fn expect_reply(client: net.Conn, command: Str, expected: Str) {
  client.add("{command}\n".bytes)
  reply = read_line(client)
  if reply != expected { panic("`{command}` got `{reply}`, and not `{expected}`") }
}

// Only one line is ever on its way to a client here.
fn read_line(client: net.Conn) -> Text {
  var line = List<u8>()
  while not line.ends_with("\n") { line.extend(client.next() else panic("the server hung up")) }
  line.utf8_lossy().trim_end()
}
