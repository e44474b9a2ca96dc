// Checks the built server on real sockets. It's run with the program's path in PROGRAM and a free
// port in PORT.
import exec
import net
import settings
import unix

fn main() {
  program = Env.get("PROGRAM") else panic("PROGRAM isn't set")
  port = settings.port("PORT") else panic("PORT isn't set")
  command = exec.any_program(program, ["--listen", "127.0.0.1:{port}"])
  :started(server) = exec.start(command, exec.Start { output: :pipe, error: :inherit })
    else panic("the server didn't start")
  if Exec.stream(server, :output)?.next() is none { panic("the server didn't start") }

  var clients = List<net.Conn>()
  for place in 0..100 {
    client = net.connect("127.0.0.1", port)
    client.add("request\n".bytes)
    expected = if place == 0 { "ok in-control\n" } else { "ok waiting {place}\n" }
    if (client.next() else []).utf8_lossy() != expected { panic("a client got the wrong place") }
    clients.push(client)
  }

  // On Windows, :term is a kill.
  stopped = exec.stop(server, :term, 10s)
  if stopped is not :exited(0) and Process.system() is not :windows {
    panic("the server didn't stop cleanly")
  }
}
