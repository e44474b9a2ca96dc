// Helpers for the tests in scenes/, which has a file for each topic. A scene runs the real main on
// a simulated network and clock, so a wait takes no time and a race can be repeated.
import server/scenarios { checkpoint, wait, write_bytes }

pub fn with_server(scenario: fn()) {
  scenarios.run(main, settings: ["--listen", "127.0.0.1:8090"], scenario)
}

// Sends text on the named connection, which stays open, and returns what arrives within a second.
// It listens until nothing has come for 100 ms, so two calls in a row are at least that far apart.
pub fn send(connection: Str, text: Str) -> Text {
  write_bytes(connection, text, 1s).bytes().utf8_lossy()
}

pub fn receive(connection: Str) -> Text { send(connection, "") }

// The first of these gets control, and the rest wait in order.
pub fn line_up(names: [Str]) {
  for name in names { expect send(name, "request\n").starts_with("ok ") }
}

// Has Ann, who is in control, set the tape rolling, and returns when she did.
pub fn start_tape(command: Str, reply: Str) -> Int {
  started_ms = checkpoint().at
  expect send("ann", "{command}\n") == "{reply}\n"
  started_ms
}

pub fn wait_until(started_ms: Int, elapsed: Duration) { wait(time_until(started_ms, elapsed)) }

// Returns what the connection has been sent by that time.
pub fn receive_by(connection: Str, started_ms: Int, elapsed: Duration) -> Text {
  write_bytes(connection, "", time_until(started_ms, elapsed)).bytes().utf8_lossy()
}

fn time_until(started_ms: Int, elapsed: Duration) -> Duration {
  Duration.from_ms(started_ms - checkpoint().at) + elapsed
}

// Records for 60 frames with Ann in control and Bo waiting, and expects that `interrupt` made no
// difference to the deck or to them.
pub fn record_through(interrupt: fn()) {
  line_up(["ann", "bo"])
  started_ms = start_tape("record", "ok recording 00:00:00;00")
  interrupt()
  wait_until(started_ms, 2020ms)  // This is the middle of frame 60.
  expect send("ann", "status\n") == "ok recording 00:00:02;00 in-control\n"
  expect send("bo", "request\n") == "ok waiting 1\n"
}
