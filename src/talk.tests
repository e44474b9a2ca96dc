// Scripted editors share the deck over a simulated network, while the test watches it at each step.
import fake_net
import shared_state
import sim { always }
import sockets { Sockets }
import test_peers { Client, PeerEvent, Step, send, with_peers }
import ./edit_timer
import ./suite { ClientId, SharedSuite }
import ./turns { Turns }

const port = 9000

// The editors that have been told that their cue, play or record was carried out.
shared port Obeyed = Roster { add, has }

type Roster { clients: List<ClientId> = [] }

fn Roster.add(edit self, client: ClientId) { @clients.push(client) }

fn Roster.has(self, client: ClientId) -> Bool { @clients.has(client) }

with fake_net, SharedSuite = suite.new(), Turns = turns.new(), Obeyed = Roster {}

// Each editor has its own way to change the deck, so the deck shows who changed it. They connect in
// this order, which gives them their ids.
table Editor | own_command: Str {
  ann        | "cue 00:01:00;02 1\n"
  bo         | "play\n"
  cy         | "record\n"
}

fn Editor.id(self) -> ClientId { ClientId(Int(self) + 1) }

fn editor_named(name: Str) -> Editor { Editor.from_name(name) else panic("{name} isn't an editor") }

// The editor connects at its turn, and its script starts at one second, as everyone's does.
fn editor(who: Editor, script: [Step]) -> Client {
  dial_ms = Int(who.id()) * 100
  start = Step { after_ms: 1000 - dial_ms, action: :wake }
  connect_at(who.name, dial_ms, [start] + script)
}

// This client connects at the given time, and its script starts then.
fn connect_at(name: Str, dial_ms: Int, script: [Step]) -> Client {
  Client { name, steps: [Step { after_ms: dial_ms, action: :dial(port) }] + script }
}

// Only Ann cues or edits, only Bo plays and only Cy records. No controller stops what it has
// started, so if the deck is stopped after that, someone else must have stopped it.
fn is_deck_as_its_controller_left_it() -> Bool {
  (deck, controller) = shared_state.read(SharedSuite, suite => (suite.deck, suite.controller()))
  match deck {
    :stopped(_) => not (controller is some(client) and Obeyed.has(client))
    :cued(_) | :editing(_, _) => controller == Editor.ann.id()
    :playing(_) => controller == Editor.bo.id()
    :recording(_, _) => controller == Editor.cy.id()
  }
}

fn is_obeyed(reply: Str) -> Bool {
  reply.words().list() is ["ok", "cued" | "playing" | "recording", _]
}

// The server has room for just the three editors.
fn serve(
  has_timer: Bool,
  handle: concurrent fn(edit Connection) fails listener.EndReason = handle_connection,
) -> Bool {
  listener.serve(
    "127.0.0.1",
    port,
    listener.Options { ..options, max_connections: 3 },
    _ => {},
    connection => handle(edit connection),
    send_goodbye,
    background: () => if has_timer { edit_timer.run() },
  )
}

// The lines that each client was sent, by its name.
type Heard = Map<Text, List<Text>>

// Runs the clients' scripts against a server. `answer` gets a client's name and each line that it's
// sent, and returns more steps for it.
fn run_clients(
  clients: [Client],
  duration: Duration,
  answer: fn(Str, Str) -> List<Step>,
  server: concurrent fn() -> Bool,
) -> Heard {
  var heard = Map<Text, List<Text>>()
  outcome = with_peers(duration, [], clients, (event, received) => {
    var steps = List<Step>()
    while test_peers.read_line(edit received) is some(line) {
      text = line.utf8_lossy()
      heard.get_or_insert(event.peer, []).push(text)
      steps.append(answer(event.peer, text))
    }

    steps
  }, server)

  expect outcome.unfinished_steps.is_empty()
  heard
}

// Runs the editors as `run_clients` does, and checks at every step that only the controller has
// changed the deck.
fn run_editors(
  editors: [Client],
  answer: fn(Str, Str) -> List<Step>,
  duration: Duration = 30s,
  has_timer: Bool = true,
) -> Heard {
  always(
    is_deck_as_its_controller_left_it,
    () => run_clients(
      editors,
      duration,
      (name, line) => {
        if is_obeyed(line) { Obeyed.add(editor_named(name).id()) }
        answer(name, line)
      },
      () => serve(has_timer),
    ),
  )
}

test "editors queue, cue across minute boundaries and disconnect" {
  leave = Step { after_ms: 1000, action: each(test_peers.Action.close, :shutdown, :reset) }
  heard = run_editors(
    [
      editor(:ann, [
        send(0, "request\ncue 01:10:00;01 2\n"),
        send(100, "cue 01:01:00;02 1\n"),
        send(900, "status\n"),
        leave,
      ]),
      editor(:bo, [
        send(200, "request\nplay\nstop\n"),
        send(2300, "play\n"),
        send(1020, "release\nplay\n"),
      ]),
      editor(:cy, [
        send(300, "record\nrequest\nrecord\n"),
        send(2700, "stop\nrecord\n"),
        send(1000, "record\n"),
        leave,
      ]),
    ],
    (_, _) => [],
  )
  expect heard["ann"] == [
    "ok in-control",
    "ok cued 01:09:59;29",
    "ok cued 01:00:59;29",
    "ok cued 01:00:59;29 in-control",
  ]
  expect heard["bo"] == [
    "ok waiting 1",
    "refused waiting 1",
    "refused waiting 1",
    "granted",
    "ok playing 01:00:59;29",
    "ok not-in-line",
    "refused not-in-line",
  ]
  expect heard["cy"] == [
    "refused not-in-line",
    "ok waiting 2",
    "refused waiting 2",
    "refused waiting 1",
    "refused waiting 1",
    "granted",
    "ok recording 01:01:01;01",
  ]
}

// Bo looks at the deck just before IN, and again 30 ms later. This test is here, and not in
// scenes/, because a scene can't send two lines less than 100 ms apart.
test "an edit prerolls, records from IN, stops on OUT and tells its editor" {
  editors = [
    editor(:ann, [send(0, "request\nedit 01:01:00;02 01:01:02;00 60\n")]),
    editor(:bo, [
      send(100, "request\n"),
      send(1890, "status\n"),
      send(30, "status\n"),
      send(1900, "status\n"),
    ]),
  ]
  var heard_at = Map<Text, MonotonicTime>()
  heard = run_editors(editors, (_, line) => {
    heard_at[line] = Clock.monotonic()
    []
  })

  (started, finished) = ("ok prerolling 01:00:58;00", "finished take 1 01:01:00;02 01:01:02;00 58")
  expect heard["ann"] == ["ok in-control", started, finished]
  expect 3937ms <= heard_at[finished] - heard_at[started] <= 3940ms
  expect heard["bo"] == [
    "ok waiting 1",
    "ok prerolling 01:00:59;29 waiting 1",
    "ok recording 01:01:00;02 waiting 1",
    "ok recording 01:01:01;29 waiting 1",
  ]
}

// Each editor asks at the same instant, sends its command without waiting to be granted, sends it
// again whenever it's granted, and leaves once it has worked.
test "when editors race, only the controller changes the deck, and each gets its turn" {
  leave = Step { action: each(test_peers.Action.send("release\n".bytes), :reset) }
  editors = Editor.all.map(who => editor(who, [send(0, "request\n{who.own_command}")]))
  var asked = Map<Text, Text>(), served = List<Text>()
  _ = simulate(only: [], () => run_editors(editors, (name, line) => {
    if not asked.has(name) { asked[name] = line }
    if served.has(name) { return [] }
    if line == "granted" { return [send(0, editor_named(name).own_command)] }
    if not is_obeyed(line) { return [] }
    served.push(name)
    [Step { ..leave, after_ms: 5000 }]
  }))

  expect served.map(name => asked[name]) == ["ok in-control", "ok waiting 1", "ok waiting 2"]
}

// Ann and Cy meddle at the same instant, and Bo makes a typo of his own.
test "nothing that the others do stops the deck, or takes it from its controller" {
  leave = Step { after_ms: 3000, action: each(test_peers.Action.close, :shutdown, :reset) }
  meddle = send(3000, "request\nstop\nstpo\ncue 01:01:00;00 0\nrelease\nrelease\nstop\nrequest\n")
  editors = [
    editor(:ann, [meddle, leave]),
    editor(:bo, [send(0, "request\nplay\n"), send(3000, "stpo\n"), send(9000, "request\n")]),
    editor(:cy, [meddle, send(3000, "release\nstpo\n")]),
  ]
  heard = simulate(only: [], () => run_editors(editors, (_, _) => []))
  expect heard["bo"]
    == ["ok in-control", "ok playing 00:00:00;00", "error unknown command", "ok in-control"]

  // Which of them is ahead depends on the race.
  meddled: List<Text> = [
    "ok waiting N",
    "refused waiting N",
    "error unknown command",
    "error drop-frame timecode skips that label",
    "ok not-in-line",
    "ok not-in-line",
    "refused not-in-line",
    "ok waiting N",
  ]
  expect heard["ann"].map(without_place) == meddled
  expect heard["cy"].map(without_place) == meddled + ["ok not-in-line", "error unknown command"]
}

fn without_place(reply: Text) -> Text {
  reply.replace("waiting 1", "waiting N").replace("waiting 2", "waiting N")
}

// All three paste at the same instant, and Bo and Cy are partway through lines when control passes.
test "editors that slip at once keep their control and their places" {
  paste = "release".pad_end(300)
  editors = [
    editor(:ann, [
      send(0, "request\ncue 01:00:00;00 0\n"),
      send(3000, paste),
      send(70_000, "\n "),
      send(5000, "release\n\n"),
    ]),
    editor(:bo, [send(1000, "request\n"), send(2000, "{paste}\npl"), send(80_000, "ay\n")]),
    editor(:cy, [send(2000, "request\n"), send(1000, paste), send(80_000, "stop\nrequest\n")]),
  ]
  heard = simulate(only: [], () => run_editors(editors, (_, _) => [], duration: 90s))
  expect heard["ann"] == [
    "ok in-control",
    "ok cued 01:00:00;00",
    "error line too long",
    "ok not-in-line",
    "error unknown command",
  ]
  expect heard["bo"] == ["ok waiting 1", "error line too long", "granted", "ok playing 01:00:00;00"]
  expect heard["cy"] == ["ok waiting 2", "error line too long", "ok waiting 1"]
}

// Without its timer, the server first notices that the edit is over when Ann's command arrives.
test "a late server still stops on OUT, and says so before its next reply" {
  (command, reply) = each(
    ("status", "ok stopped 00:00:11;00 in-control"),
    ("takes", "ok takes 1"),
    ("stop", "ok stopped 00:00:11;00"),
    ("release", "ok not-in-line"),
    ("trim +9000", "error no edit in progress"),
    ("edit 00:00:10;00 00:00:11;00 9000", "ok prerolling 23:55:09;22"),
  )
  editors = [
    editor(:ann, [
      send(0, "request\nedit 00:00:10;00 00:00:11;00 30\n"),
      send(10_000, "{command}\ntakes\n"),
    ]),
    editor(:bo, [send(5000, "take 1\n"), send(10_000, "take 1\n")]),
  ]
  heard = run_editors(editors, (_, _) => [], has_timer: false)
  logged = "take 1 00:00:10;00 00:00:11;00 30"
  expect heard["ann"]
    == ["ok in-control", "ok prerolling 00:00:09;00", "finished {logged}", reply, "ok takes 1"]
  expect heard["bo"] == ["ok {logged}", "ok {logged}"]
}

// Ann's edit of 30 frames takes 2,002 ms, and all three editors act within a millisecond or two of
// its end. Cy is next in line. Bo asks for the take then, and about the log and the deck later.
fn race_with_out(from_ann: Str, from_cy: Str) -> Heard {
  at_ms = each(2000..=2003)
  editors = [
    editor(:ann, [send(0, "request\nedit 00:00:10;00 00:00:11;00 30\n"), send(at_ms, from_ann)]),
    editor(:bo, [send(at_ms, "take 1\n"), send(5000, "take 1\ntakes\nstatus\n")]),
    editor(:cy, [send(500, "request\n"), send(at_ms - 500, from_cy)]),
  ]
  simulate(only: [], () => {
    sim.set_max_delay(2ms)  // This keeps their commands within a frame of the end.
    run_editors(editors, (_, _) => [])
  })
}

// In that race, Bo may ask too soon to find the take, but he never finds a different one.
fn expect_one_take(heard_by_bo: [Text], logged: Str, end: Str) {
  expect heard_by_bo[0] == "error no such take" or heard_by_bo[0] == "ok {logged}"
  expect heard_by_bo[1..] == ["ok {logged}", "ok takes 1", "ok stopped {end} not-in-line"]
}

test "an edit whose end races a release is either finished or cut short, and logged once" {
  heard = race_with_out(from_ann: "release\n", from_cy: "stop\n")
  is_finished = heard["ann"].size == 4
  (end, frames) = if is_finished { ("00:00:11;00", 30) } else { ("00:00:10;29", 29) }
  logged = "take 1 00:00:10;00 {end} {frames}"
  notices: List<Text> = if is_finished { ["finished {logged}"] } else { [] }
  expect heard["ann"][2..] == notices + ["ok not-in-line"]
  expect_one_take(heard["bo"], logged, end)
  expect heard["cy"] == ["ok waiting 1", "refused waiting 1", "granted"]
    or heard["cy"] == ["ok waiting 1", "granted", "ok stopped {end}"]
}

test "a trim that races OUT either lengthens the take, or leaves it as it was announced" {
  heard = race_with_out(from_ann: "trim +30\n", from_cy: "trim +60\n")
  is_in_time = heard["ann"][2].starts_with("ok ")
  (end, frames) = if is_in_time { ("00:00:12;00", 60) } else { ("00:00:11;00", 30) }
  logged = "take 1 00:00:10;00 {end} {frames}"
  if is_in_time {
    expect heard["ann"][2..] == ["ok out {end}", "finished {logged}"]
    expect heard["bo"][0] == "error no such take"
  } else {
    expect heard["ann"][2..] == ["finished {logged}", "error no edit in progress"]
  }

  expect_one_take(heard["bo"], logged, end)
  expect heard["cy"] == ["ok waiting 1", "refused waiting 1"]
}

test "the notice of a trimmed edit comes just as the tape reaches its new OUT" {
  // A slow write would hold back the end of a line for a few milliseconds after the server sent it.
  fake_net.Network.set_faults(fake_net.Faults { slow_writes_per_1000: 0 })
  (frames, due) = each(("-15", 1502ms), ("+0", 2002ms), ("+30", 3003ms))
  editors = [
    editor(:ann, [
      send(0, "request\nedit 00:00:10;00 00:00:11;00 30\n"),
      send(each(0, 500, 1490), "trim {frames}\n"),
    ]),
  ]
  var heard_at = List<MonotonicTime>()
  heard = run_editors(editors, (_, _) => {
    heard_at.push(Clock.monotonic())
    []
  })

  expect heard["ann"].size == 4 and heard["ann"][3].starts_with("finished take 1 ")
  expect heard_at[3] - heard_at[1] == due
}

// A terminal may send each key as it's pressed.
test "a newcomer to a full server can't push out an editor that is silent or types slowly" {
  typing = ["r", "e", "q", "u", "e", "s", "t", "\n"].map(key => send(11_000, key))
  heard = run_editors(
    [
      editor(:ann, [send(0, "request\ncue 01:00:00;00 0\n")] + typing),
      editor(:bo, [send(100, "request\n")] + typing),
      editor(:cy, [send(200, "request\n"), send(90_000, "request\n")]),
      connect_at("newcomer", 80_000, []),
    ],
    (_, _) => [],
    duration: 95s,
  )
  expect heard["ann"] == ["ok in-control", "ok cued 01:00:00;00", "ok in-control"]
  expect heard["bo"] == ["ok waiting 1", "ok waiting 1"]
  expect heard["cy"] == ["ok waiting 2", "ok waiting 2"]
  expect heard["newcomer"] == ["bye server full"]
}

test "a newcomer to a full server takes the place of a client that has sent nothing" {
  heard = run_editors(
    [
      editor(:ann, [send(0, "request\n")]),
      editor(:bo, []),
      editor(:cy, [send(100, "request\n")]),
      connect_at("newcomer", 10_000, [send(100, "request\n")]),
    ],
    (_, _) => [],
  )
  expect heard["ann"] == ["ok in-control"] and heard["cy"] == ["ok waiting 1"]
  expect heard["newcomer"] == ["ok waiting 2"]
}

test "a newcomer to a full server takes the place of a client that's still on its first line" {
  heard = run_editors(
    [
      editor(:ann, [send(0, "request\n")]),
      editor(:bo, [send(100, "request\n")]),
      editor(:cy, [send(0, "req")]),
      connect_at("di", 7000, [send(0, "request\n")]),
    ],
    (_, _) => [],
  )
  expect heard["ann"] == ["ok in-control"] and heard["bo"] == ["ok waiting 1"]
  expect heard["cy"] == ["bye server full"] and heard["di"] == ["ok waiting 2"]
}

// Five seconds into a connection, this stops it wherever it's waiting, so only cleanups run.
fn handle_until_stopped(edit connection: Connection, is_out_of_memory: Bool) {
  tasks.cancel_when(
    () => handle_connection(edit connection),
    () => {
      if tasks.sleep(5020ms) is not :woke { return }  // This ends in the middle of a frame.
      if not is_out_of_memory { panic("a bug") }
      hoard = List.filled(16 << 20, u8(1))
      _ = tasks.sleep(1h)
      Log.line("the limit on memory let a connection hold {hoard.size} bytes")
    },
  )
}

test "a controller that's stopped by a panic or a limit is released" {
  is_out_of_memory = each(false, true)
  sim.allow_panics(1)
  editors = [
    editor(:ann, [send(0, "request\nrecord\n")]),
    connect_at("bo", 4000, [send(100, "request\n"), send(2000, "status\n")]),
  ]
  heard = run_clients(
    editors,
    8s,
    (_, _) => [],
    () => serve(
      has_timer: false,
      connection => handle_until_stopped(edit connection, is_out_of_memory),
    ),
  )
  expect heard["bo"] == ["ok waiting 1", "granted", "ok stopped 00:00:04;03 in-control"]
}

// The simulated network has no TCP timers. slow/vanish.py watches the real ones fire.
test "every connection is set to be dropped three minutes after its machine vanishes" {
  _ = run_editors([editor(:ann, [send(0, "request\n")])], (_, _) => [])
  expect Sockets.set_option.calls.map(call => (call.args.what, call.args.value)) == [
    (:keepalive_idle, :time(60s)),
    (:keepalive_interval, :time(10s)),
    (:keepalive_probes, :number(12)),
    (:user_timeout, :time(180s)),
  ]
  expect Sockets.set_option.calls.all(call => call.result == :done)
}
