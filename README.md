# Shared deck control server

This is a TCP server for an edit suite whose editors share one simulated tape deck. They queue for control of it, first come, first served, and only the editor in control can move the tape. The deck counts 29.97 frame-per-second drop-frame timecode, so it can park an exact preroll before a cue point, even across a minute that skips labels. It can also make an edit, punching in and out on exact frames, and it keeps a log of what was recorded.

## Running it

Build the server, and start it on an address:

```sh
stet build
tmp/main --listen 127.0.0.1:9000
```

Then paste this into bash in another terminal. It connects two editors. Ann cues the deck while Bo waits, and then Bo makes an edit, which takes about three seconds. Each comment shows what its line prints.

```bash
exec 3<>/dev/tcp/127.0.0.1/9000 4<>/dev/tcp/127.0.0.1/9000
ann=3 bo=4
hear() { read -r line <&"$1" && echo "$line"; }
ask() { echo "$2" >&"$1" && hear "$1"; }

ask $ann 'request'                          # ok in-control
ask $bo 'request'                           # ok waiting 1
ask $ann 'cue 01:01:00;02 5'                # ok cued 01:00:59;25
ask $bo 'play'                              # refused waiting 1
ask $ann 'release'                          # ok not-in-line
hear $bo                                    # granted
ask $bo 'edit 01:00:58;00 01:00:59;29 30'   # ok prerolling 01:00:57;00
ask $bo 'trim +1'                           # ok out 01:01:00;02
hear $bo                                    # finished take 1 01:00:58;00 01:01:00;02 60
ask $ann 'take 1'                           # ok take 1 01:00:58;00 01:01:00;02 60
exec 3>&- 4>&-
```

Any line-based client will do as well, such as `nc 127.0.0.1 9000`. There's no sign-in, so anyone who can reach the address can join the line. Nothing is saved, so each start has the deck stopped at 00:00:00;00, and numbers its takes from 1 again.

SIGTERM shuts the server down, and it exits with 0. It exits with 2 if `--listen` is missing or malformed, and with 1 if it can't listen on that address.

## The protocol

Each command is one line, in lower case, and gets one line in reply.

| Command | Who may send it | What it does | Reply |
|-|-|-|-|
| `request` | anyone | Joins the back of the line. Asking again keeps your place | `ok STANDING` |
| `release` | anyone | Leaves the line, as a disconnect does. If you were in control, the deck stops and control passes on | `ok not-in-line` |
| `status` | anyone | Changes nothing | `ok MODE TIMECODE STANDING` |
| `takes` | anyone | Counts the takes logged since the server started | `ok takes N` |
| `take N` | anyone | Looks up one of the latest 1,000 takes | `ok take N START END FRAMES`, or `error no such take` |
| `cue TIMECODE PREROLL` | the controller | Parks the deck PREROLL frames before TIMECODE | `ok cued TIMECODE` |
| `play` | the controller | Rolls the tape | `ok playing TIMECODE` |
| `record` | the controller | Rolls the tape, recording | `ok recording TIMECODE`, or `error edit in progress` |
| `edit IN OUT PREROLL` | the controller | Parks the deck as `cue IN PREROLL` would, rolls at once, and records from IN up to OUT | `ok MODE TIMECODE` |
| `trim +N`, `trim -N` | the controller | Moves the OUT of the edit in progress N frames later, or earlier | `ok out TIMECODE`, or `error` and the reason |
| `stop` | the controller | Stops the tape where it is | `ok stopped TIMECODE` |

- TIMECODE is `HH:MM:SS;FF`, and so are IN, OUT, START and END. In a reply, TIMECODE is where the deck is, except that `trim` gives the new OUT.
- STANDING is `in-control`, `waiting N` or `not-in-line`. The client that is `waiting 1` is next.
- MODE is `stopped`, `cued`, `playing`, `prerolling` or `recording`.
- Anyone else who sends one of the controller's commands gets `refused STANDING`.
- A line that isn't a valid command, such as a cue to a skipped label, gets `error` and the reason. After `error unknown command`, a client that has yet to send a valid command is disconnected.
- A line may have 256 bytes, not counting its LF or CR LF. From a client that's in line, a longer one is thrown away whole, and gets `error line too long` when it ends. Any other client is disconnected at once.
- From a client that's in line, the first 100 bad lines in a row get their errors, the 101st gets `error too many bad lines`, and later ones get no reply. A bad line is any that isn't a valid command, including a blank, malformed or overlong one. The next valid command, even one in the middle of a paste, is carried out as usual, and starts the count again.
- The server sends three lines without being asked. `granted` comes when control passes to a waiting client, and `finished` when the controller's edit reaches OUT, even if that client is partway through a line. `bye` comes with a reason, when the server ends a connection because it's full or shutting down, or a client that isn't in line was idle or sent too long a line. A connection can also end with no `bye`.

## Edits and takes

An edit is `prerolling` until PREROLL frames have gone by, and then `recording`. It runs forward, through midnight if need be, for one frame to 12 hours (1,294,704 frames). OUT is the first frame that isn't recorded, and the deck stops on it. The editor keeps control, and is sent `finished take N IN OUT FRAMES`, before the reply to any command that's carried out after that. On an idle server it comes within one frame of OUT, and never before, however long the preroll and the edit.

The controller's `stop`, `cue`, `play`, next `edit`, release or disconnect cuts an edit short, and has its usual effect. No `finished` is sent. Its `record` during an edit, preroll included, is an error and changes nothing.

The controller can move OUT with `trim`, during the preroll or the recording. Trims add up, and `trim +0` or `trim -0` just shows OUT. It's still one take: the deck stops on the new OUT, and `finished` and the log give that OUT. N is all digits, straight after its sign. Anything else gets `error usage: trim +FRAMES or -FRAMES`, whoever sends it.

A trim that can't be made changes nothing, and gets the first of these errors that applies:

- It gets `error no edit in progress` if there's no edit, or the edit has reached OUT.
- It gets `error an edit runs from one frame to 12 hours` if the new length is outside that range, however large N is.
- It gets `error the tape has already reached that frame` if the new OUT has been recorded, or is being recorded now. So the earliest OUT is the frame after the one that `status` shows. To end an edit at once, send `stop`.

A take is one unbroken recording, made by `edit` or by `record`. It's logged when it ends, however it ends, unless no whole frame was recorded. A second `record` carries a take on, and an `edit` ends it. Takes are numbered from 1, across all editors. START is the first frame recorded, END is the frame after the last, and FRAMES is the true count, even over 24 hours.

## Limits

**A full server.** At most 10,000 clients are connected at once. There's room for fewer if the process can't open that many files, or has less than 512 KB of memory for each. The memory limit is `STET_MEMORY`, as in `STET_MEMORY=256M`, or else the container's or the machine's memory. The next client is told `bye server full`, unless room can be made. To make room, the server may say that to a client that hasn't finished its first line, however new it is, or to one that isn't in line and has spent over 60 seconds on a later line.

**Silence.** A client that isn't in line is disconnected after 60 seconds of silence, between lines or partway through one. A client in line may be silent for as long as it likes, even partway through a line, so a silent controller keeps the deck.

**Unread replies.** Any client, even the controller, is disconnected if it leaves its replies backed up for 60 seconds. A client in line gets too few errors for that, unless it keeps sending valid commands between its pastes and reads none of the replies.

**A machine that vanishes.** A machine that loses power or its network can't say so. The server drops a client once its machine has acknowledged nothing for three minutes, give or take a few seconds, and that counts as a disconnect. Until then the deck keeps rolling and the line waits. If control passes to a client that has also vanished, the line waits up to three minutes more. An outage of under 100 seconds costs a silent editor nothing. These times are Linux's. On a system without TCP's user timeout, a client that was sent a line as it vanished lasts until the system gives up resending it.

**Near ties.** Requests count in the order that the server reads them. Two that arrive within a few milliseconds of each other, or while the server's machine is stalled, may be read in either order.

**Floods.** Clients that send lines without waiting for their replies take turns, so that newcomers are still let in promptly. Each command is still answered, in order. A client that waits for each reply never waits for a turn, and one busy client has all the turns to itself. A flood does widen a tie. On one machine, a tie was up to about 0.2 seconds with 1,000 flooders or thousands of editors connecting at once, and half a second with 8,000 flooders. A slower machine will have longer ties. If more newcomers are waiting to be let in than the system will queue (4,096 on Linux), the rest have to try again a second or more later, and their requests count from then.

## What's proved

`stet prove` proves these rules for every input. They say what a command does once the server has accepted it.

**The deck and the line**

- A command from anyone not in control never changes the deck or the log. If it's one of the controller's commands, it's refused with the sender's true place.
- A client joins the line at the back, and holds one place. Nothing that another client sends can take away its control or its place, or move it back.
- When the controller releases, the deck stops and the client that has waited longest has control. The deck is stopped whenever nobody is in control.
- `play` and `record` roll the tape from where it is, at 30,000 frames in 1,001 seconds, and `stop` holds it there. During an edit, `record` changes nothing.
- `status`, `takes` and `take` give true answers. Neither they nor `request` changes the deck or the log.
- No command can panic while it's being parsed or applied, short of 2^63 takes.

**Timecode**

- Every valid timecode, turned into a frame count and back, is the same timecode, and the deck never holds or shows a skipped label.
- A cue parks the deck exactly where stepping back from the cue point, one frame at a time, would take it.
- A timecode is written as its own `HH:MM:SS;FF`, and that text, and no other, is read as that timecode.

**Edits and takes**

- An edit prerolls for exactly the frames that were typed, records from IN, and stops on OUT, however late the server is. It never records a frame outside those points.
- The controller's trim is made if, and only if, none of its three errors applies. It moves OUT by exactly the frames that were typed, and changes nothing else. Any other trim changes nothing.
- A recording has just the frames that the tape moved while it ran. When it ends, all of it is logged, once, as the next take. Nothing else is logged, and a take never changes while it's kept.
- The wait that's worked out for the `finished` timer ends by OUT, even if the system makes it 1% too long.

**Connections**

- No two connections are given the same id, and each acts only under its own. When one ends, its own client is released, and nobody else.
- While it lasts, a connection runs only the command that its latest line spells, and at most once. It runs no part of a line that was found to be over 256 bytes, and nothing at all if an unknown command came before any valid one.
- A client in line is disconnected only when reading from it or writing to it fails, which includes a shutdown and unread replies. It isn't disconnected for a bad line or for silence, or to make room. Between one valid command and the next, it's sent at most 101 errors.
- A client that has sent a valid command is never disconnected for an unknown one.
- A reply is made from its own command's result. `granted` goes only to a client that was found to be in control. `finished` goes only to a controller whose edit was found to have reached OUT, gives the take that's in the log, and is never sent twice for one take.

The proofs begin with the lines that Stet's network library, the listener, has read, and end with the text that's handed to it. They take for granted that the listener keeps to its settings, that changes to the shared state happen one at a time, that the clock never goes back, and that memory doesn't run out. They don't cover a connection that's stopped by a panic or a resource limit, and the count that gives out ids is checked for overflow at run time.

## What's only tested

- Every valid command is accepted and answered, including an edit of exactly 12 hours, and all connections share one deck.
- Replies and errors have the right words, and the right one of a line's faults is reported.
- Each bad line that should get an error gets just one, and a paste whose errors go unread ends no connection, within the limit that rule 8 of NOTES.md states.
- `granted` and `finished` always come when they're due, even partway through a line, and before any reply that depends on them. `granted` comes just once, and `finished` comes within a frame of OUT.
- A close or a reset is noticed, and a line that it cuts short isn't run. A connection that's stopped by a panic or a resource limit gives up its place.
- Neither an endless line nor a flood uses up the memory or keeps other editors from being answered, and requests keep their order while 1,000 clients flood the server.
- The server starts and shuts down as described above, and keeps the limits on connections, silence, unread replies and vanished machines.

`stet test --scripts` runs the tests, and then the scripts in test/, which use the built server on real sockets. The three scripts in slow/ each wait two or three minutes for real timers, so they're run by hand:

```sh
stet build
for script in slow/*.py; do PROGRAM=tmp/main PORT=9000 PYTHONPATH=test $script; done
```
