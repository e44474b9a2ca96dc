# Shared deck control server

A TCP server where editors queue, first come, first served, for control of one simulated tape deck. The deck counts 29.97 frame-per-second drop-frame timecode, and parks a preroll before a cue point, exactly, across minute boundaries. It can also make an edit, punching in and out on exact frames, and it keeps a log of what was recorded.

## Running it

    stet build
    tmp/main --listen 127.0.0.1:9000

Connect with any line-based client, such as `nc 127.0.0.1 9000`. There's no sign-in, so anyone who can reach the address can join the line. Nothing is saved: the deck starts stopped at 00:00:00;00, with no takes.

The server admits one client for each 512 KB of its memory limit, up to 10,000, so that a flood from some can't starve the rest. The limit is `STET_MEMORY`, as in `STET_MEMORY=256M`, or else the container's or the machine's memory.

Here are two editors, with what each sends and what it gets back:

    ann> request                ok in-control
    bo>  request                ok waiting 1
    ann> cue 01:01:00;02 5      ok cued 01:00:59;25
    bo>  play                   refused waiting 1
    ann> release                ok not-in-line
    bo>                         granted
    bo>  status                 ok stopped 01:00:59;25 in-control

Here is an edit, from start to end. The deck rolls for 60 frames, records 58, and stops by itself:

    ann> request                            ok in-control
    ann> edit 01:01:00;02 01:01:02;00 60    ok prerolling 01:00:58;00
         (a second later)
    bo>  status                             ok prerolling 01:00:59;00 not-in-line
         (two seconds later)
    bo>  status                             ok recording 01:01:01;02 not-in-line
         (a second later)
    ann>                                    finished take 1 01:01:00;02 01:01:02;00 58
    ann> status                             ok stopped 01:01:02;00 in-control
    bo>  takes                              ok takes 1
    bo>  take 1                             ok take 1 01:01:00;02 01:01:02;00 58

## The protocol

Each command is one line, in lower case, and gets one line in reply.

| Command | Who may send it | What it does | Reply |
|-|-|-|-|
| `request` | anyone | Joins the back of the line. Asking again keeps your place | `ok STANDING` |
| `release` | anyone | Leaves the line, as a disconnect does. If you were in control, the deck stops and control passes on | `ok not-in-line` |
| `status` | anyone | Changes nothing | `ok MODE TIMECODE STANDING` |
| `takes` | anyone | Counts the takes logged since the server started | `ok takes N` |
| `take N` | anyone | Looks up one of the latest 1,000 takes | `ok take N START END FRAMES`, or `error no such take` |
| `cue TIMECODE PREROLL` | the controller | Parks the deck PREROLL frames before TIMECODE | `ok cued TIMECODE` |
| `play` | the controller | Rolls the tape | `ok playing TIMECODE` |
| `record` | the controller | Rolls the tape, recording | `ok recording TIMECODE`, or `error edit in progress` |
| `edit IN OUT PREROLL` | the controller | Parks the deck as `cue IN PREROLL` would, rolls at once, and records from IN up to OUT | `ok MODE TIMECODE` |
| `trim +N`, `trim -N` | the controller | Moves the OUT of the edit in progress N frames later, or earlier | `ok out TIMECODE`, or `error` and the reason |
| `stop` | the controller | Stops the tape where it is | `ok stopped TIMECODE` |

- TIMECODE is `HH:MM:SS;FF`, and so are IN, OUT, START and END. In a reply, TIMECODE is where the deck is, except that `trim` gives the new OUT.
- STANDING is `in-control`, `waiting N` or `not-in-line`. The client that is `waiting 1` is next.
- MODE is `stopped`, `cued`, `playing`, `prerolling` or `recording`.
- Anyone else who sends one of the controller's commands gets `refused STANDING`.
- A line that isn't a valid command, such as a cue to a skipped label, gets `error` and the reason. After `error unknown command`, a client that has yet to send a valid command is disconnected.
- A line may have 256 bytes, not counting its LF or CR LF. From a client that's in line, a longer one is thrown away whole, and gets `error line too long` when it ends. Any other client is disconnected at once.
- From a client that's in line, the first 100 bad lines in a row get their errors, the 101st gets `error too many bad lines`, and later ones get no reply. A bad line is any that isn't a valid command, including a blank, malformed or overlong one. The next valid command is answered as usual, and starts the count again.
- The server sends three lines without being asked. `granted` comes when control passes to a waiting client, and `finished` when the controller's edit reaches OUT, even if that client is partway through a line. `bye` comes with a reason, when the server ends a connection because it's full or shutting down, or a client that isn't in line was idle or sent too long a line. A connection can also end with no `bye`.

## Edits and takes

An edit is `prerolling` until PREROLL frames have gone by, and then `recording`. It runs forward, through midnight if need be, for one frame to 12 hours (1,294,704 frames). OUT is the first frame that isn't recorded, and the deck stops on it. The editor keeps control, and is sent `finished take N IN OUT FRAMES`, before the reply to any command that's carried out after that. On an idle server it comes within one frame of OUT, and never before, however long the preroll and the edit.

The controller's `stop`, `cue`, `play`, next `edit`, release or disconnect cuts an edit short, and has its usual effect. No `finished` is sent. Its `record` during an edit, preroll included, is an error and changes nothing.

The controller can move OUT with `trim`, during the preroll or the recording. Trims add up, and `trim +0` or `trim -0` just shows OUT. It's still one take: the deck stops on the new OUT, and `finished` and the log give that OUT.

    ann> edit 01:00:58;00 01:00:59;29 30    ok prerolling 01:00:57;00
    ann> trim +31                           ok out 01:01:01;02
    ann> trim -30                           ok out 01:01:00;02
         (three seconds later)
    ann>                                    finished take 1 01:00:58;00 01:01:00;02 60

N is all digits, straight after its sign. Anything else gets `error usage: trim +FRAMES or -FRAMES`, whoever sends it. A trim that can't be made changes nothing, and gets one of these:

- `error no edit in progress`, which includes an edit that has reached OUT.
- `error an edit runs from one frame to 12 hours`, however large N is.
- `error the tape has already reached that frame`, if the new OUT has been recorded, or is being recorded now. To end an edit at once, send `stop`.

A take is one unbroken recording, made by `edit` or by `record`. It's logged when it ends, however it ends, unless no whole frame was recorded. A second `record` carries a take on, and an `edit` ends it. Takes are numbered from 1, across all editors. START is the first frame recorded, END is the frame after the last, and FRAMES is the true count, even over 24 hours.

## When clients flood the server

Clients that send lines without waiting for their replies take turns, so that newcomers are still let in promptly. Each command is still answered, in order. A client that sends a command at a time, and waits for its reply, never waits for a turn, and one busy client has all the turns to itself.

Requests keep their order while 1,000 other clients flood the server, apart from near ties. A tie is a few milliseconds on a quiet server, and up to about 0.2 seconds with that flood and 2,000 editors connecting at once. A heavier flood can still upset the order:

- With 8,000 flooders, requests up to about half a second apart may be read in either order.
- The system queues only so many newcomers (4,096 on Linux). If more than that are waiting to be let in, the rest have to try again a second or more later, and their requests count from then.

Those times were measured on one machine, and a slower one will have longer ties.

## When an editor's machine vanishes

A machine that loses power or its network can't say so. The server drops a client once its machine has acknowledged nothing for three minutes, give or take a few seconds, and that counts as a disconnect. Until then the deck keeps rolling and the line waits. If control passes to a client that has vanished but hasn't been dropped yet, the line waits up to three minutes from then. An outage of under 100 seconds costs a silent editor nothing.

These times are Linux's. On a system without TCP's user timeout, a client that was sent a line as it vanished lasts until the system gives up resending it.

## What's proved

These rules say what a command does once the server has read and accepted it. That every valid command is accepted and answered is only tested, and so is the wording of replies.

**The deck and the line**

- A command from anyone not in control never changes the deck or the log. If it's a cue, play, stop, record, edit or trim, it's refused with the sender's true place in line.
- A client joins the line at the back when its `request` is read, and holds one place. Nothing that another client sends can take away its control or its place, or move it back.
- When the controller releases, the deck stops and the client that has waited longest has control. The deck is stopped whenever nobody is in control.
- The controller's `play` and `record` roll the tape from where it is, at 30,000 frames in 1,001 seconds, and its `stop` holds the tape where it is. Only a cue or an edit makes the tape jump. During an edit, `record` changes nothing.
- `status` gives the deck's true mode and position, and the sender's true place. Neither it nor `request`, `takes` or `take` changes the deck or the log.
- No command can panic while it's being parsed, or applied to the deck, the line and the log, short of 2^63 takes.

**Edits and takes**

- An edit has the points and the preroll that were typed, until a trim moves its OUT. It prerolls for exactly that many frames, records from IN, and stops on OUT, however late the server is.
- An edit records the frames from IN up to OUT, or the first of them if it's cut short, and never a frame outside them.
- A trim that's made moves OUT by exactly the frames that were typed, leaves IN, the preroll and their timing alone, and is answered with the new OUT. Any other trim changes nothing.
- The controller's trim is made if, and only if, an edit is in progress, the edit would still run from one frame to 12 hours, and the tape has yet to reach the new OUT.
- No trim moves the tape, or changes what has been recorded or logged.
- A take made by `record` has just the frames that the tape moved while it was recording.
- A command either lets a recording carry on, or ends it and logs all of it, once, as the next take. Nothing else is logged, and an edit's take is in the log from the moment that it reaches OUT.
- `takes` and `take` answer from that log, which has the latest 1,000 takes. Neither a command nor the passing of time changes a take while it's kept.

**Timecode**

- Every valid drop-frame timecode, turned into a frame count and back, is the same timecode.
- No timecode that the deck holds or shows is a skipped label.
- The controller's cue parks the deck exactly where stepping back from the cue point, one frame at a time, would take it, for every cue point and preroll.
- A timecode is written as its own `HH:MM:SS;FF`, and that text, and no other, is read as that timecode.

**Connections**

- No two connections are given the same id. Each acts only under its own, and nothing but a connection can change the deck, the line or the log.
- While it lasts, a connection runs only the command that its latest line spells, and at most once. So a bad line changes nothing, whoever sends it. A pasted line that does spell a command is run like any other.
- A client that's in line isn't disconnected for a typo, an overlong line or silence, or to make room for a newcomer. It's disconnected only when reading from it or writing to it fails. That includes a shutdown, and leaving its replies backed up for 60 seconds.
- However many bad lines a client in line sends, at most 101 errors are made for it between one valid command and the next. That so few don't back up is only tested.
- A client that has sent a valid command is never disconnected for an unknown one. If an unknown command comes first, nothing that the client sends is run.
- Once a line has been found to be over 256 bytes, none of that line is run. The next command to run comes from a later line.
- When a connection ends, its own client is released, and nobody else.
- The reply to a command is made from that command's result, and `granted` is sent only to a client that was found to be in control.
- `finished` is sent only to a controller whose edit was found to have reached OUT, and it gives the take that's in the log. That it's sent just once is only tested.
- However far off OUT is, the wait that's worked out for the `finished` timer ends by then, even if the system makes it 1% too long. That the timer uses that wait, and that the notice then comes in time, is only tested.

## Where the proofs stop

They begin with the lines that Stet's network library, the listener, has read, and end with the text that's handed to it. They take for granted that the listener keeps to its settings, that changes to the shared state happen one at a time, that the clock never goes back, and that memory doesn't run out. They don't cover a connection that's stopped by a panic or a resource limit. Its place is released by a cleanup, which is only tested.

The count of connections is checked for overflow at run time, so after 2^63 of them a new one would fail, and not reuse an id. So is the count of takes.

## What's only tested

- That every valid command is accepted, carried out and answered, and that all connections share one deck.
- That requests are read in the order that they arrive, apart from near ties, even while 1,000 other clients flood the server.
- That flooders are all answered, in order, and that their turns don't hold up anyone else.
- How replies and errors are put into words, including the mode, the place in line and the take that they show, and which of a line's faults is reported. Only a timecode's text is proved.
- That `granted` is always sent when control passes, just once, even partway through a line, and before any reply that depends on it.
- That `finished` is always sent when an edit reaches OUT, trimmed or not, just once, within a frame, even partway through a line, and before the reply to any later command. slow/long_edit.py times a two-minute edit on the real clock, so it's run by hand.
- That the longest edit that can be typed is exactly 12 hours.
- That each of the first 101 bad lines in a row gets just one reply, even if it's overlong, and that the line after it is read as usual.
- That a paste whose errors are never read doesn't end a connection, or hold up a notice. slow/unread_errors.py waits 200 seconds for the real timers, so it's run by hand. A client that has shrunk its receive buffer to under 8 KB may have no room for the 101 errors, and is then dropped as if it had vanished.
- That a line which goes on and on can't use up the memory, or keep other editors from being answered.
- That a close or a reset is noticed, and that a line which it cuts short isn't run.
- Timeouts, limits, a full server and shutting down.
- That a flood of commands from other clients can't use up the memory and end a recording.
- That a vanished machine is dropped in time. `stet test` checks the socket's settings. slow/vanish.py waits three minutes for the real timers, so it's run by hand.

The tests include every label of the day, models of the line, of a deck that moves a frame at a time and of the whole server, bad lines in the middle of a recording, lines that are cut up and stalled at random, scripted editors that race while the deck is watched at every step, and, on the built server, crowds that ask all at once, with and without floods of many kinds, a line of 1 GB, an edit and a trim that the server sleeps through, a full log and a full house of 10,000 editors.
