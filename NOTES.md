# Notes

## Open questions
- Should a flooder still count as flooding when the delay was the server's own? Today any turn that takes a quarter of a second counts as slowing down. So if a flood begins while the server's machine is very busy, many flooders rejoin the queue for short bursts, and another client's burst of 500 lines can take up to three seconds instead of about 20 ms. A client that waits for each reply isn't affected.

## Rules that must always hold
1. Nothing that I send changes the deck unless I'm in control. I'm refused, and told my place in line.
2. Nobody who asked for control after me gets it before me, near ties and stalls apart, even while 1,000 other clients flood the server. Nobody else can take away my control or my place.
3. When the controller releases or disconnects, the deck stops, and the next in line has control. A controller whose machine has vanished counts as disconnected after about three minutes.
4. A valid timecode, turned into a frame count and back, is the same timecode.
5. The deck never parks on a skipped label, or shows one.
6. The deck parks exactly where stepping back from my cue point, one frame at a time, would take it.
7. Two connections never count as one client.
8. While I'm in line, no typo, unfinished line or paste without a valid command in it changes the deck, or costs me my control or my place, even if I never read its errors. This has one limit: a client that has shrunk its receive buffer to under 8 KB, and never reads, may be dropped as if it had vanished.
9. No part of an overlong line is ever run as a command.
10. Nobody's line, even one that never ends, uses up the server's memory or keeps another editor from being answered.
11. My edit records exactly the frames from IN up to OUT, wherever I've trimmed that to, or the first of them if it's cut short, and never a frame outside them, however busy or late the server is.
12. Every recording of a frame or more is logged once, with just the frames that it recorded, and a logged take never changes.
13. A trim that gets `ok` moves OUT by exactly the frames that I asked for, and leaves IN and the preroll alone.
14. A trim that doesn't get `ok` changes nothing.

## Other rules
- Requests count in the order that the server reads them. Two that arrive within a few milliseconds of each other, or while its machine is stalled, may be read in either order. A near tie is wider, up to about 0.2 seconds, while thousands of editors connect at once or 1,000 clients flood the server.
- A heavier flood can still upset the order. With 8,000 flooders, a tie is up to about half a second. And if more newcomers are waiting to be let in than the system will queue (4,096 on Linux), the rest have to try again a second or more later, and their requests count from then.
- Clients that send lines without waiting for their replies take turns, 25 lines at a time, so a flooder's own `request` counts from when its earlier lines have been answered. One that sends a command at a time, and waits for its reply, never waits for a turn.
- A client is flooding once it's 4,000 bytes ahead of the server, or has sent 1,000 lines ahead at over 100 a second, until it slows to less than that. A shorter burst doesn't wait behind flooders, but it does share turns with clients that haven't sent enough yet to count as flooding.
- A free deck still has to be asked for with `request`.
- A client that never asked for control is told `not-in-line`, and a refused command doesn't put it in line.
- A silent controller keeps the deck, for as long as it stays connected.
- A client whose machine has vanished is dropped after three minutes. The line waits meanwhile, or up to six if the next in line vanished too.
- `record` starts at once, from where the deck is, and doesn't wait for the cue point. To keep the preroll intact, an editor sends `edit`.
- When `record` is sent to a playing deck, the frame that it lands in counts as recorded, so the take starts at the timecode in the reply.
- A cue takes no time, and ends any play, recording or edit. Any operation is allowed in any mode, except `record` during an edit.
- An edit's preroll is counted in frames gone by, so one of a day or more passes IN without recording.
- An edit that has reached OUT is finished, even if the server is late to notice. A command that it reads after that can't cut the edit short or trim it, and `finished` comes before the reply, even to `release`.
- Nothing of an edit that was cut short happens later, whoever has the deck.
- A take isn't in the log, or counted by `takes`, until it ends.
- A restart loses the log, and takes are numbered from 1 again. A shutdown sends only its `bye`, even in the middle of an edit.
- The tape is a 24-hour loop, so playing past 23:59:59;29 comes to 00:00:00;00. A recording stores nothing.
- A preroll can be from 0 to 2^63 - 1 frames. One that reaches back past 00:00:00;00 wraps to the end of the day, so one frame before that is 23:59:59;29.
- `HH:MM:SS:FF`, with a colon before the frames, is refused, since that's how non-drop timecode is written.
- A malformed cue, edit or trim gets its `error` whoever sends it, and not `refused`. Of an edit's faults, the wrong number of words is reported first, then the leftmost bad word, and then the length.
- A trim to a frame that the tape has reached is an error, and the edit carries on. The frame that's being recorded counts as reached, so the earliest OUT is the one after the timecode that `status` shows.
- Of the reasons that the controller's trim can't be made, having no edit in progress is reported first, then the length, and then a frame that the tape has reached.
- A take's number and a trim's frames may have leading zeros. `takes` with words after it is an unknown command, as `stop now` is, and so is any line that isn't UTF-8.
- A client that moves up the line isn't told so until it asks, or gets control.
- An unknown command or a blank line closes a connection that hasn't sent a valid command yet, since it may be speaking another protocol. After one, it only gets the error. A refused command counts as valid, and so does one that gets `error no such take`, or a trim that can't be made. A malformed `cue`, `edit`, `trim` or `take` doesn't.
- A client that isn't in line is disconnected after 60 seconds of silence, between lines or partway through one. One that's in line may take as long as it likes over a line, which is read whole when it ends.
- Any client, even the controller, is disconnected if it leaves its replies backed up for 60 seconds. One that's in line gets too few errors for that, unless it keeps sending valid commands between its pastes and reads none of the replies.
- A paste of several lines is read line by line, so one that is a valid command is run, and starts the count of bad lines again. Being granted control doesn't start it again.
- A client that closes only its sending side has disconnected, once the commands that it sent have been answered.
- At most 10,000 clients are connected at once, or fewer if the process can't open that many files or has less than 512 KB of memory for each. The next is told `bye server full`, unless room can be made.
- A client that hasn't finished its first line may be dropped to make room, with `bye server full`, even within a second of connecting. So may one that isn't in line, and has spent over 60 seconds on a later line.
