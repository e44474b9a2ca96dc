# Notes

## Open questions
- Should a flooder still count as flooding when the delay was the server's own? Today any turn that takes a quarter of a second counts as slowing down. So if a flood begins while the server's machine is very busy, many flooders rejoin the queue for short bursts, and another client's burst of 500 lines can take up to three seconds instead of about 20 ms. A client that waits for each reply isn't affected.

## Rules that must always hold
1. Nothing that I send changes the deck unless I'm in control. I'm refused, and told my place in line.
2. Nobody who asked for control after me gets it before me, near ties and stalls apart, even while 1,000 other clients flood the server. Nobody else can take away my control or my place.
3. When the controller releases or disconnects, the deck stops, and the next in line has control. A controller whose machine has vanished counts as disconnected after about three minutes.
4. A valid timecode, turned into a frame count and back, is the same timecode.
5. The deck never parks on a skipped label, or shows one.
6. The deck parks exactly where stepping back from my cue point, one frame at a time, would take it.
7. Two connections never count as one client.
8. While I'm in line, no typo, unfinished line or paste without a valid command in it changes the deck, or costs me my control or my place, even if I never read its errors. This has one limit: a client that has shrunk its receive buffer to under 8 KB, and never reads, may be dropped as if it had vanished.
9. No part of an overlong line is ever run as a command.
10. Nobody's line, even one that never ends, uses up the server's memory or keeps another editor from being answered.
11. My edit records exactly the frames from IN up to OUT, wherever I've trimmed that to, or the first of them if it's cut short, and never a frame outside them, however busy or late the server is.
12. Every recording of a frame or more is logged once, with just the frames that it recorded, and a logged take never changes.
13. A trim that gets `ok` moves OUT by exactly the frames that I asked for, and leaves IN and the preroll alone. Any other trim changes nothing.

## Other rules
- Only `request` puts a client in line, even when the deck is free. A client that moves up the line isn't told so until it asks, or gets control.
- The tape is a 24-hour loop, so 00:00:00;00 follows 23:59:59;29, in playing and in counting back a preroll. A recording stores nothing.
- A preroll can be from 0 to 2^63 - 1 frames. An edit's is counted in frames gone by, so one of a day or more passes IN without recording.
- Any operation is allowed in any mode, except `record` during an edit. A cue takes no time, and ends any play, recording or edit.
- `record` starts at once, from where the deck is, and doesn't wait for the cue point. On a playing deck, the frame that it lands in counts as recorded, so the take starts at the timecode in the reply.
- An edit that has reached OUT is finished, even if the server is late to notice, so no command read after that can cut it short. If one was cut short, nothing of it happens later, whoever has the deck.
- A shutdown sends only its `bye`, even in the middle of an edit.
- `HH:MM:SS:FF`, with a colon before the frames, is refused, since that's how non-drop timecode is written. A take's number and a trim's frames may have leading zeros.
- A blank line is an unknown command. So is a line that isn't UTF-8, and a command with extra words if it takes none, such as `takes 1` or `stop now`.
- A malformed cue or edit gets its `error` whoever sends it, and not `refused`. Of an edit's faults, the wrong number of words is reported first, then the leftmost bad word, and then the length.
- A command counts as valid even if it's refused, gets `error no such take`, or is a trim that can't be made. A malformed `cue`, `edit`, `trim` or `take` doesn't count.
- Being granted control doesn't start the count of bad lines again.
- A client that closes only its sending side has disconnected, once the commands that it sent have been answered.
- A turn is 25 lines, and a `request` that's sent behind other lines counts from when they've been answered.
- A client is flooding once it's 4,000 bytes ahead of the server, or has sent 1,000 lines ahead at over 100 a second, until it slows to less than that. A shorter burst doesn't wait behind flooders, but it does share turns with clients that haven't sent enough yet to count as flooding.
