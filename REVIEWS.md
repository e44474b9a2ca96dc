# Reviews

## 2027-01-07, at 9934668

No bug found. Five cases that could hurt an editor are listed below, for the owner to decide.

### What I tried

All of it was on the built server, over real sockets.

- 24,000 drawn commands from four editors, against a separate model with its own list of the day's labels: cues, edits and trims at minute, hour and midnight boundaries, releases, typos and overlong lines. Every reply and all 781 takes agreed, and `finished` was never over 3 ms late.
- Prerolls at each power of two and ten up to 2^63 - 1, and around where a timer might overflow. Edits of one frame and of 12 hours. Huge, signed, zero-padded and non-ASCII numbers.
- Lines of 256 and 257 bytes, split at the CR. A byte at a time, bad UTF-8, HTTP and TLS bytes, half-closes and resets.
- A server frozen for 65 seconds with a trim on its way, a shutdown in an edit, a restart, the idle timeouts, eviction from a full server, and slow/vanish.py.
- 10,000 editors with a log of 1,005 takes, then 9,999 resets at once. Requests and edits while up to 3,000 clients flooded the server.

### For the owner to decide

1. **On a flooded server, a later request can get ahead of new connections.** Ann has control, Bo is connected, and 1,000 other clients send `status` as fast as they can, reading their replies. Then 2,000 editors connect and send `request`, and Bo sends his a full second after the last. By rule 2 of NOTES.md he should be `waiting 2001`. In three runs he was `waiting 947`, `930` and `922`, each within 11 ms, so neither of NOTES.md's exceptions (a near tie or a stall) applies. With 200 newcomers and a tenth of a second, he passed about 60. With 100 flooders or fewer, he passed nobody. Those that he passed were still waiting to be accepted. I haven't counted it as a bug, since that's the listener holding off new callers under overload. Should the order hold even then, or should NOTES.md make an exception?
2. **A paste can end a recording,** though rule 8 says that none does. Both ways are among NOTES.md's other rules. Pasting `Dear Bo,`, `when it ends type`, `  stop` and `thanks` as four lines stopped the deck. A controller that pasted 3.7 MB of short lines, without reading the errors, lost control and its recording after 61 seconds. Should rule 8 be narrowed, or the server guard against these?
3. **Anyone who can connect can block the suite.** A silent controller keeps the deck, and nobody can remove it short of a restart. Silent clients in line also keep their connections: with `STET_MEMORY=16M`, 32 of them still had a newcomer told `bye server full` after 70 seconds.
4. **A restart loses the log, and take numbers are used again.** An editor's note of "take 1" can then name another recording. An edit that a shutdown cuts short gets only `bye shutting down`, so nobody learns how far it recorded.
5. **A vanished controller's deck goes on recording for three minutes,** and the line waits for up to six. slow/vanish.py saw the times that README.md gives.

### What's called proved

In a scratch copy, a connection that sent `finished` twice, and a parser that turned down `trim +100`, each still met all of its function's claims. README.md now says which part of those rules is proved. It also says that a shutdown or unread replies disconnect a client in line, and that a flood can upset the order of requests.

## 2027-01-07, at ae5d305

No bug found. This looked where the review above didn't. Its five cases for the owner still stand, and there are three more below.

### What I tried

All but the last item was on the built server, over real sockets.

- Replies to pipelined commands that are followed by a half-close, an unfinished line, an overlong line or an unknown command. None was lost. TCP urgent data, as telnet sends it, between lines and inside one.
- 684 pastes by the controller that resemble HTTP, HTTP/2, TLS, STUN or a command (`stop` with a NUL, a BOM, a no-break space or terminal escapes), after different first lines. None ended the recording.
- 45 seconds each of nonstop trims (20 million), edits (16 million), blank lines, overlong lines and one endless line, with 32 MB of memory. Every line was answered, memory stayed flat, and a waiting editor was always answered within 7 ms.
- 300,000 handovers by reset, each in an edit. Nearly 10,000 editors coming and going through 2,500 takes, and then a controller with 1.2 million replies backed up.
- The smallest memory limit, and limits of 24 to 1,024 open files, with a flood and 500 extra callers during a recording. It always survived. With 32 files or fewer, the extra callers may wait unanswered instead of getting `bye server full`.
- Bursts of 200 newcomers for the last few connections, which always went to the earliest. Requests, from old and new connections, sent to a server that was frozen for 66 seconds. Signals while lines were half typed, and bad and IPv6 addresses for `--listen`.
- A ten-minute edit through midnight, trimmed in its preroll, on the real clock.
- On a simulated clock, a recording of 400 days, and then a 12-hour edit with a preroll of 50 days, trimmed in its last hour.

### For the owner to decide

1. **A full server drops a newcomer who's still typing their first line, long before the 60 seconds that NOTES.md gives.** With 9,999 editors in line (or 31, with `STET_MEMORY=16M`), Cy connects and types `reques` at a letter a second. Six seconds in, Di connects and sends `request`. By the last rule of NOTES.md, Di should get `bye server full`, since Cy has sent something and has spent under 60 seconds on the line. Instead Cy got `bye server full`, and Di got `ok waiting 9999`. When eight newcomers had each typed `req`, one was dropped after only 0.3 seconds. Nobody who had finished a line, even a malformed one, was dropped. I haven't counted it as a bug, since it's the listener's way of making room, and Cy had no place to lose. Should NOTES.md say "never finished a line", or should Cy be kept?
2. **A much smaller paste can end a recording** than the 3.7 MB in the second case above, if the controller's client doesn't read its replies. With 10,000 lines of `a line of text` (150 KB), it lost control and its recording after 182 seconds, though it was still connected. With 50,000 lines it took 61 seconds. With 5,000 it was still recording after 260. NOTES.md allows this for replies that are backed up, but rule 8 doesn't.
3. **`finished` can be two frames late after a long edit.** It came 66 ms after OUT in the ten-minute edit, which I ran once, against at most 3 ms in the review above. The deck stopped on OUT and the take was exact, and the ticket's cases allow about 100 ms. It matters only if a client uses the notice to time something else.
