# Notes

## Open questions
- **What does a preroll do that reaches back past 00:00:00;00?** Here it wraps to the end of the day, as timecode does, so one frame before 00:00:00;00 is 23:59:59;29. The other choice is to refuse the cue.
- **What place is told to a client that never asked for control?** Here it's told `not-in-line`, and the refused command doesn't put it in line.
- **Does `record` after a cue wait for the cue point?** Here it doesn't: it records at once, from where the deck is parked. To keep the preroll intact, an editor sends `play`, and then `record` at the cue point.
- **May a silent controller keep the deck forever?** Here it may, since a long recording needs no commands, and the spec passes control on only at a release or a disconnect.

## Rules that must always hold
1. Nothing that I send changes the deck unless I'm in control. I'm refused, and told my place in line.
2. Nobody who asked for control after me gets it before me, and nobody else can take away my control or my place.
3. When the controller releases or disconnects, the deck stops, and the next in line has control.
4. A valid timecode, turned into a frame count and back, is the same timecode.
5. The deck never parks on a skipped label, or shows one.
6. The deck parks exactly where stepping back from my cue point, one frame at a time, would take it.
