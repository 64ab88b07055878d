# Notes

## Open questions about the spec
- **What meets a threshold?** The spec doesn't say from which side, or whether equal counts. So the caller names the game's comparison: `>=`, `>`, `<=` or `<`. A start that already passes it crosses at frame 0, even if the timer then moves away.
- **What is drift measured from?** We take `start + frames × increment`, with no rounding, from the numbers as the caller gave them. So it includes what's lost by storing them at the timer's width.
- **Which widths?** IEEE 754's 16, 32 and 64 bits, rounding to nearest with ties to even. A game that keeps x87's extra bits or flushes subnormals to zero can get other values.
- **Can the increment be wider than the timer?** We take it to have the timer's width. But C's `timer += 0.02`, with no `f`, adds a double to a float. That reaches `0.1f` on frame 5, where we answer 6, as `timer += 0.02f` does. Following it would need a second width in `Timer.new`, and proofs about a sum that's rounded twice.
- **What about NaN and infinity?** A start or an increment that isn't finite at the timer's width is refused, since its drift would mean nothing. So is a NaN threshold, which a timer is neither short of nor moving away from. A timer may overflow, and a threshold may be infinite.

## Rules that must always hold
1. The value after any number of frames is the one that my frame-by-frame loop would hold, bit for bit, including ties and passes through zero.
2. A reported crossing is the first frame that meets my threshold.
3. My threshold is called unreachable only when the timer freezes short of it or moves away.
4. The timer changes on every frame up to the reported freeze, and never after it.
5. The drift is the timer's true error, with no error of its own but one last rounding.
6. I get my answer at once, however many frames I ask about.

## Other rules
- "Changes" is about bits, so a timer that starts at -0.0 and adds 0.0 freezes at frame 1, on 0.0.
- A timer that never moves freezes short of a threshold that it doesn't meet, whichever way its increment points.
