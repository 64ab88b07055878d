# Notes

## Open questions about the spec
- Do the promised times count an engine's compiling on first use, or builds that aren't optimized? They're taken not to, since the package controls neither, and README.md says so. As Wasm under Node, a program's first question can take just over a millisecond, and a `--debug` build can take 1.7 s to make a carry.

## Rules that must always hold
1. The value after any number of frames is the one that my frame-by-frame loop would hold, bit for bit, including ties and passes through zero.
2. A threshold's reported crossing is the first frame that meets my threshold.
3. My threshold is called unreachable only when the timer freezes short of it or moves away.
4. A plain timer changes on every frame up to the reported freeze, and never after it.
5. The drift is the timer's true error, with no error of its own but one last rounding.
6. I get my answer at once, however many frames or firings I ask about.
7. A repeating timer's values, firings and freeze are my frame-by-frame loop's, bit for bit, and its drift is rounded only once.
8. The kth firing is on the first frame by which k are counted. I'm told that it never comes only if the timer freezes first.
9. The drift that I'm given for the frame of a drift's crossing is beyond my tolerance. That's the first such frame, even if the drift later comes back within it.
10. I'm told that a timer stays within my tolerance only if it does, on every frame up to the largest.
11. My answers are the same natively, as Wasm and under Node.
12. Every time that I'm promised is met in the builds that it's promised for.

## Other rules
- The caller names a threshold's comparison: `>=`, `>`, `<=` or `<`. A start that already passes it crosses at frame 0, even if the timer then moves away.
- Drift is measured from `start + frames × increment`, with no rounding, from the numbers as the caller gave them. So it includes what's lost by storing them at the timer's width.
- The widths are IEEE 754's 16, 32 and 64 bits, rounding to nearest with ties to even. A game that keeps x87's extra bits or flushes subnormals to zero can get other values. README.md has to warn of both, for plain and repeating timers, with how far off an answer can be and the size of each width's subnormals.
- An increment has the timer's width. README.md has to warn that C's `timer += 0.02`, with no `f`, adds a wider one and can give another answer.
- A start or an increment that isn't finite at the timer's width is refused, and so is a NaN threshold. A timer may overflow, and a threshold may be infinite.
- "Changes" is about bits, so a timer that starts at -0.0 and adds 0.0 freezes at frame 1, on 0.0.
- A timer that never moves freezes short of a threshold that it doesn't meet, whichever way its increment points.
- A repeating timer's loop, its drift and its refusals are as README.md gives them. Making one that resets takes microseconds, and one that carries may take a few megabytes. In native and Wasm builds, a carry takes up to a second to make, whatever its numbers, and each question then takes under a millisecond. A script for Node has neither limit, and README.md has to give its measured times.
