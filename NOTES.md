# Notes

## Rules that must always hold
1. A timer's value after any number of frames is the one that my frame-by-frame loop would hold, bit for bit, including ties and passes through zero. A repeating timer's count of firings is that loop's too.
2. A timer changes or fires on every frame up to the reported freeze, and never after it.
3. The drift is the timer's true error, with no error of its own but one last rounding.
4. A threshold's reported crossing is the first frame that meets my threshold. It's called unreachable only when the timer freezes short of it or moves away.
5. A drift's reported crossing is the first frame on which the drift that I'm given is beyond my tolerance, even if it later comes back within it. I'm told that a timer stays within my tolerance only if it does, on every frame up to the largest.
6. The kth firing is on the first frame by which k are counted. I'm told that it never comes only if the timer freezes first.
7. I get my answer at once, however many frames or firings I ask about, and every time that I'm promised is met in the builds that it's promised for.
8. My answers are the same natively, as Wasm and under Node.

## Other rules
- "Changes" is about bits, so a timer that starts at -0.0 and adds 0.0 freezes at frame 1, on 0.0.
- A timer that never moves freezes short of a threshold that it doesn't meet, whichever way its increment points.
- README.md has to warn of the games that get other values: those that add a wider increment, keep x87's extra bits or flush subnormals to zero. It does so for plain and repeating timers, with how far off an answer can be and the size of each width's subnormals.
- Nothing is promised of a carry's times in a script for Node, so README.md has to give the measured ones.
