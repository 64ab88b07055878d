# Reviews

## 2027-01-08, of d263cec
**No bug was found.**

### What was tried
A separate program added the package, and its answers were compared bit for bit with a reference written for this review, in exact integers, and with real C loops.
- **Plain timers:** over 500,000, at all three widths, leaning toward ties, either zero, subnormals, overflow and passes through zero. Each was asked for its freeze, and for values and drifts around powers of two and up to the largest frame. Thresholds and tolerances were built from known answers, and from the floats on either side of them.
- **Repeating timers:** 40,000, up and down, strict or not, against C loops of up to 100 million frames. About 30,000 were also followed to the largest frame. Another 26,000 were refused, each for the right reason.
- **Rounding to 16 and 32 bits:** 400,000 numbers, many on or beside a tie.
- **JavaScript and Wasm:** 60,000 each of a plain timer's values, drifts and drift crossings.
- **The ticket's eight cases,** and the proofs' assumption about floats at the ends of each range.
- **Time:** of 1,500 carries chosen to be slow, the slowest took under 0.3 s to make, and no question took 0.4 ms.

### Known gaps, for the owner to decide
README.md or NOTES.md names each of these, so none is a bug. The first three give no warning when they're met.
1. **A game that adds a double to a float isn't followed.** C's `timer += 0.02` reaches `0.1f` on frame 5, and the package says 6.
2. **Nor is one that keeps x87's extra bits, or flushes subnormals.** After an hour of `1.0f / 60`, a sum kept in extra bits is 3600.0002, and the package says 3597.2068. With flushing, a float that adds 1e-40 stays at 0, and the package has it reach 1e-38 on frame 101. Only NOTES.md names these two.
3. **A threshold isn't rounded, though the start and the increment are.** For a 32-bit timer from 0 that adds 0.7, `:at_least(0.7)` gives frame 2, while the game's `timer >= 0.7f` passes on frame 1. The caller has to remember `width.round`.
4. **A 64-bit carry is refused,** even one that adds 1/60 with a period of 1. So a game whose numbers are all doubles gets no answer for `timer -= period`.

## 2027-01-08, of 6a4bc38
**No bug was found.** The code is the same as in the review above, so this one looked at the other ways to build and call it.

### What was tried
A separate program added the package. Its answers were compared bit for bit with real C loops at all three widths, and its drifts with exact fractions.
- **The cases:** 30,000 plain timers and 20,000 repeating ones, with ties, either zero, subnormals, overflow and refusals. About 14,000 of the repeating ones were checked on the largest frame, and at the last firing before it and the first after. So were 364 games' timers, at 24 to 360 frames a second, with periods from 0.05 s to a day.
- **Other builds:** all of those cases give the same answers in a plain build, a release, `--dev`, `--min`, `--no-avx512`, Wasm and JavaScript. That adds repeating timers and thresholds to what was tried on the last two.
- **Inside a C program:** the 50,000 give the same answers when the host flushes subnormals, rounds up or toward zero, or traps on float exceptions. Eight threads that ask one carry at once get the same drifts as one does.
- **At build time:** 108 plain timers and a 16-bit carry answer the same in a `const` as when the program runs.
- **As a newcomer:** `stet release` and `stet add` pass, and README.md's two examples print what it says. A negative frame or a k of 0 is a panic at the caller's own line. Both programs in slow/ pass.
- **Not run:** ARM, Mac and Windows builds, since this machine can't run them.

### A known gap, for the owner to decide
The four above still stand, and this is a fifth.

5. **As JavaScript, a carry can miss the times in NOTES.md,** which gives a second to make one, "whatever its numbers", and a millisecond for a question. The answers are right. It isn't counted as a bug, since the spec doesn't ask for JavaScript and the wait is seconds at most, but neither NOTES.md nor README.md says that those times leave it out. These are on node 22, in three runs:
   - `RepeatingTimer.new(0.0, -500_009.0, 16_777_213.0, :f32, :carry)` takes 2.1 to 2.2 s. It takes 0.2 s natively, and 0.3 s as Wasm.
   - README.md's own spawner takes up to about 3 ms for a `drift_after` on a late frame, in the first 40 that a program asks for. That takes 0.1 ms natively, and 0.2 ms as Wasm.
