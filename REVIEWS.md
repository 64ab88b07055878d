# Reviews

## 2027-01-08, of d263cec
**No bug was found.**

### What was tried
A separate program added the package, and its answers were compared bit for bit with a reference written for this review, in exact integers, and with real C loops.
- **Plain timers:** over 500,000, at all three widths, leaning toward ties, either zero, subnormals, overflow and passes through zero. Each was asked for its freeze, and for values and drifts around powers of two and up to the largest frame. Thresholds and tolerances were built from known answers, and from the floats on either side of them.
- **Repeating timers:** 40,000, up and down, strict or not, against C loops of up to 100 million frames. About 30,000 were also followed to the largest frame. Another 26,000 were refused, each for the right reason.
- **Rounding to 16 and 32 bits:** 400,000 numbers, many on or beside a tie.
- **JavaScript and Wasm:** 60,000 each of a plain timer's values, drifts and drift crossings.
- **The ticket's eight cases,** and the proofs' assumption about floats at the ends of each range.
- **Time:** of 1,500 carries chosen to be slow, the slowest took under 0.3 s to make, and no question took 0.4 ms.

### Known gaps, for the owner to decide
README.md or NOTES.md names each of these, so none is a bug. The first three give no warning when they're met.
1. **A game that adds a double to a float isn't followed.** C's `timer += 0.02` reaches `0.1f` on frame 5, and the package says 6.
2. **Nor is one that keeps x87's extra bits, or flushes subnormals.** After an hour of `1.0f / 60`, a sum kept in extra bits is 3600.0002, and the package says 3597.2068. With flushing, a float that adds 1e-40 stays at 0, and the package has it reach 1e-38 on frame 101. Only NOTES.md names these two.
3. **A threshold isn't rounded, though the start and the increment are.** For a 32-bit timer from 0 that adds 0.7, `:at_least(0.7)` gives frame 2, while the game's `timer >= 0.7f` passes on frame 1. The caller has to remember `width.round`.
4. **A 64-bit carry is refused,** even one that adds 1/60 with a period of 1. So a game whose numbers are all doubles gets no answer for `timer -= period`.
