# Reviews

## 2027-01-08, of 6c3ed29
**No bug found.**

### What I tried
All of it ran in built callers that aren't committed.
- About 1.8 million calls from a project that had added the package, checked against Python's integers. Both kinds of counter got the same mix of powers and amounts, on 1 to 8,300 places. I replayed each of their records, and checked that `rewrites_for(n)` is worth just 2^n and that those parts make up the whole.
- Values steered back to 0 or to an earlier copy's, and then 1 either way. That gave over 9,000 ties, which were also compared inside lists, optionals and records.
- Signs and comparisons with exponents at the edges of pages and tables, up to 2^56, and the same updates undone in another order.
- Exponents, amounts, places and starts at their limits and just past them. Each mistake panicked or failed as NOTES.md and README.md say.
- Prepared counters of 1 to 2^28 places, whether new, copied, assigned or put in a list. None had a page fault in 600,000 calls.
- Readings of 1 to 64 million digits that cancel, and of 25,000 and 100,000 scattered ones. Their time grew about in proportion.
- The README's two examples, the demo, and the benchmarks of ticks and amounts. They agree with the README.

### For the owner to decide
README.md names both of these gaps.
1. **May one call with an amount rewrite more than four digits?** `add_amount(31)` on a new `Counter` makes five writes. An amount with just two 1 bits can go over too: with 8 places and a start of 255, `add_amount(3)` makes six. The most that I saw was 248, of the 252 that README.md states. SPEC.md's limit is kept only if "an update" means one power of two. It matters to a deadline, since a prepared tick took 3,350 ns with 2^63 - 1, and 43 ns with 1. NOTES.md asks this too.
2. **Does "doesn't wait for memory" cover the stack?** Rule 10 of NOTES.md says that of a prepared counter's amounts, with no exception. Called from 10,000 calls deep, and again from 15,000, `subtract_amount(1000)` took one page fault, where `subtract_power(3)` had just taken none. A second call at the same depth took none. So it can happen whenever the stack is deeper than it has been, and not only on a program's first call.

I also saw the gaps that the owner accepted in the ticket for prepared counters, which need no new decision. A `Counter`'s sign took 1.5 ms on 16 million digits that cancel, and its slowest update at a new place took 2.8 ms. One whose value was back to 0 held about 900 MB. Asking for the value of 2^(2^40) stopped the program for lack of memory.

### What's called proved
README.md said that each of a prepared counter's writes is proved to sum at most six groups of digits, and that the proofs count the cells and groups that a tick reads. The claims say less. In a scratch copy, I made each write sum every group and the sign read every digit, and `stet prove` still passed. The committed code keeps the bound, but only tests check it for a whole tick.
