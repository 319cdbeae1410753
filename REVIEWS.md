# Reviews

## 2027-01-08, of 6c3ed29
**No bug found.**

### What I tried
All of it ran in built callers that aren't committed.
- About 1.8 million calls from a project that had added the package, checked against Python's integers. Both kinds of counter got the same mix of powers and amounts, on 1 to 8,300 places. I replayed each of their records, and checked that `rewrites_for(n)` is worth just 2^n and that those parts make up the whole.
- Values steered back to 0 or to an earlier copy's, and then 1 either way. That gave over 9,000 ties, which were also compared inside lists, optionals and records.
- Signs and comparisons with exponents at the edges of pages and tables, up to 2^56, and the same updates undone in another order.
- Exponents, amounts, places and starts at their limits and just past them. Each mistake panicked or failed as NOTES.md and README.md say.
- Prepared counters of 1 to 2^28 places, whether new, copied, assigned or put in a list. None had a page fault in 600,000 calls.
- Readings of 1 to 64 million digits that cancel, and of 25,000 and 100,000 scattered ones. Their time grew about in proportion.
- The README's two examples, the demo, and the benchmarks of ticks and amounts. They agree with the README.

### For the owner to decide
README.md names both of these gaps.
1. **May one call with an amount rewrite more than four digits?** `add_amount(31)` on a new `Counter` makes five writes. An amount with just two 1 bits can go over too: with 8 places and a start of 255, `add_amount(3)` makes six. The most that I saw was 248, of the 252 that README.md states. SPEC.md's limit is kept only if "an update" means one power of two. It matters to a deadline, since a prepared tick took 3,350 ns with 2^63 - 1, and 43 ns with 1. NOTES.md asks this too.
2. **Does "doesn't wait for memory" cover the stack?** Rule 10 of NOTES.md says that of a prepared counter's amounts, with no exception. Called from 10,000 calls deep, and again from 15,000, `subtract_amount(1000)` took one page fault, where `subtract_power(3)` had just taken none. A second call at the same depth took none. So it can happen whenever the stack is deeper than it has been, and not only on a program's first call.

I also saw the gaps that the owner accepted in the ticket for prepared counters, which need no new decision. A `Counter`'s sign took 1.5 ms on 16 million digits that cancel, and its slowest update at a new place took 2.8 ms. One whose value was back to 0 held about 900 MB. Asking for the value of 2^(2^40) stopped the program for lack of memory.

### What's called proved
README.md said that each of a prepared counter's writes is proved to sum at most six groups of digits, and that the proofs count the cells and groups that a tick reads. The claims say less. In a scratch copy, I made each write sum every group and the sign read every digit, and `stet prove` still passed. The committed code keeps the bound, but only tests check it for a whole tick.

## 2027-01-09, of 2fcdd7e
**One small bug, about a deadline.** I found no wrong value, sign, comparison or record.

### Bug: a prepared counter's first update can wait for a page fault
**Input.** Build this periodic task, and run it 150 times. It prints each tick's microseconds.

```stet
import big
import course/counters { PreparedCounter }
import tasks

fn main() {
  var timer = PreparedCounter.new(8, big.Integer.from_int(10))
  var times = List.filled(3, 0), signs = 0
  _ = tasks.sleep(100ms)
  _ = Clock.monotonic()
  for edit time in times {
    start = Clock.monotonic()
    timer.subtract_power(0)
    signs += timer.sign()
    time = (Clock.monotonic() - start).micros()
  }

  Console.print("{signs} {times[0]} {times[1]} {times[2]}")
}
```

**The right answer.** No tick waits for a page fault. The ticket for prepared counters (284400b) has one do "all its slow work before the first tick", and gives a tick "a few microseconds at most". Rule 7 of NOTES.md says that no update waits for memory. README.md excepts only the stack and swapping, and this is neither.

**What it did.** The first tick usually took 1 microsecond. In 6 of 150 runs it took from 14 to 59, and in a release build, 10 of 150 took from 13 to 56. The second tick never took over 1.
- `perf record -e page-faults -c 1 -d` showed a fault on the package's own code, inside the update, in 8 of 100 runs, and in 4 of 100 for the release. `subtract_amount(3)` did the same.
- When I dropped the program's file from the system's cache during the sleep (`POSIX_FADV_DONTNEED`), the slow first ticks took from 160 to 220 microseconds, on a machine with no swap.
- How often depends on the rest of the program. Without the sleep I saw no such fault in 40 runs, and a larger caller had one in 53 of 60.
- test/faults.stet knows that code has first faults, and makes updates before it starts counting, so it passes.

### What else I tried
All of it ran in callers that aren't committed, in places where the last review didn't look.
- About 900,000 calls on both kinds of counter, checked against `big`, and digits that cancel at places from 2^31 to 2^56. Plain, `--dev`, `--min`, `--no-avx512`, release, JavaScript and WASI builds all gave the same answers.
- Page faults on a prepared counter's digits after starting a child program in six ways, after sleeps and after freeing other counters. So too for one from a constant, a `Frozen`, a copied Map or another task. I found none.
- Ticks on 16 million places that cancel, with 64 MB written between them to empty the processor's caches. The median was 2 microseconds, and 99 in 100 took at most 4.
- A timer that was charged 100 million times and wound on whenever it ran out. Every sign was right, and it never got wider than 11 digits. Eight tasks that shared two counters through a port also got the exact sum.
- `value` of 2^34 bits and `binary` of 2^32, which were right in length, lowest bits and count of ones, and took under 4 seconds.
- Speed against the commit before amounts, which the ticket says to keep. A `Counter`'s updates are no slower, and bench/tick.stet runs the same number of instructions. bench/main.stet and bench/deadline.stet bear out README.md, and slow/longest_link.stet passes.
- Peak memory in preparing 16 million and 2^28 places, which is as README.md says. Counters of 1,000 places took about 7 KB each, where its figures give 6.
- `stet release` of the package, and `stet prove deps` from a project that had added it. Both pass.

### Noticed
A function with many calls of a `Counter`'s `add_power` or `subtract_power` is slow to build. `stet build` took 5 seconds for 20 of them, 21 for 50 and 97 for 500. It took 0.2 for 50 on a prepared counter, and so did `stet run` on a `Counter`. No rule covers this.
