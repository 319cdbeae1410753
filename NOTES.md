# Notes

## Rules that must always hold
These are for every counter, prepared or not, unless they say otherwise. An update adds or subtracts one power of two. A tick is an update or an amount, and then a request for the sign.
1. An update never rewrites more than four digits, whatever came before it.
2. Adding or subtracting an amount makes one update for each of its 1 bits, lowest first, with no other write and no longer job. So it makes at most 63 updates, and rewrites at most 252 digits.
3. A counter's value is always the exact sum of the powers and amounts that it was given, in any mix, plus its starting value if it's prepared. It never wraps.
4. The sign, the binary value and the comparisons are those of that sum. So two counters are equal exactly when their values are, whatever their digits, kinds or numbers of places.
5. The record of an update or an amount leaves out no digit that it rewrote. It has the writes in order, each with the digit that it found and the one that it left.
6. An update hides no long job, such as a search for a repair or a copy of the digits to a larger block. The most that it copies is a page that it writes to, which is under 4 KB. On a prepared counter, a tick's whole work has the small bound that README.md states, whatever the digits and whatever came before. That may grow with the logarithm of the number of places, and no faster.
7. No update, amount or request for the sign of a prepared counter, or of a copy, waits for a page of its memory or of the package's code, or gives any memory back, from the first tick on. A prepared counter may be in a `const`. The promise about code holds for that one, and for its copies, once the running program has prepared any counter. The rule doesn't cover the stack, the caller's own code, or pages that the system takes away after preparing.
8. A prepared counter makes the same writes, and gives the same records, as one that isn't prepared and was given the starting value a bit at a time, lowest first, and then the same updates.

## Other rules
- A place that one update writes twice is in its record twice, and both writes count toward the four.
- Reading a counter, by `sign`, `value` or a comparison, never changes its digits.
- An amount that's out of range panics before any digit is rewritten.
- If both the number of places and the starting value are wrong, the failure is about the places.
- A prepared counter's digit at any place that no carry has reached is 0, however high the place.
- The course sets its deadline by a prepared tick where every digit cancels. Where that tick's speed and tidier code conflict, speed comes first.
