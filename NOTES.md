# Notes

## Open questions about the spec
- **Should a prepared counter be allowed in a `const`?** One there is prepared as the program is built, so nothing runs the package's code before its first tick, or a copy's, and that tick can wait for a page of it. A type can't run code as it's copied, and refusing constants would break programs that have them. So they're allowed, and README.md tells such a program to prepare any other counter as it starts.

## Rules that must always hold
These are for every counter, prepared or not, unless they say otherwise. An update adds or subtracts one power of two, as in the spec.
1. An update never rewrites more than four digits, whatever came before it. An amount is a series of updates, so one call may rewrite up to 252.
2. A counter's value is always the exact sum of its updates, plus its starting value if it's prepared. It never wraps.
3. Two counters are equal exactly when their values are, whatever their digits, kinds or numbers of places.
4. The sign, the binary value and the comparisons that I'm given are those of that sum.
5. The record of an update leaves out no digit that it rewrote. It has the writes in order, each with the digit that it found and the one that it left.
6. An update hides no other long job, such as a search for a repair or a copy of the digits to a larger block. The most that it copies is a page that it writes to, which is under 4 KB.
7. Once a counter is prepared, no update, amount or request for its sign waits for a page of its memory or of the package's code, or gives any memory back, from the first tick on. That goes for a copy of it too. It doesn't cover the stack, the caller's own code, or pages that the system takes away after preparing.
8. A prepared counter makes the same writes, and gives the same records, as one that isn't prepared and was given the starting value a bit at a time, lowest first, and then the same updates.
9. Adding or subtracting an amount makes one update for each of its 1 bits, lowest first, and no other write. Its record has all of their writes, in order. So a counter's value is exactly its start plus all the powers and amounts that it was given, in any mix.
10. The whole work of a prepared tick has the small bound that README.md states, whatever the digits and whatever came before. It may grow with the logarithm of the number of places, and no faster. A call with an amount does no longer job than its updates, of which there are at most 63.

## Other rules
- A place that one update writes twice is in its record twice, and both writes count toward the four.
- Reading a counter, by `sign`, `value` or a comparison, never changes its digits.
- An exponent outside 0 to 2^56, or a negative place, is a caller's mistake, and panics. So is an exponent that isn't below a prepared counter's number of places.
- A negative amount is a caller's mistake, and panics before any digit is rewritten. So is an amount of 2^P or more, for a counter that's prepared for P places.
- If both the number of places and the starting value are wrong, the failure is about the places.
- A prepared counter's digit at any place that no carry has reached is 0, however high the place.
