# Notes

## Open questions about the spec
- **Does the limit of four digits cover a whole amount's call?** It can't, if every amount is allowed: adding 0x5555555555555555 to a new counter takes 32 writes, however it's done. The spec's update is of one power of two, so here an amount is a series of updates, and each of those keeps the limit. **So one call can rewrite more than four digits:** up to four for each 1 bit of the amount, and never over 252, whatever came before. The alternative is to refuse an amount that needs over four writes, which would refuse most times and periods.

## Rules that must always hold
These are for every counter, prepared or not, unless they say otherwise. An update adds or subtracts one power of two, as in the spec.
1. An update never rewrites more than four digits, whatever came before it.
2. A counter's value is always the exact sum of its updates, plus its starting value if it's prepared. It never wraps.
3. Two counters are equal exactly when their values are, whatever their digits, kinds or numbers of places.
4. The sign, the binary value and the comparisons that I'm given are those of that sum.
5. The record of an update leaves out no digit that it rewrote. It has the writes in order, each with the digit that it found and the one that it left.
6. An update hides no other long job, such as a search for a repair or a copy of the digits to a larger block. The most that it copies is a page that it writes to, which is under 4 KB.
7. Once a counter is prepared, no update and no request for its sign waits for memory, gives any back or does a long job, whatever came before. That goes for a copy of it too.
8. A prepared counter makes the same writes, and gives the same records, as one that isn't prepared and was given the starting value a bit at a time, lowest first, and then the same updates.
9. Adding or subtracting an amount makes one update for each of its 1 bits, lowest first, and no other write. Its record has all of their writes, in order. So a counter's value is exactly its start plus all the powers and amounts that it was given, in any mix.
10. A prepared counter's call with an amount doesn't wait for memory or give any back, and does no longer job than those updates, of which there are at most 63.

## Other rules
- A place that one update writes twice is in its record twice, and both writes count toward the four.
- Reading a counter, by `sign`, `value` or a comparison, never changes its digits.
- An exponent outside 0 to 2^56, or a negative place, is a caller's mistake, and panics. So is an exponent that isn't below a prepared counter's number of places.
- A negative amount is a caller's mistake, and panics before any digit is rewritten. So is an amount of 2^P or more, for a counter that's prepared for P places.
- If both the number of places and the starting value are wrong, the failure is about the places.
- A prepared counter's digit at any place that no carry has reached is 0, however high the place.
