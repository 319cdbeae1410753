# Notes

## Open questions about the spec
- It speaks of "the stated number of digits" and states none. The package states four, as `max_rewrites`.
- It bounds updates, and says nothing of how long the sign, a comparison or the binary value may take. Here they have no fixed bound.

## Rules that must always hold
1. An update never rewrites more than four digits, whatever came before it.
2. A counter's value is always the exact sum of its updates.
3. Two counters are equal exactly when their values are, whatever their digits.
4. The sign and the binary value that I'm given are those of that sum.
5. The record of an update leaves out no digit that it rewrote. It has the writes in order, each with the digit that it found and the one that it left.
6. An update hides no other long job, such as a search for a repair or a copy of the digits to a larger block. The most that it copies is a page that it writes to, which is under 4 KB.

## Other rules
- A place that one update writes twice is in its record twice, and both writes count toward the four.
- Reading a counter, by `sign`, `value` or a comparison, never changes its digits.
- An exponent outside 0 to 2^56 is a caller's mistake, and panics.
