# Notes

## Open questions about the spec
- It speaks of "the stated number of digits" and states none. The package states four, as `max_rewrites`.
- It bounds updates, and says nothing of how long the sign, a comparison or the binary value may take. Here they have no fixed bound. The alternative is a sign in bounded time, which would need other digits or more work in each update.
- Does the deadline cover waiting for memory? Here it doesn't: an update that reaches new places allocates, and can stall for as long as a long carry takes. The alternative is a call that sets aside a counter's places beforehand.
- Should a counter give back memory where its digits return to 0? Here it keeps it until it's dropped. The alternative is to free blank pages, which an update would pay for.
- What should `value` and `binary` do with a number too large for memory, such as 2^(2^56)? Here the program stops. The alternative is a limit that the caller passes, and a failure that it can catch.

## Rules that must always hold
1. An update never rewrites more than four digits, whatever came before it.
2. A counter's value is always the exact sum of its updates.
3. Two counters are equal exactly when their values are, whatever their digits.
4. The sign and the binary value that I'm given are those of that sum.
5. The record of an update leaves out no digit that it rewrote. It has the writes in order, each with the digit that it found and the one that it left.
6. An update hides no other long job, such as a search for a repair or a copy of the digits to a larger block. The most that it copies is a page that it writes to, which is under 4 KB.

## Other rules
- A place that one update writes twice is in its record twice, and both writes count toward the four.
- Reading a counter, by `sign`, `value` or a comparison, never changes its digits.
- An exponent outside 0 to 2^56, or a negative place, is a caller's mistake, and panics.
