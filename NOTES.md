# Notes

## Open questions
- Should an equality test pass if its two sides have several orders, but always the same one? The spec accepts tests between values of the same order. Yet `x = h.n; if c { x = h.be }; y = x; x == y` is flagged, and so is a test of two variables that one branch makes both big-endian. The chain then takes each side from a different path. Passing them means following values in pairs, and restating the proofs.
- Should a zero still count as one after a call or a branch? `above(h.be, 0)` is flagged if `above` returns `a > b`, though the spec accepts comparisons with zero.
- Should a `return` that can't be reached count toward its routine's result? It does, so a caller of `return 1; return h.be` gets a finding for a value that never arrives.
- Does arithmetic wrap at the width of its widest operand, or is it widened as in C? The edit for `x = ntohl(h.be); h.n32 = x << 16` leaves `x` 16 bits wide, which loses the value if it wraps. The edit could declare `x: u32` instead.
- A wrongly sized swap should be one finding, with the edit that marking its operand would give. But if its result is kept in a variable and used at another width twice, marking gives a finding and an edit for each use. Here an unmarked operand does the same. Should both become one finding, with an edit at the swap?
- If the result of a wrongly sized swap goes straight into another swap, as in `ntohs(htonl(n))`, the edit changes the outer one, marked or not, and may uncover another finding. Should it change the inner one?
- Should `a.port = htonl(0x12345)` get an edit that cuts the number to 16 bits, as `htonl(n)` does for a 32-bit `n`? Here it gets none, since the number or the field is then the likelier mistake.
- Does real input come near the slow cases in README.md? Mending the first two means changing how chains and summaries are stored, and their proofs.

## Rules that must always hold
1. Arithmetic on a value in a foreign byte order is always flagged, whichever variables, branches, loops and calls brought it there.
2. Copies, comparisons with zero and equality tests between values of the same order are never flagged. The open questions have the exceptions.
3. Every reported chain consists of real statements that together force the contradiction. The open questions have the exceptions.
4. Code that passes takes the same branches, stores the same numbers and returns the same numbers to outside callers on a little-endian machine as on a big-endian one.
5. A suggested edit is accepted as input, unless it passes the limit on nesting. A suggested swap gives the value the order that it needs. It goes where the wrong order hasn't yet met a right one, so that callers and branches that were right stay right, unless it warns of a variable's other uses.
6. Input that can't be understood is refused with its position. It never passes, and never crashes the command.
7. A program that's right except for the size of one swap from host order, on a value in host order, gets one finding. It's called a wrongly sized swap, and its edit leaves nothing to report. The open questions have the exceptions.
8. The verdict doesn't depend on the order of the routines, on comments or on the kind of line break.

## Other rules
- A comparison with zero is one with `0`, or with an unmarked variable that holds 0 with no call, and no branch or loop that assigns it, in between. Any zero may be stored, passed or tested for equality at the same width.
- Any other number is in host order. One whose bytes read the same both ways, such as `0xffff`, suits every order when it's written directly in a store or an equality test. So do `~0` and `-1`, which mean all ones at the width where they're used. Other arithmetic on numbers is in host order.
- A single byte counts as being in host order.
- If an unmarked field is used both in a foreign order and in host order, it's taken to be foreign, and the uses in host order are reported.
- An unmarked field or parameter that goes through a wrongly sized swap from host order is in host order, unless something other than that change of width makes it foreign, as the arithmetic in `htonl(port) + 1` does.
- A swap that's written in an equality test and is wider than the other side is wrongly sized, and the edit narrows it, if its operand is no wider than that side or is a number that fits. For a swap to host order, only a number counts. Arithmetic on plain numbers isn't worked out, so it never counts as fitting. If the other side is a swap that's too narrow for its own operand, that one is blamed instead.
- If such a swap from host order is kept in a variable first, as in `x = htonl(port); a.port == x`, it's wrongly sized too, whatever `port` is, but the edit widens the other side. A swap to host order that's kept in this way gives a missing swap.
- If dropping or narrowing a swap would leave a number that doesn't fit, as in `a.port = htonl(0x12345)`, no edit is suggested, and the finding names the number.
- If a variable gets its width from such a swap and needs that width, the edit declares it, so `x = htons(80)` becomes `x: u16 = 80`.
- If an edit widens a variable that's later given a foreign value, it warns of the variable's other uses. Where several swaps would each widen it, the one with the widest operand gets the warning.
- An edit to an assignment or an argument warns of the variable's other uses if the value is needed in several orders. If that statement already swaps the value, there's no edit, since the next one would only undo it.
- No edit is suggested in code that its chain runs twice, since it could undo itself. If that's a swap in a loop, as in `while x { x = ntohs(x); h.n = x }`, the finding says to move it out.
- A routine that a wrong value comes out of is only edited where the value is needed in just one order. Otherwise the edit goes in the caller, or there's none. If a loop repeats a swap by calling a routine, the finding says to move that call out.
- If both sides of an equality test can have several orders, the edit goes no further in than the outermost caller that supplies one of them.
- A program passes if any choice of orders makes it right. So returning `htonl(n)` as a `u16` passes, with `n` big-endian, if `n` is a `u32` and nothing else gives either of them an order.
- If both sides of an equality test can have several orders, depending on the path, it's flagged even where the two always go together, unless they're the same variable or come from the same parameter.
- A routine that the input never calls is checked as if it were called from outside, with one unknown order for each unmarked parameter. So is each routine of a recursive group that nothing else calls. A routine with no body has one order for each parameter and for its result.
- A return to an outside caller is in host order if the rest of the program makes it so, as `n < 5` does for `return n`. If nothing gives the returns an order, the result takes it from them and not the other way round.
- An edit leaves the order of a result for outside callers as it is, unless the routine isn't recursive and returns just one value, which no branch or call has a part in. `0` and numbers such as `0xffff` don't count as further values.
- Findings are in the order of the source. There's one for each failing operand, and one more for each further caller or branch that needs a fix of its own. If several tests compare the same two parameters, only one of them lists the further callers. Two changes of width that one edit to a swap would mend are one finding.
- A chain is never cut short, so a value that's copied a thousand times has a thousand rows.
- A routine with a result has to return it on every path. Code after a `return` is still checked.
- The first error in the input ends the run. Nesting is limited to 256 levels, and the input to 4 GiB.
