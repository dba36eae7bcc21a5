# Notes

## Open questions
None.

## Rules that must always hold
1. Arithmetic on a value in a foreign byte order is always flagged, whichever variables, branches, loops, calls and masks brought it there. A mask is `&`, `|` or `^`. It only counts as arithmetic if an operand is a plain number that doesn't suit every order, or is worked out from plain numbers alone.
2. Copies, `~`, comparisons with zero, and equality tests and masks between values of the same order are never flagged. The two sides only need the same order on each path, in its routine or in a caller that passes them both. The exceptions:
   - A change of width needs host order. A field that isn't `inplace`, anything else that's marked and a result for outside callers each need their one order. An `inplace` field needs its declared order when it goes to outside code.
   - A zero that has passed a call or a branch makes no comparison with zero, so `above(h.be, 0)` is flagged if `above` returns `a > b`.
   - Conditions aren't evaluated, and code after a `return` counts as able to run.
   - A value that comes back from a call may count as independent of the other side. So may a field that a call stores to.
3. Every reported chain consists of real statements that together force the contradiction, and takes both sides of each equality test or mask from one path that the code has. The exceptions: conditions aren't evaluated, code after a `return` counts as able to run, and a value that comes back from a call may have come by another path than the other side.
4. Code that passes takes the same branches, stores the same numbers and returns the same numbers to outside callers on a little-endian machine as on a big-endian one. That's provided that unmarked fields, outside callers and routines with no body keep to the orders that were inferred or declared for them, that outside callers pass separate records, and that outside code doesn't look at the `inplace` fields that it gets as `any`.
5. A suggested edit is accepted as input, unless it passes the limit on nesting. A suggested swap gives the value the order that it needs. It goes where the wrong order hasn't yet met a right one, so that callers and branches that were right stay right, unless it warns of a variable's other uses. It may still uncover another finding. README.md's limits give the edits that fall short of this.
6. Input that can't be understood is refused with its position. It never passes, and never crashes the command.
7. A program that's right except for the size of one swap from host order, on a value in host order, gets one finding. It's called a wrongly sized swap, and its edit leaves nothing to report. The exceptions:
   - If the swap's result is kept in a variable and meets another width twice, each place gets a finding and an edit, unless the swap is too narrow for its operand or for another of the variable's values.
   - If it goes straight into another swap, as in `ntohs(htonl(n))`, the edit changes the outer one, and may uncover another finding.
   - If its operand is a number that wouldn't fit, as in `a.port = htonl(0x12345)`, there's no edit.
   - In an equality test or a mask, it's called a missing swap if narrowing it could cut its operand short.
   - If it's too wide for a mask, and is kept in a variable first or can't be narrowed, the edit widens the other operand. The mask's result may then get a finding too.
   - The program passes if some choice of orders for what's unmarked makes it right.
8. The verdict doesn't depend on the order of the routines, on comments or on the kind of line break.
9. If a record can reach outside code with an `inplace` field in a wrong order, by any path or calls, there's a finding, unless the parameter is `any`.
10. If the operands of a mask can differ in order on some path, there's a finding.
11. Input that would pass if every mask and `~` were arithmetic passes.
12. What a call does to a record counts, whether or not the call is returned.
13. An edit that drops a swap never leaves a variable too narrow for its value.

## Other rules

### Input
- `inplace` and `any` can also be used as names. A comment ends with its line, at LF, CR LF or CR.
- A routine with a result has to return it on every path, and a `return` in code that can't run counts toward that result.
- In a routine with no result, `return send(ip)` makes the call and then returns, even with a line break after `return`. In `return; send(ip)`, the call comes after the `return`. Only a bare call can be returned there, so `return (send(ip))` and `return send(ip) + 1` are refused.
- The first error in the input ends the run.

### Numbers
- A comparison with zero is one with `0`, or with an unmarked variable that holds 0 with no call, and no branch or loop that assigns it, in between. Any zero may be stored, passed or tested for equality at the same width.
- A single byte, any other number and arithmetic on numbers are in host order. But `~0`, `-1` and a number whose bytes read the same both ways, such as `0xffff`, suit every order where they're written directly in a store, an equality test, a mask or a return to an outside caller. Once one is stored in an `inplace` field, or a mask or `~` makes one of a zero, it suits every order wherever it's copied or swapped to, until its width changes. It makes no comparison with zero, and `--orders` calls it a number that suits every order.
- Arithmetic doesn't wrap at its operands' width, so a number needn't fit the operands of the arithmetic that it's tested against, even inside a mask or a `~`. By rule 11, nor need it fit any other mask or `~`, which then needs host order and gets no edits. It's only refused if all that mask's operands are marked as foreign or are swaps of numbers or arithmetic, as in `(ip.off & htons(3)) == 0x12345`.

### Masks
- What these notes say of an equality test holds for a mask too, unless it counts as arithmetic. But a number needn't fit in the other operand's width, and the result is as wide as the wider operand. So a mask with a wider zero, such as a `u32` variable or `htonl(0)`, is a change of width.
- Operands that disagree get an equality test's finding and edit, unless one swaps an unmarked value and the result is needed in a foreign order. Then the swap is moved around the mask. The result of such a mask has the left operand's order, and the right one's as well if the left one can be zero, or a number that suits every order, on any path or in any call.
- If a mask's result is in a wrong order, the edit goes around the mask or after it, even if both operands are the same field or variable. If it has several orders there, each wrong caller gets a finding with no edit. An edit can go inside a `~`, or a mask with a number that suits every order.

### Unmarked values
- Each routine of a recursive group that nothing else calls counts as called from outside. A routine that's called from outside has one unknown order for each unmarked parameter, and one with no body has one order for each parameter and for its result. Other routines may return several orders.
- If no choice of orders makes a program right, an unmarked field or parameter that's used both in a foreign order and in host order is taken to be foreign, and its uses in host order are reported. The name of a swap from host order overrules that in two cases:
  - The swap is wrongly sized, and nothing but that change of width makes the value foreign. In `htonl(port) + 1`, the arithmetic does.
  - Only such swaps make the value foreign, and what one of them gives leads to a finding anyway, through copies, masks or one statement's arithmetic. Edits then swap the value once, to the order that's needed, and may take two runs to do so. If no use at all needs it in host order, as in `ip.len = htons(len) + 20`, the finding and `--orders` name the foreign order, since only that makes the chain a contradiction.
- An unmarked result for outside callers is checked as if it were marked. It's in host order if any return is, and otherwise its order is chosen as a field's is. A return is in host order if the rest of the program makes it so, as `n < 5` does for `return n`. An order that a return only gets from the result doesn't count. If the returns disagree whatever order a field or parameter has, that's supposed to be in host order.

### Fields that are converted in place
- Each record has its own orders, on each path, and one that's declared inside a routine starts at zero. `--orders` lists each store to such a field.
- A routine sees its caller's record as it is after all the call's arguments, and the caller sees the orders that it leaves, for that call and that record alone. Operands and arguments are evaluated from left to right. Each operand of `&&` or `||` but the first may or may not run, whichever of the others did.
- A call stores to a field if the routine has a store to it anywhere, or passes the record to a routine that stores to it or has no body. A recursive routine only needs the declared orders when it returns to its outside caller.
- Each field that goes to outside code in a wrong order gets a finding, at the argument, the `return` or the brace. It's a doubled swap if the field is converted the same way twice running, or in a loop. It's wrongly sized if its last swap has both the wrong width and the wrong orders. Otherwise it's a missing swap, so a field that's never converted back after `ip.len = ntohl(ip.len)` gets one of those as a second finding.
- The edit for a missing swap there inserts the conversion before that statement or brace, and warns of other uses if the statement needs the old order. There's no edit if the field has several orders there, if the statement has already changed it, if the call is in an `else if`, or if recursion would bring the converted value back. No edit goes at a record that's an argument.
- If a marked field that isn't `inplace` is given its own value through one swap of its width, directly or by way of copies with no branch or call, the edit adds `inplace` to its declaration, unless some call passes a record of that type twice.

### Findings
- Findings are in the order of the source, and each failing operand gets one. Where a right caller or branch meets wrong ones, each of those that needs a fix of its own gets a finding too.
- Some mistakes share a finding. If several tests compare the same two values, only one of them lists the further callers and branches. A test whose sides go together, with one order each, gets one finding however many paths there are. So do two changes of width that one edit to a swap would mend.
- A chain is never cut short, so a value that's copied a thousand times has a thousand rows.

### Where an edit goes
- A value that's rightly swapped to host order, and then needed in a foreign one, is swapped back after that. The swap is only dropped if its result goes straight to that use.
- An edit to an assignment or an argument warns of the variable's other uses if the value is needed in several orders. If that statement already swaps the value, there's no edit. A routine that a wrong value comes out of is only edited where the value is needed in just one order. Otherwise the edit goes in the caller, or there's none.
- No edit is suggested in code that its chain runs twice, since it could undo itself. If a loop repeats a swap, as in `while x { x = ntohs(x); h.n = x }`, the finding says to move the swap out, or the call that makes it. If two calls to one routine each swap a value, with no other conversion between them, that's a doubled swap, and the finding points to the second call, or may say to move it out if a loop makes both.
- If both sides of an equality test can have several orders, the edit goes no further in than the outermost caller that supplies one of them. It goes to the left side, unless the sides go together and only the right one can be edited with no warning. Dropping a swap from a loop gives a warning if a test relies on it to keep two values in step.
- Edits are chosen as if a result for outside callers were marked. But if the routine isn't recursive and returns just one value, which no branch or call has a part in, an edit may change that value's order. `0` and numbers such as `0xffff` don't count as further values.

### Edits that change a width
- **A swap that's too wide** for the other side of the equality test that it's written in is wrongly sized, and is narrowed, if its operand is no wider than that side or is a number that fits. For a swap to host order only a number counts, and arithmetic on plain numbers never does. If the swap is kept in a variable first, as in `x = htonl(port); a.port == x`, the edit widens the other side, and only a swap from host order is called wrongly sized, whatever `port` is.
- **A swap that's too narrow** is widened, if its operand is in host order and it gives a variable or a mask a width that cuts a value short. That's so if the operand is wider or has a `*` or a `<<`, or if the variable is given a wider value. A width that's declared, or comes from a field or a call, is taken to be meant.
- **Of two swaps of different widths,** a test blames the one that's too narrow for its own operand. A mask also blames the narrower one if its result is used at the wider width, which keeps rule 7.
- **Dropping or narrowing a swap** has to leave room. If a number wouldn't fit, there's no edit, and the finding names the number. If a variable needs the swap's width, the edit declares it, so `x = htons(80)` becomes `x: u16 = 80`. Values aren't worked out, so any `*` or `<<` that goes into the variable counts as needing it, and so does any `+`, `-` or `~` if the swap is dropped. Later arithmetic doesn't count, so the edit for `x = ntohl(h.be); h.n32 = x << 16` leaves `x` 16 bits wide.
- **Widening a variable** gives a warning of its other uses if it's later given a foreign value. Where several swaps would each widen it, the one with the widest operand gets the warning. If a foreign value relies on the width of a swap that's too narrow, the edit warns of that too, and is only suggested if a wider value goes in and a wider use comes out.
