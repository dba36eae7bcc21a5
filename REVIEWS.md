# Reviews

## 2027-01-09, at 874378f

I read the passes and their claims, and tried about 80 cases by hand, and odd, linked, repeated and cut-off files. I also ran:

- 245,000 random programs with masks, calls, loops, `inplace` fields and widths of 8 to 64 bits. None crashed, reversing the routines changed no verdict, and each edit that I made was accepted as input. The 53,000 that passed did the same with real bytes on both kinds of machine.
- Programs that were right by construction, which all passed. I then spoiled one swap in each, and followed the edits. That found bugs 2 to 4.
- 100,000 programs with damaged tokens, with no crash, and timings of long routines full of masks.

### Bugs, worst first

**1. `return helper(ip)` in a routine with no result ignores what the call does, so a wrong program passes.**

    record Ip { len: inplace be16 }
    routine to_host(ip: Ip) { ip.len = ntohs(ip.len) }
    routine f(ip: Ip) { return to_host(ip) }

Right answer: a finding, as `to_host(ip); return` gets, since `f`'s caller gets `len` in host order (NOTES.md, rule 9). Refusing the line would do too (rule 6). It's a common way to end a `void` routine in C and C++, and nobody means it as a `return` and then a call that never runs.

It printed `no contradictions`, and exited with 0.

The reverse happens too. If `to_wire` does `ip.len = htons(ip.len)`, then `ip.len = ntohs(ip.len); return to_wire(ip)` is right, but gets a missing swap at the `return`. Its edit inserts a second conversion, and that broken program passes.

**2. A wrongly sized swap that gives a variable its width gets edits that throw away half of a value.**

    record Ip { src: be32  dst: be32 }
    routine f(ip: Ip, fallback: host32, c: u8) {
      addr = htons(fallback)
      if c { addr = ip.src }
      ip.dst = addr
    }

Right answer: one wrongly sized swap, whose edit makes `htons` 32 bits wide (rule 7). With `htonl` the program passes. None of the rule's exceptions fits, since `addr` is used just once.

It gave two missing swaps, and neither chain shows line 3. The edits are `addr = htobe16(be32toh(ip.src))` and `ip.dst = htobe32(be16toh(addr))`, with no warning. After them the program passes, though it copies 192.168.0.1 as 0.0.0.1.

Without the `if`, there's one wrongly sized swap, but its edit is still `htobe32(be16toh(addr))`, which loses the top half of `fallback`.

**3. If a mask's operands are the same field of two records, the edit breaks the mask, and the next edit undoes it.**

    record Ip { src: be32 }
    routine bucket(a: Ip, b: Ip) -> u32 { return (a.src ^ b.src) % 256 }

Right answer: the edit `be32toh(a.src ^ b.src)`, which passes. NOTES.md says that the edit goes around the mask or after it, and for two different fields it does.

It said to replace `a.src` with `be32toh(a.src)`, which is still wrong on little-endian machines. The next run calls that a needless swap, and says to put `a.src` back. `&` and `|` do the same, and so does one variable on both sides.

**4. The right swap is blamed if the narrow one is inside another mask.**

    record Ip { dst: be32 }
    routine f(ip: Ip, n: host32) { ip.dst = htonl(1) | (htons(n) & ~0) }

Right answer: an edit that widens `htons(n)` and leaves nothing to report (rule 7, and the note that the narrower swap is blamed).

It said to replace `htonl(1)` with `htobe16(1)`. That leaves a finding, whose edit passes with the top half of `n` lost.

### Known gaps, for the owner to decide

README.md or NOTES.md allows each of these, but they could hurt a user.

- **A routine with no body that takes `any` counts as converting the record back.** With `routine log(ip: any Ip)`, the code `ip.len = ntohs(ip.len); log(ip); send(ip)` passes, though a `log` that only reads leaves `send` a length in host order. The right code, with `ip.len = htons(ip.len)` before `send`, is flagged, and its edit breaks it. Should there be a way to say that a routine leaves a record alone?
- **One call in the input turns off a routine's checks for outside callers.** A `get` that returns `ip.len` on one path and `ntohs(ip.len)` on another passes once any routine has `x = get(ip, 1)`. So adding a file of test drivers can hide findings. Should there be a way to say that a routine is also called from outside?
- **A wrongly sized swap of an unmarked value can pass.** `routine f(n: u32) -> u16 { return htonl(n) }` does, by taking `n` to be big-endian. Only `--orders` shows that.
- **Masks have made some large inputs much slower.** Combining 4,000 variables that one branch assigns takes 13 s and 2.5 GB, and took 0.01 s and 13 MB before masks. A loop of 5,000 masks over 500 variables, with a third of them under an `if`, takes 4 s and 550 MB, and took 0.01 s.
