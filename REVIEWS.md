# Reviews

## 2027-01-09, at 874378f

I read the passes and their claims, and tried about 80 cases by hand, and odd, linked, repeated and cut-off files. I also ran:

- 245,000 random programs with masks, calls, loops, `inplace` fields and widths of 8 to 64 bits. None crashed, reversing the routines changed no verdict, and each edit that I made was accepted as input. The 53,000 that passed did the same with real bytes on both kinds of machine.
- Programs that were right by construction, which all passed. I then spoiled one swap in each, and followed the edits. That found bugs 2 to 4.
- 100,000 programs with damaged tokens, with no crash, and timings of long routines full of masks.

### Bugs, worst first

**1. `return helper(ip)` in a routine with no result ignores what the call does, so a wrong program passes.**

    record Ip { len: inplace be16 }
    routine to_host(ip: Ip) { ip.len = ntohs(ip.len) }
    routine f(ip: Ip) { return to_host(ip) }

Right answer: a finding, as `to_host(ip); return` gets, since `f`'s caller gets `len` in host order (NOTES.md, rule 9). Refusing the line would do too (rule 6). It's a common way to end a `void` routine in C and C++, and nobody means it as a `return` and then a call that never runs.

It printed `no contradictions`, and exited with 0.

The reverse happens too. If `to_wire` does `ip.len = htons(ip.len)`, then `ip.len = ntohs(ip.len); return to_wire(ip)` is right, but gets a missing swap at the `return`. Its edit inserts a second conversion, and that broken program passes.

**2. A wrongly sized swap that gives a variable its width gets edits that throw away half of a value.**

    record Ip { src: be32  dst: be32 }
    routine f(ip: Ip, fallback: host32, c: u8) {
      addr = htons(fallback)
      if c { addr = ip.src }
      ip.dst = addr
    }

Right answer: one wrongly sized swap, whose edit makes `htons` 32 bits wide (rule 7). With `htonl` the program passes. None of the rule's exceptions fits, since `addr` is used just once.

It gave two missing swaps, and neither chain shows line 3. The edits are `addr = htobe16(be32toh(ip.src))` and `ip.dst = htobe32(be16toh(addr))`, with no warning. After them the program passes, though it copies 192.168.0.1 as 0.0.0.1.

Without the `if`, there's one wrongly sized swap, but its edit is still `htobe32(be16toh(addr))`, which loses the top half of `fallback`.

**3. If a mask's operands are the same field of two records, the edit breaks the mask, and the next edit undoes it.**

    record Ip { src: be32 }
    routine bucket(a: Ip, b: Ip) -> u32 { return (a.src ^ b.src) % 256 }

Right answer: the edit `be32toh(a.src ^ b.src)`, which passes. NOTES.md says that the edit goes around the mask or after it, and for two different fields it does.

It said to replace `a.src` with `be32toh(a.src)`, which is still wrong on little-endian machines. The next run calls that a needless swap, and says to put `a.src` back. `&` and `|` do the same, and so does one variable on both sides.

**4. The right swap is blamed if the narrow one is inside another mask.**

    record Ip { dst: be32 }
    routine f(ip: Ip, n: host32) { ip.dst = htonl(1) | (htons(n) & ~0) }

Right answer: an edit that widens `htons(n)` and leaves nothing to report (rule 7, and the note that the narrower swap is blamed).

It said to replace `htonl(1)` with `htobe16(1)`. That leaves a finding, whose edit passes with the top half of `n` lost.

### Known gaps, for the owner to decide

README.md or NOTES.md allows each of these, but they could hurt a user.

- **A routine with no body that takes `any` counts as converting the record back.** With `routine log(ip: any Ip)`, the code `ip.len = ntohs(ip.len); log(ip); send(ip)` passes, though a `log` that only reads leaves `send` a length in host order. The right code, with `ip.len = htons(ip.len)` before `send`, is flagged, and its edit breaks it. Should there be a way to say that a routine leaves a record alone?
- **One call in the input turns off a routine's checks for outside callers.** A `get` that returns `ip.len` on one path and `ntohs(ip.len)` on another passes once any routine has `x = get(ip, 1)`. So adding a file of test drivers can hide findings. Should there be a way to say that a routine is also called from outside?
- **A wrongly sized swap of an unmarked value can pass.** `routine f(n: u32) -> u16 { return htonl(n) }` does, by taking `n` to be big-endian. Only `--orders` shows that.
- **Masks have made some large inputs much slower.** Combining 4,000 variables that one branch assigns takes 13 s and 2.5 GB, and took 0.01 s and 13 MB before masks. A loop of 5,000 masks over 500 variables, with a third of them under an `if`, takes 4 s and 550 MB, and took 0.01 s.

## 2027-01-09, a second review, at 8af7e24

The code is the same as above, and those bugs are still open. I read the passes and looked elsewhere: at the widths of arithmetic, which callers get findings, edits with `inplace` fields and recursion, `--orders` and programs in several files. I tried about 110 cases by hand, and also ran:

- 160,000 programs that were right by construction, which all passed. I spoiled one swap in each and followed the edits. For 100,000 of them, over half drawn with `inplace` fields, I compared the mended program's numbers with the original's. The failures that I read were kinds of bugs 2 and 3 above, or cases that NOTES.md allows.
- 100,000 programs against the build from before masks. All that passed then still pass, and masks with a plain number such as `0x4000` get the same report.
- 50,000 programs with no `&`, `|` or `^`, many of them recursive. No edit was refused, and none went round in a circle.
- Timings of 20 new shapes of large input. Three took quadratic time, but only with thousands of wrong branches or routines. One of those has a single finding, and takes 4 s for 16,000 lines of `if c { x = y }` with `y` in a wrong order.

### Bugs, worst first

**1. Dropping a needless swap shrinks a variable, so the edit throws away half of a value.**

    record Hdr { hi: u8  lo: u8 }
    routine payload(h: Hdr) -> u16 {
      len = ntohs(h.hi << 8 | h.lo)
      return len - 8
    }

Right answer: the edit `len: u16 = h.hi << 8 | h.lo`, which passes. NOTES.md says that if a variable gets its width from a swap and needs that width, the edit declares it. Swapping a number that was put together from bytes is a common slip.

It said to write `len = (h.hi << 8 | h.lo)`, with no warning. That passes, but `--orders` now says that `len` is a single byte, so a length of 1500 becomes 220. The same happens to `seq = ntohl(ntohs(h.hi) << 16 | ntohs(h.lo))` on `be16` fields, and to `ms = htonl(h.secs * 1000)` on a `host16`, even if `ms > 100000` follows.

**2. Right code is refused if it tests arithmetic against a number that's wider than the operands.**

    record Eth { hi: u8  lo: u8 }
    routine is_ip(e: Eth) -> u8 { return (e.hi << 8 | e.lo) == 0x0800 }

Right answer: `no contradictions`, as with `>=` in place of `==`. NOTES.md says that arithmetic is widened as in C, and doesn't wrap at its operands' width. This is the usual portable way to read a field.

It printed ``error: `0x0800` doesn't fit in 8 bits`` and exited with 2, so nothing else in the input is checked. `(ntohs(h.hi) << 16 | ntohs(h.lo)) == 0xa1b2c3d4` is refused too. With a needless `ntohs` around the two bytes, the finding has no edit, and gives the same false reason.

**3. If every caller or branch is wrong, only one is reported, though its edit mends no other.**

    record H { len: be16  off: be16 }
    routine body(n: u16) -> u16 { return n - 8 }
    routine a(h: H) -> u16 { return body(h.len) }
    routine b(h: H) -> u16 { return body(h.off) }

Right answer: a finding for each caller, as there is once a right call such as `body(20)` is added, or else one edit that mends both. NOTES.md promises one more finding for each further caller or branch that needs a fix of its own.

It printed `1 contradiction`, with an edit in `a`, and nothing about `b` until that edit was made. `x = h.len; if c { x = h.off }; return x - 8` does the same. So do two wrong callers of a wrapper around `body`, even if `body` has a right caller. The exit code is right.

### Known gaps, for the owner to decide

README.md or NOTES.md allows each of these, but they could hurt a user.

- **The wrong kind of swap passes on an unmarked value.** With `a.port` a `be16`, `routine set_port(a: A, port: u16) { a.port = htole16(port) }` passes, by taking `port` to be byte-reversed on every machine. `htons(htons(port))` passes too. Should an order that's inferred against a swap's name get a warning?
- **A forgotten `htons` on a parameter from outside is blamed on the line that's right.** For `if port < 1024 { return }; a.port = port`, the edit is `be16toh(port) < 1024`. That passes, and if callers pass host order, both lines are now wrong. NOTES.md gives this choice only for fields. Should arithmetic on a parameter win?
- **An edit can change what outside callers get, with no warning.** For `x = htons(h.n); if x > 1023 { return 0 }; return x`, it drops the `htons`, so the result goes from big-endian to host order.
- **The edit for `ntohl(htons(n))` loses data if `n` has 32 bits.** It's `be16toh(htons(n))`, which passes. Rule 7 says that the outer swap is changed, but not that half of `n` can go.
- **A number with a leading zero is read as decimal.** So `i.mode = 0771` passes on an `le16` field, since 771 is 0x0303, though C's octal 0771 needs a swap. Should such numbers be refused?
