# swapfind

Infers the byte order of every value in simple record-handling routines, and points to missing, doubled and wrongly sized swaps. Each contradiction comes with the statements that force it, and a suggested edit.

    stet build -o tmp/swapfind
    tmp/swapfind examples/packet.swap
    tmp/swapfind --orders examples/packet.swap    # also lists each value's order

The first of that example's three findings is:

    examples/packet.swap:14:10: missing swap: `length` is big-endian, but arithmetic needs it in host order
      examples/packet.swap:3: length: be16        # declared big-endian
      examples/packet.swap:12: length = p.length  # `length` is big-endian
      examples/packet.swap:14: return length - 8  # wrong on little-endian machines
      fix: at examples/packet.swap:12:12, replace `p.length` with `be16toh(p.length)`

Several files form one program, and with none it reads standard input. It exits with 0 if there's no contradiction, 1 if there is, 2 for bad input and 3 if output was lost. A million lines take about a second and 350 MB.

## The input

    record Header {
      length: be16                    # marked
      id: u32                         # unmarked, so its order is inferred
    }

    routine send(id: be32)            # defined elsewhere

    routine grow(h: Header, extra: u16) -> u16 {
      length = ntohs(h.length)        # a new variable is as wide as its first value
      count: u16 = 0                  # a plain number has no width, so give one
      while count < extra { count = count + 1 }
      if h.id != 0 { send(h.id) } else { return 0 }
      h.length = htons(length + count)
      return length
    }

- **Types.** `u8`, `u16`, `u32` and `u64` are unmarked. `be16`, `le16` and `host16`, and the same with 32 or 64, are marked. Fields, parameters, results and variables can all be marked. A parameter or a variable can also be a record.
- **Swaps** mean what they do in C: `ntohs`, `ntohl`, `htons`, `htonl`, and `be16toh`, `htobe16`, `le16toh`, `htole16` and `bswap16`, or the same with 32 or 64.
- **Operators,** loosest first, are `&& ||`, then `== != < <= > >=`, then `+ - * / % & | ^ << >>`, then unary `- ~ !`. Numbers are unsigned, in decimal or `0x` hex.
- A variable lasts until the end of its block, and `x: u16` alone starts at zero. Comments start with `#` or `//`. Line breaks and `;` between statements are optional.

## What's checked

Code has to be right on both kinds of machine, so host order is neither big-endian nor little-endian. That's how `bswap16(h.length) + 1` is caught, though it works on x86.

| Code | What it needs |
|-|-|
| Arithmetic, `<` and the like, or a change of width | host order |
| `==` and `!=` | the same order on both sides |
| Storing in a field, or in anything that's marked | that place's order |
| A copy, or a comparison with zero | nothing |

A field has one order everywhere. An unmarked variable can change its order, and a routine that only copies, swaps or tests its unmarked parameters for equality can be called with any orders that fit together. Conditions aren't evaluated, so every path counts as possible.

## What's proved, and what's only tested

The statements are first turned into a graph of flows and matches, with a summary for each way through a call. The proofs are about that graph.

Proved:
- The rules for combining orders agree with what swaps do to real 16-, 32- and 64-bit numbers on both kinds of machine. At each of those widths, the test for a number such as `0xffff` accepts exactly the numbers that every order leaves unchanged.

Checked on every run, by a check that's proved to be enough. If either check failed, the command would stop with a panic.
- The statements and declarations that a chain shows force its contradiction by themselves, whatever orders the other fields have, and even though each call is free to have orders of its own.
- If a wrong order can reach arithmetic, a comparison of sizes, a change of width or a store, then that's flagged. Unmarked fields and outside callers count as having the orders that were inferred for them.
- If a program passes, those orders satisfy its equality tests too, in every call whose arguments each have one order.

Only tested:
- Parsing, building the graph and its summaries, and printing a finding.
- That right code is accepted. Verdicts on random programs are compared with a slow model, which also confirms that a chain's printed statements are a contradiction by themselves.
- That code which passes does the same on both kinds of machine. Random programs are run with real bytes on each.
- The names of mistakes, and the suggested edits. An edit mends one contradiction, and may uncover another. Programs that are right except for the size of one swap from host order are drawn at random, to test that each gets one finding, and that its edit leaves nothing to report.
