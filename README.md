# swapfind

swapfind finds missing, doubled and wrongly sized byte swaps. Code that works on one machine can fail on another, because it uses a number in the byte order that it was stored in. You write down your records and routines in a small language like C, and mark the fields whose order you know. swapfind works out the order of every other value, reports each contradiction, and suggests an edit.

## Running it

The file examples/length.swap has a routine that forgets a swap:

    record Udp {
      length: be16
    }

    routine payload_size(udp: Udp) -> u16 {
      length = udp.length
      return length - 8
    }

Build the command, and give it that file:

    stet build -o tmp/swapfind
    tmp/swapfind examples/length.swap

It prints one finding:

    examples/length.swap:7:10: missing swap: `length` is big-endian, but arithmetic needs it in host order
      examples/length.swap:2: length: be16         # declared big-endian
      examples/length.swap:6: length = udp.length  # `length` is big-endian
      examples/length.swap:7: return length - 8    # wrong on little-endian machines
      fix: at examples/length.swap:6:12, replace `udp.length` with `be16toh(udp.length)`

    1 contradiction

The first line says where the value is misused, and names the mistake. The rows below it are the chain: the declarations and statements that together force the contradiction. The last line suggests an edit, at a line and a column.

swapfind never changes your files, so make the edit yourself. Line 6 becomes `length = be16toh(udp.length)`, and the command then prints `no contradictions`. Run it again after each edit, since one can uncover another finding. If a fix says to check the variable's other uses, those may need the value as it was. If no one edit would mend the code, the fix says so.

Several files form one program, and with no file the command reads standard input. `--orders` also lists the order of every value. The exit code is 0 if there's no contradiction, 1 if there is, 2 for bad input and 3 if output was lost. examples/packet.swap has more mistakes to try.

## The input language

    record Header {
      length: be16                    # marked
      id: u32                         # unmarked, so its order is inferred
    }

    routine send(id: be32)            # defined elsewhere

    routine grow(h: Header, extra: u16) -> u16 {
      length = ntohs(h.length)        # a new variable is as wide as its first value
      count: u16 = 0                  # a plain number has no width, so give one
      while count < extra { count = count + 1 }
      if h.id != 0 { send(h.id) } else { return 0 }
      h.length = htons(length + count)
      return length
    }

- **Types.** `u8`, `u16`, `u32` and `u64` are unmarked. `be16`, `le16` and `host16` are marked, and so are the same with 32 or 64. Fields, parameters, results and variables can all be marked. A parameter or a variable can also be a record.
- **Swaps** mean what they do in C. They are `ntohs`, `ntohl`, `htons` and `htonl`, and `be16toh`, `htobe16`, `le16toh`, `htole16` and `bswap16`, or the same with 32 or 64.
- **Operators,** loosest first, are `&& ||`, then `== != < <= > >=`, then `|`, `^` and `&` in turn, then `+ - * / % << >>`, then unary `- ~ !`.
- **Numbers** are unsigned, in decimal or `0x` hex. `~0` and `-1` mean all ones. A number has to fit what it's stored in or tested for equality with, but arithmetic is widened as in C.
- **Statements** need no `;` or line break between them. A variable lasts until the end of its block, and `x: u16` alone starts at zero. Comments start with `#` or `//`.

### What the code needs

Code has to be right on both kinds of machine, so host order counts as neither big-endian nor little-endian. Any order but host order is called foreign.

| Code | What it needs |
|-|-|
| Arithmetic, `<` and the like, or a change of width | host order |
| `==` and `!=` | the same order on both sides, on each path |
| The masks `&`, `\|` and `^` | the same, or host order if one side is a number such as `0x4000` |
| Storing in a field, or in anything that's marked | that place's order |
| A copy, `~`, or a comparison with zero | nothing |

A mask or a `~` keeps its operands' order, so `ip.off = ip.off | htons(0x4000)` is accepted. Zero, and a number such as `0xffff` whose bytes read the same both ways, suits any order in a store, an equality test or a mask.

A field has one order everywhere, unless it's `inplace`. An unmarked variable can change its order. A routine that only copies and swaps its unmarked parameters, or tests them for equality, can be called with any orders that fit together. A routine that nothing else in the input calls counts as called from outside, and its result must have one order.

### Fields that are converted in place

    record Ip { len: inplace be16 }

    routine send(ip: Ip)
    routine discard(ip: any Ip)       # doesn't mind what orders it gets

    routine forward(ip: Ip) {
      ip.len = ntohs(ip.len)
      if ip.len < 20 { discard(ip); return }
      ip.len = htons(ip.len - 4)
      send(ip)
    }

A marked field that's declared `inplace` has the order of the last value stored in it, as an unmarked variable does. Outside code, which is an outside caller or a routine with no body, hands over a record with its declared orders. A record that goes to outside code must have them too, unless the parameter is `any`.

## What's proved, and what's only tested

The command first turns your statements into a graph, which says where each value can go and which values have to agree. **The proofs about findings start from that graph, and building it is only tested,** so a statement that's misread could hide a mistake. [src/meaning.stet](src/meaning.stet) and [src/meaning_paths.stet](src/meaning_paths.stet) give the terms of the proofs.

Two things are proved for real 16-, 32- and 64-bit numbers, on both kinds of machine. The order that's worked out for a swapped value agrees with what the swap does to its bytes. And the test for a number such as `0xffff` accepts exactly the numbers that every order leaves unchanged.

Four more are checked on every run, by checks that are proved to be enough. If a check failed, the command would stop with a panic, and it's only tested that none does. The first two take what's unmarked to have the orders that were inferred, which may not be those that you meant.

- **No wrong use is missed.** If a wrong order can reach arithmetic, a comparison of sizes, a store or outside code, that operand gets a finding. A routine's only returned value is the exception, since it decides the result's order. If a wrong order can reach a change of width, the program doesn't pass.
- **No mismatch passes.** If the two sides of an equality test or a mask can differ in order, on any path or in any call, the program doesn't pass.
- **Every chain is a contradiction.** Its statements and declarations can't all be strictly right, given the branches, loops and outside calls around them. Strictly right means that within one call the two sides of each test or mask agree, even if they came by different paths.
- **A strictly right program passes,** if it's so for any one choice of orders for what's unmarked.

Everything else is only tested, much of it against slow models on random programs. That includes:

- Parsing, refusing bad input, what each swap's name means, and building the graph, with its masks, `inplace` fields and outside callers.
- That sides which change order together are accepted, that a chain takes both sides from one path, and which tests, masks, callers and branches get findings of their own.
- The names of mistakes, the suggested edits, all that's printed, the exit code and the speed. Most edits are judged by a model of programs with no recursion and no `inplace` fields.
- That code which passes does the same on both kinds of machine. Random programs of 16- and 32-bit values, with no `inplace` fields, are run with real bytes on each.

## Limits

**Wrong code can pass.**

- An unmarked parameter or field takes whatever order passes, so `a.port = htole16(port)` passes for a `be16`. Mark `port` as `host16` to have it checked.
- A number with a leading zero is decimal, so `0771` isn't C's octal number.
- One call to a routine in the input turns off its checks for outside callers, so adding test drivers can hide findings. Mark its result to keep that checked.
- A routine with no body counts as converting a record back, even if it takes `any`. Give it an empty body, as in `routine log(ip: any Ip) {}`, if it leaves the record alone.
- Outside callers are taken to pass separate records.

**Right code can be flagged or refused.**

- Conditions aren't evaluated, so every path counts as possible, and two separate `if c` count as independent.
- A value that comes back from a call may count as independent of the other side of a test. So if `x` and `y` change order together, `x == y` is accepted, but `same(x) == y` is flagged.
- One call can't pass a record with an `inplace` field twice. Nesting is limited to 256 levels, and the input to 4 GiB.

**A report can be incomplete, and an edit can be wrong.**

- If every caller or branch is wrong, only one may be reported until its edit is made.
- The edits for `ntohl(htons(n))` and for `x: u16 = htons(n); ip.dst = x` keep only 16 bits of a 32-bit `n`.
- An unmarked value that's used in two orders is usually taken to be foreign. So in `if port < 1024 { return }; a.port = port`, the comparison is blamed, and not the store. Marking `port` settles it.
- If an unmarked value goes through a swap such as `htons`, and there's a second mistake nearby, the edit may change that swap to suit the mistake. For `x = htons(p) & le16toh(h.be); h.n = x + 1`, it suggests `bswap16(p)`, which passes, but leaves the sum wrong if `p` is in host order. Rarely, such an edit mends nothing, or breaks a mask that was right. Mark the value, and run the command again.
- Two edits can undo each other, mostly where a mask has an unmarked operand, as in `h.be = p & q; h.le = q`. Marking `p` ends that.
- If a routine returns just one value to outside callers, an edit may change its order with no warning. Mark the result to prevent that.

**Some inputs are slow.** A million lines usually take about a second and 400 MB, or about four seconds and 1.2 GB if most of them pass a record with four `inplace` fields. These kinds take more than linear time:

- Many findings may share a long way or a long statement. 20,000 findings that each pass 20,000 branches take 10 seconds, and 5,000 wrong masks that each take the last one's result take 3.
- Many parameters may meet at one test or mask. If both sides can be any of 800, that takes 20 seconds and 3 GB.
- Many variables may change order together. 1,000 that one branch assigns and masks then combine take 300 MB, which grows with the square of the count.
- A record may have many `inplace` fields. Each call, `return` or declaration costs a step for each of them.
