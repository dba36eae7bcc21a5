# swapfind

Infers the byte order of every value in simple record-handling routines, and points to missing, doubled and wrongly sized swaps. Each contradiction comes with the statements that force it, and a suggested edit.

    stet build -o tmp/swapfind
    tmp/swapfind examples/packet.swap
    tmp/swapfind --orders examples/packet.swap    # also lists each value's order

The first of that example's three findings is:

    examples/packet.swap:14:10: missing swap: `length` is big-endian, but arithmetic needs it in host order
      examples/packet.swap:3: length: be16        # declared big-endian
      examples/packet.swap:12: length = p.length  # `length` is big-endian
      examples/packet.swap:14: return length - 8  # wrong on little-endian machines
      fix: at examples/packet.swap:12:12, replace `p.length` with `be16toh(p.length)`

Several files form one program, and with none it reads standard input. It exits with 0 if there's no contradiction, 1 if there is, 2 for bad input and 3 if output was lost. A million lines take about a second and 400 MB, or about four seconds and 1.2 GB if most of them pass a record with four `inplace` fields.

## The input

    record Header {
      length: be16                    # marked
      id: u32                         # unmarked, so its order is inferred
    }

    routine send(id: be32)            # defined elsewhere

    routine grow(h: Header, extra: u16) -> u16 {
      length = ntohs(h.length)        # a new variable is as wide as its first value
      count: u16 = 0                  # a plain number has no width, so give one
      while count < extra { count = count + 1 }
      if h.id != 0 { send(h.id) } else { return 0 }
      h.length = htons(length + count)
      return length
    }

- **Types.** `u8`, `u16`, `u32` and `u64` are unmarked. `be16`, `le16` and `host16`, and the same with 32 or 64, are marked. Fields, parameters, results and variables can all be marked. A parameter or a variable can also be a record. A marked field can be `inplace`, and a record parameter can be `any`, as described below. Both words can still be used as names.
- **Swaps** mean what they do in C: `ntohs`, `ntohl`, `htons`, `htonl`, and `be16toh`, `htobe16`, `le16toh`, `htole16` and `bswap16`, or the same with 32 or 64.
- **Operators,** loosest first, are `&& ||`, then `== != < <= > >=`, then `|`, `^` and `&` in turn, then `+ - * / % << >>`, then unary `- ~ !`. Numbers are unsigned, in decimal or `0x` hex. `~0` and `-1` mean all ones at the width where they're used. A number has to fit what it's stored in or tested for equality with, but arithmetic is widened as in C, so `(e.hi << 8 | e.lo) == 0x0800` is accepted on two bytes.
- A variable lasts until the end of its block, and `x: u16` alone starts at zero. Comments start with `#` or `//`, and end with the line, at LF, CR LF or CR. Line breaks and `;` between statements are optional.
- In a routine with no result, `return send(ip)` makes the call and then returns, as in C, even with a line break after `return`. In `return; send(ip)`, the call comes after the `return`.

## What's checked

Code has to be right on both kinds of machine, so host order is neither big-endian nor little-endian. That's how `bswap16(h.length) + 1` is caught, though it works on x86.

| Code | What it needs |
|-|-|
| Arithmetic, `<` and the like, or a change of width | host order |
| `==` and `!=` | the same order on both sides, on each path |
| The masks `&`, `\|` and `^` | the same, or host order if one side is a number such as `0x4000` |
| Storing in a field, or in anything that's marked, unless it's `inplace` | that place's order |
| Giving a record to outside code | the declared order in each `inplace` field |
| A copy, `~`, or a comparison with zero | nothing |

A field has one order everywhere, unless it's `inplace`. An unmarked variable can change its order, and a routine that only copies, swaps or tests its unmarked parameters for equality can be called with any orders that fit together. Conditions aren't evaluated, so every path counts as possible.

The sides of an equality test may change order together, through any copies, swaps, branches and loops, and may be passed to a routine that tests them. So `x == y` is accepted after `x = a.n; y = b.n; if c { x = a.be; y = b.be }`. There are two limits. Two separate `if c` count as independent. And a value that comes back from a call may count as independent of the other side, so `same(x) == y` is flagged there, even if `same` only returns its argument.

A routine that the input never calls counts as called from outside, and so does each routine of a recursive group that nothing else calls. Its unmarked result must have one order, and is checked as if it were marked with it. If any return is in host order, that wins. Otherwise the order is chosen as for an unmarked field. To overrule this, mark the result, as in `-> be16`. `0`, `0xffff`, `~0` and `-1` suit any order there. Other routines may return several orders.

## Masks

    if (ip.off & htons(0x3fff)) != 0 { return 0 }
    if ip.dst == (net.addr | ~net.mask) { return 1 }
    ip.off = ip.off | htons(0x4000)

The operands of `&`, `|` and `^` only need the same order, as the sides of an equality test do and with the same limits. The result has that order, and `~` keeps the order that it's given. A number that suits every order, such as `0`, `~0` or `0xffff` at 16 bits, leaves the result with the other operand's order. Any other plain number is in host order, and so is anything that's worked out from plain numbers alone, such as `1 << 14` or `~0x4000`. A mask with one of those counts as arithmetic.

A mask's result is as wide as its wider operand, even if that's a zero. So `ip.off | z` is a change of width if `z` is a `u32` that holds 0, though `ip.off == z` is accepted.

Other operands that disagree get the finding and the edit that an equality test would, unless one swaps an unmarked value and the result is needed in a foreign order. So `ip.off = htons(offset) | n.flags` is edited to `htobe16(offset | n.flags)`. **The result then has the left operand's order.** It has the right one's as well if the left one can be zero, or a number that suits every order, on any path or in any call.

## Fields that are converted in place

    record Ip { len: inplace be16 }

    routine send(ip: Ip)
    routine discard(ip: any Ip)       # doesn't mind what orders it gets

    routine forward(ip: Ip) {
      ip.len = ntohs(ip.len)
      if ip.len < 20 { discard(ip); return }
      ip.len = htons(ip.len - 4)
      send(ip)
    }

In each record, an `inplace` field has the order of the last value stored in it, on each path, as an unmarked variable does. A stored `0`, `0xffff` or `~0` suits every order, and in a record that's declared inside a routine the field starts at zero. `--orders` lists each store to it.

A routine sees the orders that its caller's record has, and the caller sees those that it leaves, for that call and that record alone. Operands and arguments are evaluated from left to right, and the right side of `&&` or `||` may or may not run. A field that a call stores to counts as a value that comes back from it, so it may count as independent of the other side of an equality test.

Records are taken to be separate, which sets two limits. Passing a record with such a field twice in one call is bad input. And outside callers are taken to pass separate records, which can't be checked.

Outside code is an outside caller or a routine with no body. A record that comes from it, or back from it, has its declared orders. One that goes to it must have them, at the call, or at each `return` and at the closing brace, unless the parameter is `any`. Each field that doesn't gets a finding, whose edit inserts the conversion there if that mends every path.

So a routine with no body counts as converting a record back, even if it takes `any`. To declare one that leaves a record alone, give it an empty body, as in `routine log(ip: any Ip) {}`.

## What's proved, and what's only tested

The command first turns your statements into a graph, which says where each value can go and which values have to agree. **Everything that's proved about findings starts from that graph, and building it is only tested.** So a statement that's misread can hide a mistake, and no proof or check would notice. [src/meaning.stet](src/meaning.stet) and [src/meaning_paths.stet](src/meaning_paths.stet) give the terms of the proofs.

Proved:
- The order that's worked out for a swapped value agrees with what the swap does to real 16-, 32- and 64-bit numbers, on both kinds of machine. Which swap or order each name stands for is only tested, and so is the rule that masks and `~` keep an order.
- At those widths, the test for a number such as `0xffff` accepts exactly the numbers that every order leaves unchanged.

Checked on every run, by checks that are proved to be enough. If one failed, the command would stop with a panic, and it's only tested that none does.
- **No wrong use is missed.** If a wrong order can reach arithmetic, a comparison of sizes or a store, that operand gets a finding. The same goes for an `inplace` field that's given to outside code, and for a return to an outside caller, unless it's the routine's only value. If a wrong order can reach a change of width, the program doesn't pass.
- **No mismatch passes.** If the two sides of an equality test or a mask can differ in order, on any path or in any call, the program doesn't pass. That the finding is at that test or mask is only tested.
- **Every chain is a contradiction.** The statements and declarations that it shows can't all be strictly right, whatever orders the other fields have. That takes for granted the branches and loops around them, and the calls from outside.
- **A strictly right program passes,** if it's so for any one choice of orders for what's unmarked.

In the first two, unmarked fields and outside callers count as having the orders that were inferred for them. Whether those are the ones you meant isn't proved.

"Strictly right" takes no account of paths: within one call, every order that one side of an equality test or a mask can have has to match every order that the other can have. So two things are only tested: that sides which change order together are accepted, and that a chain takes both sides from one path.

Only tested:
- Parsing, and building the graph. That includes which code asks nothing of an order, as a comparison with zero does, and which arms of a branch each value comes by. On random programs, the verdicts are compared with one slow model, which follows each path by itself, and the positions of findings with another. Which routines are called from outside is tested on random graphs of calls, and the order of their results on random mixes of returns.
- Putting `inplace` fields in the graph, which includes finding where a record goes to outside code and which fields a call stores to. On random programs with recursion, the findings are compared with a third model, which also confirms each chain. A returned call has to get the findings of one that's made just before the `return`. Those fields are 16 bits wide, and aren't run with real bytes.
- Putting masks in the graph: which of them count as arithmetic, and which operands a result gets its order from. The random programs of all three models have masks and `~`. Random programs that pass with arithmetic in place of those have to pass as they are, and a wrong mask's edit is compared with an equality test's.
- That each wrong equality test or mask gets a finding of its own, and so does each wrong caller or branch.
- Printing the findings, the orders that they and `--orders` name, and the exit code. The first model confirms that a chain's printed statements are real, and a contradiction by themselves on one path.
- That code which passes does the same on both kinds of machine. Random programs of 16- and 32-bit values are run with real bytes on each, and have to take the same branches, store the same numbers and return the same number to their outside caller.
- That bad input is refused with its position, and never crashes the command. Random arithmetic and masks that pass when they're compared with a number by `>=` have to pass with `==`.
- The suggested edits. On random programs with no recursion, each edit has to be accepted as input, and to make a wrong value right where its finding points. It mustn't break a value that was right everywhere, apart from the other uses of a variable that it warns of. Edits that go by a swap's name to give an unmarked value host order are judged by where they end instead: the program has to pass with that value marked. Smaller families of programs test edits that change a variable's width, edits to a value that's swapped on only some paths, recursion included, and edits to two sides that go together. On random arithmetic with needless swaps, each variable has to keep room for its values, whether the edits are made one at a time or all at once. An inserted conversion has to mend its field on every path, and to break nothing unless it warns. Other edits to programs with `inplace` fields only have to be accepted as input. An edit may still uncover another contradiction, most often if it changes a width, and on rare programs two edits undo each other. That's mostly where a mask has an unmarked operand and two foreign orders meet, and marking that operand ends it.
- The names of mistakes. Programs that are right except for the size of one swap from host order are drawn at random, to test that each gets one finding, and that its edit leaves nothing to report. If the swap leaves a variable too narrow for its values, the edit has to give back the right program.
- Speed, on the large inputs of test/large.sh. These kinds of input still take more than linear time:
  - A finding costs a step for each branch on its value's way, though those aren't printed, so 20,000 findings that each pass 20,000 branches take 10 seconds. If both sides of a test pass them, it's nearly three times as long. A chain also shows each mask on the way, so 5,000 wrong masks that each take the last one's result take 3 seconds.
  - A routine is followed once for each of its unmarked parameters, and once for each pair of them that can meet at an equality test. If both sides of a test can be any of 800 parameters, that takes 20 seconds and 3 GB. A mask counts as a test, and each pair keeps its whole way there, so combining 10,000 parameters one after another takes half a second and 700 MB.
  - Two sides that have a branch or a value in common are followed back in pairs, unless the marks in their routine show that they agree. Tests share those pairs, but a variable that's assigned in 1,000 branches, each with another variable that it's later tested against, takes a third of a second and 300 MB. That grows with the square of the count. So does combining 1,000 variables that one branch assigns, which takes about as much.
  - Each call, `return` or declaration of a record costs a step for each of its `inplace` fields, whether or not they're used.
  - Each finding quotes its statements whole, so a very long one is read again, comments included, for every finding that it's in.
