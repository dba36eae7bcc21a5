# Notes

## Open questions
- SPEC.md gives no input format. The command reads a small C-like language of its own, which README.md describes.
- Do `&`, `|`, `^` and `~` count as arithmetic? Here they do, which is the cautious reading. So `flags & htons(0x4000)` is flagged, although it works on every machine.
- Is putting a value in a wider or narrower place a copy? Here it isn't: it needs host order, because that's how a wrongly sized swap shows.

## Rules that must always hold
1. Arithmetic on a value in a foreign byte order is always flagged, whichever variables, branches, loops and calls brought it there.
2. Copies, comparisons with zero and equality tests between values of the same order are never flagged.
3. Every reported chain consists of real statements that together force the contradiction.
4. Code that passes does the same on a little-endian machine as on a big-endian one.
5. A suggested swap gives the value the order that it needs, and doesn't break code that was right.
6. Input that can't be understood is refused with its position. It never passes, and never crashes the command.
