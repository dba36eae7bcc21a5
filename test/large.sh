#!/bin/sh
# Runs the built program, $PROGRAM, on inputs that would expose quadratic work or deep recursion.
set -eu

# Checks the last line of the report on the file `in`.
expect_verdict() {
  verdict=$(timeout 60 "$PROGRAM" in | tail -n 1)
  [ "$verdict" = "$2" ] || { echo "$1: expected '$2', but got '$verdict'"; exit 1; }
}

# Writes the file `in`: a record, and then whatever the awk code prints.
generate() {
  awk "BEGIN { print \"record H { be: be16, n: host16 }\"; $1 }" > in
}

generate 'for (i = 0; i < 60000; i++) {
  print "record R" i " {\n length: be16\n id: u32\n total: le32\n}"
  print "routine step" i "(r: R" i ", x: u16) -> u16 {\n length = ntohs(r.length)\n count: u32 = 0"
  print " while count < length {\n  if r.id == 0 { return x }"
  print "  count = count + " (i % 1000 ? "ntohl(r.id)" : "r.id") "\n }"
  print " r.id = htonl(count)\n r.total = htole32(count)\n next: R" (i + 1) % 60000
  print " return step" (i + 1) % 60000 "(next, x)\n}"
}'
expect_verdict 'a million lines' '60 contradictions'

generate 'print "routine f(h: H) { x0 = h.be"
for (i = 0; i < 200000; i++) print "x" i + 1 " = x" i
print "y = x200000 + 1 }"'
expect_verdict 'a long run of copies' '1 contradiction'

generate 'print "routine f(h: H) { y = g0(h.be, h.n) + 1 }"
for (i = 0; i < 100000; i++) print "routine g" i "(a: u16, b: u16) -> u16 { return g" i + 1 "(a, b) }"
print "routine g100000(a: u16, b: u16) -> u16 { if a == b {} return a }"'
expect_verdict 'deep calls' '2 contradictions'

generate 'print "routine g(x: u16) { y = x + 1 } routine f(h: H) { g(h.n)"
for (i = 0; i < 100000; i++) print "g(h.be)"
print "}"'
expect_verdict 'many wrong callers' '100,000 contradictions'

# One test gets a finding for each caller, and every other test gets one.
generate 'print "routine g(a: u16, b: u16) {"
for (i = 0; i < 100000; i++) print "if a == b {}"
print "} routine f(h: H) {"
for (i = 0; i < 100000; i++) print "g(h.be, h.n)"
print "}"'
expect_verdict 'many wrong tests with many callers' '199,999 contradictions'

generate 'for (i = 0; i < 100000; i++) {
  print "routine f" i "(h: H, a: u16, b: u16) -> u8 {\n h.be = htonl(a)\n return h.be == htonl(b)\n}"
}'
expect_verdict 'many wrongly sized swaps' '200,000 contradictions'

generate 'print "routine f(h: H, p: u32) { x0 = htonl(p)"
for (i = 0; i < 400000; i++) print "x" i + 1 " = x" i
for (i = 0; i < 400000; i++) print "if h.be == x400000 {}"
print "}"'
expect_verdict 'many tests of a swap that is kept in a long run of copies' '400,000 contradictions'

generate 'print "routine f(h: H, x0: u16) {"
for (i = 0; i < 400000; i++) print "x" i + 1 " = x" i
print "y = htonl(x400000)"
for (i = 0; i < 400000; i++) print "if h.be == y {}"
print "}"'
expect_verdict 'many tests of a swap of a long run of copies' '400,000 contradictions'

generate 'print "routine f(h: H) {"
for (i = 0; i < 100000; i++) print "x" i " = h.be"
for (i = 0; i < 100000; i++) print "if h.n { x" i " = h.be } else"
print "{} }"'
expect_verdict 'many branches' 'no contradictions'

# A routine has 2^100000 paths, and tests that share most of them.
generate 'print "routine equal(a: u16, b: u16) { if a == b {} } routine f(h: H, x: u16, y: u16) {"
for (i = 0; i < 100000; i++) {
  print (i % 2 ? "if h.n { x = h.be; y = h.be }" : "while h.n { x = ntohs(x); y = ntohs(y) }")
  print (i % 3 ? "if x == y {}" : "equal(y, x)")
}
print "if h.n { x = h.be; y = h.n } if x == y {} }"'
expect_verdict 'many branches and loops that change two values together' '1 contradiction'

generate 'print "routine f(h: H) { x = h.n; y = h.n"
for (i = 0; i < 100000; i++) print "if h.n { x = h.be; y = h." (i % 1000 ? "be" : "n") " } else"
print "{} if x == y {} }"'
expect_verdict 'one branch with many arms that change two values together' '100 contradictions'

generate 'print "routine f(h: H) { x = h.be"
for (i = 0; i < 100000; i++) print "y" i " = h.be if h.n { x = h.be; y" i " = h.be }"
for (i = 0; i < 100000; i++) print "if x == y" i " {}"
print "}"'
expect_verdict 'one variable that is tested against many in the same order' 'no contradictions'

generate 'print "routine g() -> u16 routine k() -> u16 { return g() } routine f(h: H) { x = k()"
for (i = 0; i < 100000; i++) print "y" i " = k() if h.n { x = k() } if h.n { y" i " = k() }"
for (i = 0; i < 100000; i++) print "if x == y" i " {}"
print "}"'
expect_verdict 'one variable that is tested against many independent ones' 'no contradictions'

generate 'print "routine f(h: H) -> u16 {"
for (i = 0; i < 100000; i++) print "if h.n { return h.be }"
print "return h.n }"'
expect_verdict 'many wrong returns to an outside caller' '100,000 contradictions'

generate 'for (i = 0; i < 125000; i++) {
  print "routine f" i "(h: H, bits: u16) -> u16 {\n flags: u16\n if h.be & htons(0x3fff) { flags = flags | bits }"
  print " if (h.be & bits) == bits { flags = flags | ~h.be }\n h.be = h.be & ~htons(0x2000) | flags"
  print " h.be = h.be | " (i % 1000 ? "htons(1)" : "h.n") "\n return ntohs(h.be ^ 0xffff)\n}"
}'
expect_verdict 'a million lines of masks' '125 contradictions'

generate 'print "routine f(h: H) { x = h.be"
for (i = 0; i < 300000; i++) print "| h.be & ~htons(1)"
print "y = x + 1 }"'
expect_verdict 'a long run of masks' '1 contradiction'

generate 'print "routine f(h: H) { x: u16; y: u16"
for (i = 0; i < 100000; i++) print "if h.n { x = h.be; y = h.be } else if h.n { x = h.n; y = h.n } x = ~x & y"
print "}"'
expect_verdict 'many masks of two values that change together' 'no contradictions'

generate 'print "routine both(a: u16, b: u16) -> u16 { return a & b } routine f(h: H) {"
for (i = 0; i < 100000; i++) print "h.be = both(h.be, h.n)"
print "}"'
expect_verdict 'many wrong callers of a mask' '100,000 contradictions'

generate 'for (i = 0; i < 100000; i++) {
  print "routine f" i "(h: H, a: u16, b: u16) {\n h.be = htons(a) | h.n\n h.be = htons(b) + 20\n}"
}'
expect_verdict 'many swaps of unmarked parameters that fail either way' '200,000 contradictions'

generate 'print "routine f(h: H, p: u16) {"
for (i = 0; i < 200000; i++) print "h.be = htons(p) | h.n"
print "}"'
expect_verdict 'many such swaps of one parameter' '200,000 contradictions'

generate 'print "routine f(h: H, n: host32, wide: be32) { x = htons(n)"
for (i = 0; i < 200000; i++) print "x = wide wide = x"
print "}"'
expect_verdict 'many wide values in a variable that a swap leaves too narrow' '1 contradiction'

# Writes the file `in`: a record that's converted in place, its helpers and what the awk code prints.
generate_in_place() {
  generate 'print "record Ip { len: inplace be16, off: inplace be16, sum: inplace be32 }"
  print "routine send(ip: Ip) -> u8 routine drop(ip: any Ip) -> u8"
  print "routine to_host(ip: any Ip) { ip.len = ntohs(ip.len); ip.off = ntohs(ip.off); ip.sum = ntohl(ip.sum) }"
  print "routine to_wire(ip: any Ip) { ip.len = htons(ip.len); ip.off = htons(ip.off); ip.sum = htonl(ip.sum) }"
  '"$1"
}

generate_in_place 'for (i = 0; i < 100000; i++) {
  print "routine f" i "(ip: Ip, last: Ip, mtu: u16) -> u8 {\n if ip.len == last.len { return 0 }"
  print " to_host(ip)\n if ip.len < 20 { " (i % 1000 ? "to_wire(ip)" : "") " return 0 }"
  print " if ip.off & 1 != 0 && ip.len > mtu { drop(ip); return 0 }\n ip.len = ip.len - 4"
  print " to_wire(ip)\n send(ip)\n return 1\n}"
}'
expect_verdict 'a million lines that convert fields in place' '300 contradictions'

generate_in_place 'for (i = 0; i < 100000; i++) print "routine g" i "(ip: Ip) { g" i + 1 "(ip) }"
print "routine g100000(ip: Ip) { to_host(ip) } routine f(ip: any Ip) { g0(ip); g0(ip); x = ip.len + 1 }"'
expect_verdict 'deep calls that convert a field twice' '1 contradiction'

generate_in_place 'print "routine f(ip: Ip, c: u8) { ip.len = 1"
for (i = 0; i < 200000; i++) print "if c { return }"
print "}"'
expect_verdict 'many returns of a field in a wrong order' '200,001 contradictions'

generate_in_place 'print "routine emit(ip: Ip) { send(ip) } routine f(ip: Ip) { emit(ip) }"
for (i = 0; i < 100000; i++) print "routine f" i "(ip: Ip) { ip.len = 1; emit(ip) }"'
expect_verdict 'many callers that send a field in a wrong order' '100,000 contradictions'

generate_in_place 'print "routine f(ip: Ip) {"
for (i = 0; i < 100000; i++) print "if drop(ip) && drop(ip) { ip.len = ~0; x: u32 = ip.len } else"
print "{} }"'
expect_verdict 'many conditions that change a field' 'no contradictions'

generate 'print "record Wide {"
for (i = 0; i < 50000; i++) print "f" i ": inplace be16"
print "} routine g(w: Wide) {"
for (i = 0; i < 50000; i++) print "w.f" i " = ntohs(w.f" i ")"
print "} routine f(w: Wide) { g(w); g(w) }"'
expect_verdict 'a record with many fields that are converted in place' 'no contradictions'

# Writes a routine with this line for each parameter but the first.
many_parameters() {
  generate 'print "routine g("
  for (i = 0; i < 300000; i++) print "p" i ": u16,"
  print ") {"
  for (i = 1; i < 300000; i++) print '"$1"'
  print "}"'
}

many_parameters '"if p0 == p" i " {}"'
expect_verdict 'one parameter that is tested against many' 'no contradictions'

for line in \
  '"if p" i " == p0 {}"' \
  '"if p0 == p" i " || p" i " == p0 {}"' \
  '"if p" i - 1 " == p" i " {}"' \
  '"x" i " = p" i " if ntohs(p0) == x" i " {}"' \
  '"x" i " = p0 + p" i' \
  '"x" i " = p0 | p" i'
do
  many_parameters "$line"
  expect_verdict "many parameters, with $line" 'no contradictions'
done

generate 'print "routine f(h: H) { x = h.n"
for (i = 0; i < 254; i++) print "if x {"
print "x = h.be"
for (i = 0; i < 254; i++) print "}"
print "y ="
for (i = 0; i < 254; i++) print "ntohs("
print "x"
for (i = 0; i < 254; i++) print ")"
print "+ 1 }"'
expect_verdict 'the deepest nesting' '1 contradiction'

generate 'print "routine f(h: H) { x ="
for (i = 0; i < 254; i++) print "h.be | h.be ^ h.be & ("
print "h.n"
for (i = 0; i < 254; i++) print ")"
print "}"'
expect_verdict 'the deepest nesting of masks' '1 contradiction'
