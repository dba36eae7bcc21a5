// These tests run the real main on a simulated machine.
import random
import server/scenarios { CommandResult, run_command }
import ./random_packets { packet_program }
import ./random_scribbles { scribble }

const example: [u8] = embed "../examples/packet.swap"
const first_example: [u8] = embed "../examples/length.swap"
const readme: [u8] = embed "../README.md"
const records = "record Header \{\n  length: be16\n  id: u16\n}\n"
const clean = "routine next(h: Header) \{\n  id = ntohs(h.id) + 1\n}\n"

fn with_tool(scene: fn()) {
  scenarios.run(main, autostart: false, files: [("records", records), ("clean", clean)], scene)
}

test "--orders lists every value in every file" with scenarios {
  with_tool(() => {
    expect run_command("--orders records clean") == CommandResult {
      stdout: """
        records:2:3: Header.length is big-endian (declared)
        records:3:3: Header.id is big-endian (inferred)
        clean:2:3: id is in host order
        no contradictions

        """,
    }
  })
}

test "a contradiction is reported with its chain, and exits with 1" with scenarios {
  input = "routine end(h: Header) \{\n  length = h.length\n  end = length + 4\n}"
  with_tool(() => {
    expect run_command("records -", input: input) == CommandResult {
      exit_code: 1,
      stdout: """
        stdin:3:9: missing swap: `length` is big-endian, but arithmetic needs it in host order
          records:2: length: be16     # declared big-endian
          stdin:2: length = h.length  # `length` is big-endian
          stdin:3: end = length + 4   # wrong on little-endian machines
          fix: at stdin:2:12, replace `h.length` with `be16toh(h.length)`

        1 contradiction

        """,
    }
  })
}

test "the example has its three mistakes" with scenarios {
  with_tool(() => {
    result = run_command("--orders", input: example.utf8_lossy())
    expect result.exit_code == 1
    expect result.stdout.contains("Packet.port is big-endian (inferred)")
    expect result.stdout.contains("the result of from_wire is in host order")
    expect result.stdout.contains("stdin:14:10: missing swap")
    expect result.stdout.contains("stdin:23:35: wrongly sized swap")
    expect result.stdout.contains("stdin:25:6: doubled swap")
    expect result.stdout.ends_with("\n3 contradictions\n")
  })
}

fn is_shown_in_readme(text: Str) -> Bool {
  block = text.lines().map(line => if line.is_empty() { "" } else { "    {line}" }).join("\n")
  readme.contains("\n\n{block}\n\n")
}

test "README.md's first example runs as shown" with scenarios {
  (path, program) = ("examples/length.swap", first_example.utf8_lossy())
  expect is_shown_in_readme(program)
  scenarios.run(main, autostart: false, files: [(path, program)], () => {
    result = run_command(path)
    expect result.exit_code == 1 and is_shown_in_readme(result.stdout)
    expect run_command("", input: program.replace("udp.length", "be16toh(udp.length)"))
      == CommandResult { stdout: "no contradictions\n" }
  })
}

test "bad input exits with 2" with scenarios {
  with_tool(() => {
    expect run_command("x")
      == CommandResult { exit_code: 2, stderr: "swapfind: \"x\": no such file or folder\n" }
    expect run_command("clean")
      == CommandResult { exit_code: 2, stderr: "clean:1:17: error: `Header` isn't a type\n" }
    expect run_command("records -", input: "record $")
      == CommandResult { exit_code: 2, stderr: "stdin:1:8: error: unexpected character\n" }
  })
}

test "a program with a word out of place is checked, or refused with a position" (seed: u64)
    with scenarios {
  var rng = random.new(seed)
  words = each(scribble(edit rng), packet_program(edit rng, has_calls: true))
    .words()
    .map(word => "{word}")
  with_tool(
    () => for _ in 0..5 {
      var damaged = copy words
      damaged[rng.below(words.size)] = words[rng.below(words.size)]
      result = run_command("--orders", input: damaged.join("\n"))
      if result.exit_code == 2 {
        ["stdin", line, _, " error", _, ..] =
          result.stderr.split(':').list() else panic("no position")
        expect result.stdout == "" and line.to_int() is some(number) and 1 <= number <= words.size
      } else {
        expect result.stderr == ""
        expect result.exit_code
          == if result.stdout.ends_with("no contradictions\n") { 0 } else { 1 }
      }
    }
  )
}

// Runs the command on a program, and expects exactly this report of its contradictions.
fn expect_report(arguments: Str, input: Str, report: Str) {
  with_tool(() => {
    expect run_command(arguments, input: input) == CommandResult { exit_code: 1, stdout: report }
  })
}

fn expect_pass(input: Str) {
  with_tool(() => {
    expect run_command("", input: input) == CommandResult { stdout: "no contradictions\n" }
  })
}

test "a swap that's too wide for an unmarked parameter is one finding" with scenarios {
  input = """
    record Addr \{ port: be16 }
    routine set_port(a: Addr, port: u16) \{
      a.port = htonl(port)
    }
    """
  report = """
    stdin:3:12: wrongly sized swap: `htonl(port)` is big-endian, but changing its width to 16 bits needs it in host order
      stdin:3: a.port = htonl(port)  # wrong on little-endian machines
      fix: at stdin:3:12, replace `htonl(port)` with `htobe16(port)`

    1 contradiction

    """
  expect_report("", input, report)
}

test "a field that goes through too narrow a swap is listed in host order" with scenarios {
  input = """
    record Inode \{ size: le64 }
    record File \{ size: u64 }
    routine save(i: Inode, f: File) \{
      i.size = htole32(f.size)
    }
    """
  report = """
    stdin:1:16: Inode.size is little-endian (declared)
    stdin:2:15: File.size is in host order (inferred)
    stdin:4:12: wrongly sized swap: `htole32(f.size)` is little-endian, but changing its width to 64 bits needs it in host order
      stdin:4: i.size = htole32(f.size)  # wrong on big-endian machines
      fix: at stdin:4:12, replace `htole32(f.size)` with `htole64(f.size)`

    1 contradiction

    """
  expect_report("--orders", input, report)
}

test "a swap that fits its operand can be too wide for the field" with scenarios {
  input = """
    record Packet \{ length: be16 }
    routine set_length(p: Packet, n: u32) \{
      p.length = htonl(n)
    }
    """
  report = """
    stdin:3:14: wrongly sized swap: `htonl(n)` is big-endian, but changing its width to 16 bits needs it in host order
      stdin:1: length: be16         # declared big-endian
      stdin:3: p.length = htonl(n)  # wrong on little-endian machines
      fix: at stdin:3:14, replace `htonl(n)` with `htobe16(n)`

    1 contradiction

    """
  expect_report("", input, report)
}

test "a swap that's too narrow for an equality test is one finding" with scenarios {
  input = """
    record Route \{ ip: be32 }
    routine matches(r: Route, ip: u32) -> u8 \{
      return r.ip == htons(ip)
    }
    """
  report = """
    stdin:3:18: wrongly sized swap: `htons(ip)` is big-endian, but changing its width to 32 bits needs it in host order
      stdin:3: return r.ip == htons(ip)  # wrong on little-endian machines
      fix: at stdin:3:18, replace `htons(ip)` with `htobe32(ip)`

    1 contradiction

    """
  expect_report("", input, report)
}

test "the right uses of a field aren't blamed for one wrongly sized swap" with scenarios {
  input = """
    record Addr \{ port: be16 }
    record Config \{ port: u16 }
    routine reset(c: Config) \{ c.port = 8080 }
    routine next(c: Config) \{ c.port = c.port + 1 }
    routine right(a: Addr, c: Config) \{ a.port = htons(c.port) }
    routine wrong(a: Addr, c: Config) \{ a.port = htonl(c.port) }
    """
  report = """
    stdin:6:46: wrongly sized swap: `htonl(c.port)` is big-endian, but changing its width to 16 bits needs it in host order
      stdin:4: c.port = c.port + 1     # `c.port` has to be in host order
      stdin:6: a.port = htonl(c.port)  # wrong on little-endian machines
      fix: at stdin:6:46, replace `htonl(c.port)` with `htobe16(c.port)`

    1 contradiction

    """
  expect_report("", input, report)
}

test "a wrongly sized swap to host order makes its operand foreign" with scenarios {
  input = """
    record Packet \{ length: u32 }
    routine payload(p: Packet) -> u32 \{
      return ntohs(p.length) - 8
    }
    """
  report = """
    stdin:1:17: Packet.length is big-endian (inferred)
    stdin:2:9: the result of payload is in host order
    stdin:3:16: wrongly sized swap: `p.length` is big-endian, but changing its width to 16 bits needs it in host order
      stdin:3: return ntohs(p.length) - 8  # wrong on little-endian machines
      fix: at stdin:3:10, replace `ntohs(p.length)` with `be32toh(p.length)`

    1 contradiction

    """
  expect_report("--orders", input, report)
}

test "a value can change its width on the way into a swap from host order" with scenarios {
  input = """
    record Addr \{ port: be16  wide: be32 }
    record Config \{ port: u16  count: u32 }
    routine fill(a: Addr, c: Config) \{
      a.wide = htonl(c.port)
      a.port = htons(c.count)
    }
    """
  expect_pass(input)
}

test "a swap that's too wide for an equality test is narrowed" with scenarios {
  input = """
    record Frame \{ type: be16 }
    routine is_ip(f: Frame) -> u8 \{
      return f.type == htonl(0x0800)
    }
    """
  report = """
    stdin:3:10: wrongly sized swap: `f.type` is big-endian, but changing its width to 32 bits needs it in host order
      stdin:1: type: be16                      # declared big-endian
      stdin:3: return f.type == htonl(0x0800)  # wrong on little-endian machines
      fix: at stdin:3:20, replace `htonl(0x0800)` with `htobe16(0x0800)`

    1 contradiction

    """
  expect_report("", input, report)
}

test "a swap in an equality test isn't narrowed if its operand is wider" with scenarios {
  input = """
    record Frame \{ type: be16 }
    routine is_type(f: Frame, n: host32) -> u8 \{
      return f.type == htonl(n)
    }
    """
  report = """
    stdin:3:10: missing swap: `f.type` is big-endian, but changing its width to 32 bits needs it in host order
      stdin:1: type: be16                 # declared big-endian
      stdin:3: return f.type == htonl(n)  # wrong on little-endian machines
      fix: at stdin:3:10, replace `f.type` with `htobe32(be16toh(f.type))`

    1 contradiction

    """
  expect_report("", input, report)
}

test "`~0` and `-1` suit every order, but `-2` doesn't" with scenarios {
  input = """
    record Route \{ ip: be32  port: le16 }
    routine clear(r: Route) \{
      if r.ip == ~0 || -1 != r.port \{ r.ip = -1 }
      r.port = ~0
    }
    routine odd(r: Route) -> u8 \{
      return r.ip == -2
    }
    """
  report = """
    stdin:7:10: missing swap: `r.ip` is big-endian, but it's compared with `-2`, which is in host order
      stdin:1: ip: be32           # declared big-endian
      stdin:7: return r.ip == -2  # wrong on little-endian machines
      fix: at stdin:7:10, replace `r.ip` with `be32toh(r.ip)`

    1 contradiction

    """
  expect_report("", input, report)
}

test "a swap that's kept in a variable is wrongly sized, though its operand is marked"
    with scenarios {
  input = """
    record Addr \{ port: be16 }
    routine is_port(a: Addr, port: host16) -> u8 \{
      x = htonl(port)
      return a.port == x
    }
    """
  report = """
    stdin:4:10: wrongly sized swap: `a.port` is big-endian, but changing its width to 32 bits needs it in host order
      stdin:1: port: be16          # declared big-endian
      stdin:4: return a.port == x  # wrong on little-endian machines
      fix: at stdin:4:10, replace `a.port` with `htobe32(be16toh(a.port))`

    1 contradiction

    """
  expect_report("", input, report)
}

test "a swap to host order of a number is narrowed in an equality test" with scenarios {
  input = """
    record Frame \{ type: be16 }
    routine is_ip(f: Frame) -> u8 \{
      return f.type == ntohl(0x0800)
    }
    """
  report = """
    stdin:3:10: wrongly sized swap: `f.type` is big-endian, but changing its width to 32 bits needs it in host order
      stdin:1: type: be16                      # declared big-endian
      stdin:3: return f.type == ntohl(0x0800)  # wrong on little-endian machines
      fix: at stdin:3:20, replace `ntohl(0x0800)` with `htobe16(0x0800)`

    1 contradiction

    """
  expect_report("", input, report)
}

test "a swap that's forgotten on one return to an outside caller is reported" with scenarios {
  input = """
    record Packet \{ length: be16  jumbo: be16 }
    routine size(p: Packet, big: u8) -> u16 \{
      if big \{ return ntohs(p.jumbo) }
      return p.length
    }
    """
  report = """
    stdin:4:10: missing swap: `p.length` is big-endian, but `size` needs it in host order
      stdin:1: jumbo: be16            # declared big-endian
      stdin:3: return ntohs(p.jumbo)  # `size` has to be in host order
      stdin:1: length: be16           # declared big-endian
      stdin:4: return p.length        # wrong on little-endian machines
      fix: at stdin:4:10, replace `p.length` with `be16toh(p.length)`

    1 contradiction

    """
  expect_report("", input, report)
}

test "a result for outside callers can be 0, all ones or a parameter, and others can vary"
    with scenarios {
  input = """
    record Route \{ ip: be32  hops: host32 }
    routine gateway(r: Route, kind: u8, fallback: u32) -> u32 \{
      if kind == 1 \{ return 0 }
      if kind == 2 \{ return 0xffffffff }
      if kind == 3 \{ return ~0 }
      if kind == 4 \{ return fallback }
      return r.ip
    }
    routine either(r: Route, c: u8) -> u32 \{
      if c \{ return r.hops }
      return r.ip
    }
    routine is_set(r: Route, c: u8) -> u8 \{
      return either(r, c) != 0
    }
    """
  expect_pass(input)
}

test "values that change order together can be tested for equality" with scenarios {
  input = """
    record Pair \{ n: host16  be: be16 }
    routine equal(x: u16, y: u16) -> u8 \{
      return x == y
    }
    routine same(a: Pair, b: Pair, c: u8) -> u8 \{
      x = a.n
      y = b.n
      if c \{
        x = a.be
        y = b.be
      }
      z = x
      if z != x \{ return 0 }
      while c \{
        x = bswap16(x)
        y = bswap16(y)
        c = c - 1
      }
      if x != y \{ return 0 }
      return equal(x, y)
    }
    """
  expect_pass(input)
}

test "where one path makes two sides differ, the chain takes both from that path" with scenarios {
  input = """
    record Pair \{ n: host16  be: be16  le: le16 }
    routine same(a: Pair, b: Pair, c: u8) -> u8 \{
      x = a.le
      y = b.le
      if c \{
        x = a.be
        y = b.n
      }
      return x == y
    }
    """
  report = """
    stdin:9:10: missing swap: `x` is big-endian, but it's compared with `y`, which is in host order
      stdin:1: n: host16      # declared in host order
      stdin:7: y = b.n        # `y` is in host order
      stdin:1: be: be16       # declared big-endian
      stdin:6: x = a.be       # `x` is big-endian
      stdin:9: return x == y  # wrong on little-endian machines
      fix: at stdin:6:9, replace `a.be` with `be16toh(a.be)`

    1 contradiction

    """
  expect_report("", input, report)
}

test "a record that has such a field can't be passed twice" with scenarios {
  input = """
    record Ip \{
      len: inplace be16
    }
    routine grow(a: Ip, b: Ip) \{
      a.len = ntohs(a.len)
      a.len = htons(a.len + ntohs(b.len))
    }
    routine double(ip: Ip) \{
      grow(ip, ip)
    }
    """
  stderr = "stdin:9:12: error: `ip` has an `inplace` field, so one call can't pass it twice\n"
  with_tool(() => {
    expect run_command("", input: input) == CommandResult { exit_code: 2, stderr }
  })
}

test "--orders lists each store to a field that's converted in place" with scenarios {
  input = """
    record Ip \{
      len: inplace be16
    }
    routine receive(ip: any Ip) -> u8
    routine count() -> u32 \{
      ip: Ip
      total: u32 = 0
      while receive(ip) \{
        ip.len = ntohs(ip.len)
        total = total + ip.len
      }
      return total
    }
    """
  stdout = """
    stdin:2:3: Ip.len is big-endian (declared)
    stdin:4:9: the result of receive is a single byte
    stdin:5:9: the result of count is in host order
    stdin:7:3: total is zero, which suits every order
    stdin:9:5: ip.len is in host order
    stdin:10:5: total is in host order
    no contradictions

    """
  with_tool(() => {
    expect run_command("--orders", input: input) == CommandResult { stdout }
  })
}

test "a routine that converts a header in place and back passes" with scenarios {
  input = """
    record Ip \{
      len: inplace be16
      off: inplace be16
      src: be32
    }
    routine send(ip: Ip)
    routine discard(ip: any Ip)
    routine to_host(ip: Ip) \{
      ip.len = ntohs(ip.len)
      ip.off = ntohs(ip.off)
    }
    routine to_wire(ip: Ip) \{
      ip.len = htons(ip.len)
      ip.off = htons(ip.off)
    }
    routine forward(ip: Ip, last: Ip, mtu: u16) -> u8 \{
      if ip.len == last.len && ip.src == last.src \{ return 0 }
      to_host(ip)
      if ip.len < 20 \{ to_wire(ip); return 0 }
      if ip.off & 0x4000 != 0 && ip.len > mtu \{ discard(ip); return 0 }
      ip.len = ip.len - 4
      to_wire(ip)
      send(ip)
      return 1
    }
    """
  expect_pass(input)
}

test "converting one record leaves another as it was" with scenarios {
  input = """
    record Ip \{
      len: inplace be16
    }
    routine to_host(ip: Ip) \{
      ip.len = ntohs(ip.len)
    }
    routine total(a: any Ip, b: any Ip) -> u16 \{
      to_host(a)
      return a.len + b.len
    }
    """
  report = """
    stdin:9:18: missing swap: `b.len` is big-endian, but arithmetic needs it in host order
      stdin:2: len: inplace be16     # declared big-endian
      stdin:9: return a.len + b.len  # wrong on little-endian machines
      fix: at stdin:9:18, replace `b.len` with `be16toh(b.len)`

    1 contradiction

    """
  expect_report("", input, report)
}

test "a field that two calls each convert is a doubled swap" with scenarios {
  input = """
    record Ip \{
      len: inplace be16
    }
    routine to_host(ip: Ip) \{
      ip.len = ntohs(ip.len)
    }
    routine payload(ip: any Ip) -> u16 \{
      to_host(ip)
      to_host(ip)
      return ip.len - 20
    }
    """
  report = """
    stdin:10:10: doubled swap: `ip.len` is big-endian, but arithmetic needs it in host order
      stdin:2: len: inplace be16       # declared big-endian
      stdin:8: to_host(ip)             # `ip.len` is big-endian
      stdin:5: ip.len = ntohs(ip.len)  # `ip.len` is in host order
      stdin:8: to_host(ip)             # `ip.len` is in host order
      stdin:9: to_host(ip)             # `ip.len` is big-endian
      stdin:10: return ip.len - 20     # wrong on little-endian machines
      fix: no one swap will do, so drop the second conversion, at stdin:9:3

    1 contradiction

    """
  expect_report("", input, report)
}

test "a field that isn't converted back on one path gets an insertion" with scenarios {
  input = """
    record Ip \{
      len: inplace be16
    }
    routine check(ip: Ip) -> u8 \{
      ip.len = ntohs(ip.len)
      if ip.len < 20 \{ return 0 }
      ip.len = htons(ip.len)
      return 1
    }
    """
  report = """
    stdin:6:20: missing swap: `ip.len` is in host order, but the caller of `check` needs it big-endian
      stdin:2: len: inplace be16       # declared big-endian
      stdin:5: ip.len = ntohs(ip.len)  # `ip.len` is in host order
      stdin:6: return 0                # wrong on little-endian machines
      fix: at stdin:6:20, insert `ip.len = htobe16(ip.len)`

    1 contradiction

    """
  expect_report("", input, report)
}

test "a routine's own record needs its declared orders when it's sent" with scenarios {
  input = """
    record Ip \{
      len: inplace be16
      id: inplace be16
      off: inplace be16
      sum: inplace be16
    }
    routine send(packet: Ip)
    routine output(size: host16, id: host16) \{
      ip: Ip
      ip.len = size + 20
      ip.id = id
      ip.sum = 0xffff
      ip.id = htons(ip.id)
      ip.off = htons(ip.off)
      send(ip)
    }
    """
  report = """
    stdin:15:8: missing swap: `ip.len` is in host order, but `send` needs it big-endian
      stdin:2: len: inplace be16    # declared big-endian
      stdin:10: ip.len = size + 20  # `ip.len` is in host order
      stdin:15: send(ip)            # wrong on little-endian machines
      fix: at stdin:15:3, insert `ip.len = htobe16(ip.len)`

    1 contradiction

    """
  expect_report("", input, report)
}

test "a marked field that's given its own value, swapped, is told to be inplace" with scenarios {
  input = """
    record Ip \{
      len: be16
    }
    routine to_host(ip: Ip) \{
      ip.len = ntohs(ip.len)
    }
    """
  report = """
    stdin:5:12: needless swap: `ntohs(ip.len)` is in host order, but `ip.len` needs it big-endian
      stdin:2: len: be16               # declared big-endian
      stdin:5: ip.len = ntohs(ip.len)  # wrong on little-endian machines
      fix: at stdin:2:8, replace `be16` with `inplace be16`

    1 contradiction

    """
  expect_report("", input, report)
}

test "masks in wire order are accepted" with scenarios {
  input = """
    record Ip \{ off: be16  dst: be32 }
    record Net \{ addr: be32  mask: be32 }
    routine classify(ip: Ip, net: Net) -> u16 \{
      if (ip.off & htons(0x3fff)) != 0 \{ return ntohs(ip.off & htons(0x1fff)) }
      if ip.dst == (net.addr | ~net.mask) \{ return 1 }
      if (ip.dst & net.mask) == (net.addr & net.mask) \{ return 2 }
      if ((ip.dst ^ net.addr) & net.mask) == 0 \{ return 3 }
      ip.off = ip.off | htons(0x4000)
      ip.off = ip.off & ~htons(0x2000)
      return 4
    }
    """
  expect_pass(input)
}

test "an unmarked field gets its order from a mask" with scenarios {
  input = """
    record Ip \{ dst: be32  flags: u16 }
    record Net \{ mask: u32 }
    routine route(ip: Ip, net: Net) \{
      prefix = ip.dst & net.mask
      rest = ~net.mask
      bit = ip.flags & htole16(1)
    }
    """
  listing = """
    stdin:1:13: Ip.dst is big-endian (declared)
    stdin:1:24: Ip.flags is little-endian (inferred)
    stdin:2:14: Net.mask is big-endian (inferred)
    stdin:4:3: prefix is big-endian
    stdin:5:3: rest is big-endian
    stdin:6:3: bit is little-endian
    no contradictions

    """
  with_tool(() => {
    expect run_command("--orders", input: input) == CommandResult { stdout: listing }
  })
}

test "masks work in helpers, with numbers that suit every order and path by path" with scenarios {
  input = """
    record H \{ flags: be16  mode: le16  state: host16 }
    routine has(value: u16, bits: u16) -> u8 \{ return (value & bits) == bits }
    routine toggle(h: H, c: u8) \{
      if has(h.flags, htons(2)) \{ h.flags = h.flags ^ 0xffff }
      if has(h.mode, htole16(2)) \{ h.mode = ~0 ^ h.mode }
      if has(h.state, 2) \{ h.state = h.state & 0x00ff }
      x = h.state
      m: u16 = 4
      if c \{ x = h.flags; m = htons(4) }
      if (x & m) != 0 \{ h.mode = h.mode | 0 }
    }
    """
  expect_pass(input)
}

test "an inplace field can be masked in either order" with scenarios {
  input = """
    record Ip \{ off: inplace be16 }
    routine send(ip: Ip)
    routine forward(ip: Ip) \{
      ip.off = ip.off & ~htons(0x8000)
      ip.off = ntohs(ip.off)
      ip.off = ip.off | 0x2000
      ip.off = htons(ip.off) | htons(0x4000)
      send(ip)
    }
    """
  expect_pass(input)
}

test "a mask with a plain number is still arithmetic" with scenarios {
  input = """
    record Ip \{ off: be16 }
    routine may_split(ip: Ip) -> u8 \{
      return (ip.off & 0x4000) == 0
    }
    """
  report = """
    stdin:3:11: missing swap: `ip.off` is big-endian, but arithmetic needs it in host order
      stdin:1: off: be16                      # declared big-endian
      stdin:3: return (ip.off & 0x4000) == 0  # wrong on little-endian machines
      fix: at stdin:3:11, replace `ip.off` with `be16toh(ip.off)`

    1 contradiction

    """
  expect_report("", input, report)
}

test "a mask in host order is a missing swap" with scenarios {
  input = """
    record Ip \{ dst: be32 }
    record Net \{ mask: host32 }
    routine matches(ip: Ip, net: Net) -> u8 \{
      return (ip.dst & net.mask) != 0
    }
    """
  report = """
    stdin:4:11: missing swap: `ip.dst` is big-endian, but it's combined with `net.mask`, which is in host order
      stdin:2: mask: host32                     # declared in host order
      stdin:1: dst: be32                        # declared big-endian
      stdin:4: return (ip.dst & net.mask) != 0  # wrong on little-endian machines
      fix: at stdin:4:11, replace `ip.dst` with `be32toh(ip.dst)`

    1 contradiction

    """
  expect_report("", input, report)
}

test "a mask in another foreign order is the wrong kind of swap" with scenarios {
  input = """
    record Ip \{ off: be16 }
    routine is_last(ip: Ip) -> u8 \{
      return (ip.off & htole16(0x2000)) == 0
    }
    """
  report = """
    stdin:3:11: wrong kind of swap: `ip.off` is big-endian, but it's combined with `htole16(0x2000)`, which is little-endian
      stdin:1: off: be16                               # declared big-endian
      stdin:3: return (ip.off & htole16(0x2000)) == 0  # wrong on every machine
      fix: at stdin:3:20, replace `htole16(0x2000)` with `htobe16(0x2000)`

    1 contradiction

    """
  expect_report("", input, report)
}

test "a mask that's wrong on one path is mended there" with scenarios {
  input = """
    record Tcp \{ flags: be16 }
    routine wanted(t: Tcp, strict: u8) -> u8 \{
      mask = htons(0x0002)
      if strict \{ mask = 0x0012 }
      return (t.flags & mask) != 0
    }
    """
  report = """
    stdin:5:11: missing swap: `t.flags` is big-endian, but it's combined with `mask`, which is in host order
      stdin:4: mask = 0x0012                 # `mask` is in host order
      stdin:1: flags: be16                   # declared big-endian
      stdin:5: return (t.flags & mask) != 0  # wrong on little-endian machines
      fix: at stdin:4:22, replace `0x0012` with `htobe16(0x0012)`

    1 contradiction

    """
  expect_report("", input, report)
}

test "a call that's returned converts the record" with scenarios {
  input = """
    record Ip \{ len: inplace be16 }
    routine to_host(ip: Ip) \{ ip.len = ntohs(ip.len) }
    routine f(ip: Ip) \{ return to_host(ip) }
    """
  report = """
    stdin:3:21: missing swap: `ip.len` is in host order, but the caller of `f` needs it big-endian
      stdin:1: len: inplace be16       # declared big-endian
      stdin:3: return to_host(ip)      # `ip.len` is big-endian
      stdin:2: ip.len = ntohs(ip.len)  # `ip.len` is in host order
      stdin:3: return to_host(ip)      # wrong on little-endian machines
      fix: no one swap will do, so give the value the same order on every path

    1 contradiction

    """
  expect_report("", input, report)
}

test "a call that's returned can convert the record back, with or without a line break"
    with scenarios {
  input = """
    record Ip \{ len: inplace be16 }
    routine send(ip: Ip)
    routine log(ip: any Ip) \{}
    routine to_wire(ip: Ip) \{ ip.len = htons(ip.len) }
    routine output(ip: Ip) \{
      to_wire(ip)
      return send(ip)
    }
    routine forward(ip: Ip) \{
      ip.len = ntohs(ip.len)
      log(ip)
      if ip.len < 20 \{ return to_wire(ip) }
      return
        output(ip)
    }
    """
  expect_pass(input)
}

test "a swap that's too narrow for its operand is widened, though it's kept in a variable"
    with scenarios {
  input = """
    record Ip \{ dst: be32 }
    routine f(ip: Ip, fallback: host32) \{
      addr = htons(fallback)
      ip.dst = addr
    }
    """
  report = """
    stdin:4:12: wrongly sized swap: `addr` is big-endian, but changing its width to 32 bits needs it in host order
      stdin:2: fallback: host32        # declared in host order
      stdin:3: addr = htons(fallback)  # `addr` is big-endian
      stdin:4: ip.dst = addr           # wrong on little-endian machines
      fix: at stdin:3:10, replace `htons(fallback)` with `htobe32(fallback)`

    1 contradiction

    """
  expect_report("", input, report)
}

test "a variable keeps its width if a needless swap of arithmetic is dropped" with scenarios {
  input = """
    record Hdr \{ hi: u8  lo: u8 }
    routine payload(h: Hdr) -> u16 \{
      len = ntohs(h.hi << 8 | h.lo)
      return len - 8
    }
    """
  report = """
    stdin:4:10: needless swap: `len` is big-endian, but arithmetic needs it in host order
      stdin:3: len = ntohs(h.hi << 8 | h.lo)  # `len` is big-endian
      stdin:4: return len - 8                 # wrong on little-endian machines
      fix: at stdin:3:3, replace `len = ntohs(h.hi << 8 | h.lo)` with `len: u16 = (h.hi << 8 | h.lo)`

    1 contradiction

    """
  expect_report("", input, report)
}

test "arithmetic can be tested against a number that's wider than its operands" with scenarios {
  input = """
    record Eth \{ hi: u8  lo: u8 }
    record File \{ hi: be16  lo: be16 }
    routine is_ip(e: Eth) -> u8 \{ return (e.hi << 8 | e.lo) == 0x0800 }
    routine not_arp(e: Eth) -> u8 \{ return 0x0806 != e.hi * 256 + e.lo }
    routine is_capture(f: File) -> u8 \{ return (ntohs(f.hi) << 16 | ntohs(f.lo)) == 0xa1b2c3d4 }
    """
  expect_pass(input)
}

test "a needless swap of such arithmetic is dropped" with scenarios {
  input = """
    record Eth \{ hi: u8  lo: u8 }
    routine is_ip(e: Eth) -> u8 \{ return ntohs(e.hi << 8 | e.lo) == 0x0800 }
    """
  report = """
    stdin:2:38: needless swap: `ntohs(e.hi << 8 | e.lo)` is big-endian, but it's compared with `0x0800`, which is in host order
      stdin:2: return ntohs(e.hi << 8 | e.lo) == 0x0800  # wrong on little-endian machines
      fix: at stdin:2:38, replace `ntohs(e.hi << 8 | e.lo)` with `(e.hi << 8 | e.lo)`

    1 contradiction

    """
  expect_report("", input, report)
}

test "the edit goes around a mask of the same field of two records" with scenarios {
  input = """
    record Ip \{ src: be32 }
    routine bucket(a: Ip, b: Ip) -> u32 \{ return (a.src ^ b.src) % 256 }
    """
  report = """
    stdin:2:47: missing swap: `a.src ^ b.src` is big-endian, but arithmetic needs it in host order
      stdin:1: src: be32                     # declared big-endian
      stdin:2: return (a.src ^ b.src) % 256  # wrong on little-endian machines
      fix: at stdin:2:47, replace `a.src ^ b.src` with `be32toh(a.src ^ b.src)`

    1 contradiction

    """
  expect_report("", input, report)
}

test "a value that was rightly swapped to host order is swapped back where it's stored"
    with scenarios {
  input = """
    record Udp \{ port: be16 }
    routine copy(p: Udp, q: Udp) \{
      x = ntohs(q.port)
      p.port = x
    }
    """
  report = """
    stdin:4:12: missing swap: `x` is in host order, but `p.port` needs it big-endian
      stdin:1: port: be16         # declared big-endian
      stdin:3: x = ntohs(q.port)  # `x` is in host order
      stdin:4: p.port = x         # wrong on little-endian machines
      fix: at stdin:4:12, replace `x` with `htobe16(x)`

    1 contradiction

    """
  expect_report("", input, report)
}

test "a finding names the file of each statement, and only the wrong caller" with scenarios {
  udp = """
    record Udp \{
      len: be16
      sum: be16
    }
    """
  body = """
    routine body(n: u16) -> u16 \{
      return n - 8
    }
    """
  input = """
    routine right(u: Udp) -> u16 \{ return body(ntohs(u.len)) }
    routine wrong(u: Udp) -> u16 \{ return body(u.len) }
    """
  report = """
    body.swap:2:10: missing swap: `n` is big-endian, but arithmetic needs it in host order
      udp.swap:2: len: be16        # declared big-endian
      stdin:2: return body(u.len)  # `n` is big-endian
      body.swap:2: return n - 8    # wrong on little-endian machines
      fix: at stdin:2:44, replace `u.len` with `be16toh(u.len)`

    1 contradiction

    """
  scenarios.run(main, autostart: false, files: [("udp.swap", udp), ("body.swap", body)], () => {
    expect run_command("udp.swap body.swap -", input: input)
      == CommandResult { exit_code: 1, stdout: report }
  })
}

test "a number has to fit the single value that it's tested against" with scenarios {
  input = """
    record Eth \{ hi: u8 }
    routine is_ip(e: Eth) -> u8 \{
      return e.hi == 0x0800
    }
    """
  stderr = "stdin:3:18: error: `0x0800` doesn't fit in 8 bits\n"
  with_tool(() => {
    expect run_command("", input: input) == CommandResult { exit_code: 2, stderr }
  })
}

test "a value that's swapped to host order twice is a doubled swap" with scenarios {
  input = """
    record H \{ len: be16 }
    routine f(h: H) -> u16 \{
      n = ntohs(h.len)
      return ntohs(n) - 8
    }
    """
  report = """
    stdin:4:10: doubled swap: `ntohs(n)` is big-endian, but arithmetic needs it in host order
      stdin:1: len: be16            # declared big-endian
      stdin:3: n = ntohs(h.len)     # `n` is in host order
      stdin:4: return ntohs(n) - 8  # wrong on little-endian machines
      fix: at stdin:4:10, replace `ntohs(n)` with `n`

    1 contradiction

    """
  expect_report("", input, report)
}

test "a swap isn't narrowed if its number wouldn't fit" with scenarios {
  input = """
    record A \{ port: be16 }
    routine f(a: A) \{
      a.port = htonl(0x12345)
    }
    """
  report = """
    stdin:3:12: wrongly sized swap: `htonl(0x12345)` is big-endian, but changing its width to 16 bits needs it in host order
      stdin:3: a.port = htonl(0x12345)  # wrong on little-endian machines
      fix: no one swap will do, since `0x12345` doesn't fit in 16 bits

    1 contradiction

    """
  expect_report("", input, report)
}

test "a swap that's too narrow for another value of its variable is widened" with scenarios {
  input = """
    record Ip \{ src: be32  dst: be32 }
    routine f(ip: Ip, fallback: host32, c: u8) \{
      addr = htons(fallback)
      if c \{ addr = ip.src }
      ip.dst = addr
    }
    """
  report = """
    stdin:4:17: wrongly sized swap: `ip.src` is big-endian, but changing its width to 16 bits needs it in host order
      stdin:1: src: be32      # declared big-endian
      stdin:4: addr = ip.src  # wrong on little-endian machines
      fix: at stdin:3:10, replace `htons(fallback)` with `htobe32(fallback)`

    1 contradiction

    """
  expect_report("", input, report)
}

test "an edit that widens a variable warns of the foreign value that it's later given"
    with scenarios {
  input = """
    record H \{ size: be32  len: be16 }
    routine f(h: H) \{
      x = ntohs(h.size)
      x = htons(x + 1)
      h.len = x
    }
    """
  report = """
    stdin:3:13: wrongly sized swap: `h.size` is big-endian, but changing its width to 16 bits needs it in host order
      stdin:1: size: be32         # declared big-endian
      stdin:3: x = ntohs(h.size)  # wrong on little-endian machines
      fix: at stdin:3:7, replace `ntohs(h.size)` with `be32toh(h.size)`, and check the variable's other uses

    1 contradiction

    """
  expect_report("", input, report)
}

test "a swap of an unmarked parameter is moved around its mask" with scenarios {
  input = """
    record Ip \{ off: be16 }
    routine f(ip: Ip, offset: u16, flags: host16) \{
      ip.off = htons(offset) | flags
    }
    """
  report = """
    stdin:1:13: Ip.off is big-endian (declared)
    stdin:2:19: offset is in host order
    stdin:2:32: flags is in host order (declared)
    stdin:3:12: missing swap: `htons(offset)` is big-endian, but it's combined with `flags`, which is in host order
      stdin:2: flags: host16                   # declared in host order
      stdin:1: off: be16                       # declared big-endian
      stdin:3: ip.off = htons(offset) | flags  # wrong on little-endian machines
      fix: at stdin:3:12, replace `htons(offset) | flags` with `htobe16(offset | flags)`

    1 contradiction

    """
  expect_report("--orders", input, report)
}

test "a variable is declared if a needless swap of a number gave it its width" with scenarios {
  input = """
    routine next_port() -> u16 \{
      port = htons(80)
      return port + 1
    }
    """
  report = """
    stdin:3:10: needless swap: `port` is big-endian, but arithmetic needs it in host order
      stdin:2: port = htons(80)  # `port` is big-endian
      stdin:3: return port + 1   # wrong on little-endian machines
      fix: at stdin:2:3, replace `port = htons(80)` with `port: u16 = 80`

    1 contradiction

    """
  expect_report("", input, report)
}
