// These tests run the real main on a simulated machine.
import server/scenarios { CommandResult, run_command }

const example: [u8] = embed "../examples/packet.swap"
const records = "record Header \{\n  length: be16\n  id: u16\n}\n"
const clean = "routine next(h: Header) \{\n  id = ntohs(h.id) + 1\n}\n"

fn with_tool(scene: fn()) {
  scenarios.run(main, autostart: false, files: [("records", records), ("clean", clean)], scene)
}

test "--orders lists every value in every file" with scenarios {
  with_tool(() => {
    expect run_command("--orders records clean") == CommandResult {
      stdout: """
        records:2:3: Header.length is big-endian (declared)
        records:3:3: Header.id is big-endian (inferred)
        clean:2:3: id is in host order
        no contradictions

        """,
    }
  })
}

test "a contradiction is reported with its chain, and exits with 1" with scenarios {
  input = "routine end(h: Header) \{\n  length = h.length\n  end = length + 4\n}"
  with_tool(() => {
    expect run_command("records -", input: input) == CommandResult {
      exit_code: 1,
      stdout: """
        stdin:3:9: missing swap: `length` is big-endian, but arithmetic needs it in host order
          records:2: length: be16     # declared big-endian
          stdin:2: length = h.length  # `length` is big-endian
          stdin:3: end = length + 4   # wrong on little-endian machines
          fix: at stdin:2:12, replace `h.length` with `be16toh(h.length)`

        1 contradiction

        """,
    }
  })
}

test "the example has its three mistakes" with scenarios {
  with_tool(() => {
    result = run_command("--orders", input: example.utf8_lossy())
    expect result.exit_code == 1
    expect result.stdout.contains("Packet.port is big-endian (inferred)")
    expect result.stdout.contains("the result of from_wire is in host order")
    expect result.stdout.contains("stdin:14:10: missing swap")
    expect result.stdout.contains("stdin:23:35: wrongly sized swap")
    expect result.stdout.contains("stdin:25:6: doubled swap")
    expect result.stdout.ends_with("\n3 contradictions\n")
  })
}

test "bad input exits with 2" with scenarios {
  with_tool(() => {
    expect run_command("x")
      == CommandResult { exit_code: 2, stderr: "swapfind: \"x\": no such file or folder\n" }
    expect run_command("clean")
      == CommandResult { exit_code: 2, stderr: "clean:1:17: error: `Header` isn't a type\n" }
    expect run_command("records -", input: "record $")
      == CommandResult { exit_code: 2, stderr: "stdin:1:8: error: unexpected character\n" }
  })
}
