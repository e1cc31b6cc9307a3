// These tests run the real main on a simulated machine.
import server/scenarios { CommandResult, run_command, write_file }
import ./fixtures { simple_key, straight_base }
import ./keyboard { Correction }

fn with_tool(scene: fn()) { scenarios.run(main, autostart: false, scene) }

fn refusal(message: Str) -> CommandResult {
  CommandResult { exit_code: 2, stderr: "keycurve: {message}\n" }
}

fn small_block() -> List<u8> {
  keys = [simple_key([]), simple_key([Correction { knot: 10, level: 990 }])].filter_map(key => key)
  block.encode(Keyboard.of([straight_base()], keys) else panic("valid"))
}

test "show lists each key" with scenarios {
  with_tool(() => {
    write_file("block", small_block())
    expected = """
      key  rest  pressed  depth  base  corrections
        0  1000     4100  3.100     0
        1  1000     4100  3.100     0  1.000>1.500

      """
    expect run_command("show block") == CommandResult { stdout: expected }
  })
}

test "decode prints each reading's travel" with scenarios {
  with_tool(() => {
    write_file("block", small_block())
    expect run_command("decode block 1 0 1000 2000 4100 65535")
      == CommandResult { stdout: "0 0.000\n1000 0.000\n2000 1.500\n4100 3.100\n65535 3.100\n" }
    expect run_command("decode block 2 0") == refusal("the block's keys are numbered 0 to 1")
    expect run_command("decode block 0 65536").exit_code == 2
  })
}

test "a missing or damaged block is refused" with scenarios {
  with_tool(() => {
    write_file("short", small_block()[..20])
    expect run_command("show short") == refusal("short: the block is cut short")
    expect run_command("show x") == refusal("\"x\": no such file or folder")
  })
}
