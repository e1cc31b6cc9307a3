// These tests run the real main on a simulated machine.
import server/scenarios {
  CommandResult, check_all_or_nothing, read_file, read_file_bytes, run_command, write_file,
}
import ./fixtures { simple_key, straight_base }
import ./keyboard { Correction }

const header = "key,travel_mm,reading\n"

// Whole files of sweeps, in which every key is straight.
const one_key = "{header}A,0,1000\nA,4,5000\n"
const two_keys = "{header}W,0,1000\nW,3.1,4100\nA,0,900\nA,3.1,7100\n"
const a_and_b = "{header}A,0,1000\nA,3.1,4100\nB,0,2000\nB,3.1,5100\n"
const unordered = "{header}W,0,2000\nW,4,6000\nEsc,0,1000\nA,4,5500\nEsc,4,5000\nA,0,1500\n"

// Rows to add to those. B is bent, and D's sensor is blind from 1.4 to 1.6 mm.
const bent = "B,0,1000\nB,1.5,2000\nB,3.1,4100\n"
const blind = "D,0,1000\nD,1.4,2500\nD,1.6,2500\nD,3.1,4100\n"

// A layout for the keys of `unordered`, which leaves slots 1 and 4 empty.
const with_gaps = "key,slot\nA,3\n,4\nEsc,0\nW,2\n"

fn with_tool(scene: fn()) { scenarios.run(main, autostart: false, scene) }

// Two keys on a straight base, the second with one correction.
fn small_block(has_key: [Bool] = [true, true]) -> List<u8> {
  keys = [simple_key([]), simple_key([Correction { knot: 10, level: 990 }])].filter_map(key => key)
  block.encode(Keyboard.of([straight_base()], keys, Slots.of(has_key)) else panic("valid"))
}

fn refusal(message: Str) -> CommandResult {
  CommandResult { exit_code: 2, stderr: "keycurve: {message}\n" }
}

// What `pack` prints if one base fits every key exactly. The keys are A, B and so on, with these
// triggers.
fn exact_report(triggers: [Str], size: Int, limit: Int = 1024) -> CommandResult {
  var text = "key  name  base  corrections  trigger  near error  allowed  far error  allowed\n"
  for slot, trigger in triggers {
    text.add("  {slot}  {Char('A' + u8(slot))}        0            0    {trigger}")
    text.add("       0.000    0.020      0.000    0.100\n")
  }

  keys = if triggers.size == 1 { "1 key" } else { "{triggers.size} keys" }
  text.add("\nPacked {keys} into {size} of {limit} bytes, with 1 base and 0 corrections.\n")
  CommandResult { stdout: text + "Every key meets its tolerance.\n" }
}

fn misses_in(result: CommandResult) -> Text {
  result.stdout.cut_text("1 key misses its tolerance:\n").1 else panic("just one key misses")
}

// Reading a block: show, decode and scan

test "show lists each key" with scenarios {
  with_tool(() => {
    write_file("block", small_block())
    expected = """
      key  rest  pressed  depth  base  corrections
        0  1000     4100  3.100     0
        1  1000     4100  3.100     0  1.000>1.500

      """
    expect run_command("show block") == CommandResult { stdout: expected }
  })
}

test "decode prints each reading's travel" with scenarios {
  with_tool(() => {
    write_file("block", small_block())
    expect run_command("decode block 1 0 1000 2000 4100 65535")
      == CommandResult { stdout: "0 0.000\n1000 0.000\n2000 1.500\n4100 3.100\n65535 3.100\n" }
    expect run_command("decode block 2 0") == refusal("the block's keys are numbered 0 to 1")
    expect run_command("decode block 0 65536").exit_code == 2
  })
}

test "scan prints each frame's travels, and ignores blank lines and spaces" with scenarios {
  with_tool(() => {
    write_file("block", small_block())
    write_file("frames", each("2000,2000\n0,65535\n", "\u{feff}\n 2000 ,\t2000\r\n \r\n0,65535"))
    expect run_command("scan block frames")
      == CommandResult { stdout: "1.000,1.500\n0.000,3.100\n" }
    write_file("frames", each("", "\n \n"))
    expect run_command("scan block frames") == CommandResult {}
    expect run_command("--help").stdout.contains("scan BLOCK FRAMES")
  })
}

test "scan prints nothing if a line has the wrong number of readings" with scenarios {
  with_tool(() => {
    write_file("block", small_block())
    (line, found) = each(("1", 1), ("1 2", 1), ("1,2,3", 3), ("1,2,", 3))
    write_file("frames", "1,2\n\n{line}\nx\n")
    expect run_command("scan block frames")
      == refusal("frames: line 3: expected 2 readings, but found {found}")
  })
}

test "scan prints nothing if a reading is bad, even one that isn't text" with scenarios {
  with_tool(() => {
    write_file("block", small_block())
    words = ["65536", "-1", "1.0", "", "1 2", "0x10", "99999999999999999999"]
    bad = words.map(word => copy word.bytes) + [[0xff]]
    write_file("frames", concat([" \n1,2\n3,", bad[each(0..bad.size)], "\n"]))
    expect run_command("scan block frames")
      == refusal("frames: line 3: slot 1's reading must be a whole number from 0 to 65535")
  })
}

test "show, decode and scan number the keys by their slots" with scenarios {
  with_tool(() => {
    write_file("block", small_block([false, true, false, true, false]))
    expected = """
      key  rest  pressed  depth  base  corrections
        1  1000     4100  3.100     0
        3  1000     4100  3.100     0  1.000>1.500
      Empty slots: 0, 2, 4.

      """
    expect run_command("show block") == CommandResult { stdout: expected }
    expect run_command("decode block 3 2000") == CommandResult { stdout: "2000 1.500\n" }
    expect run_command("decode block {each(0, 2, 4)} 0 2000 65535")
      == CommandResult { stdout: "0 0.000\n2000 0.000\n65535 0.000\n" }
    expect run_command("decode block 5 0") == refusal("the block's keys are numbered 0 to 4")
    write_file("frames", "2000,2000,2000,2000,2000")
    expect run_command("scan block frames")
      == CommandResult { stdout: "0.000,1.000,0.000,1.500,0.000\n" }
  })
}

test "an old block with a base that no key uses still loads" with scenarios {
  with_tool(() => {
    keys = [simple_key([], base: 1)].filter_map(key => key)
    bases = [straight_base(), straight_base()]
    write_file("block", block.encode(Keyboard.of(bases, keys, Slots.full(1)) else panic("valid")))
    expect run_command("decode block 0 2550") == CommandResult { stdout: "2550 1.550\n" }
  })
}

test "a missing or damaged block is refused" with scenarios {
  with_tool(() => {
    write_file("short", small_block()[..20])
    expect run_command("show short") == refusal("short: the block is cut short")
    expect run_command("show x") == refusal("\"x\": no such file or folder")
  })
}

// Packing, and the keys that miss

test "pack writes a block that decodes, and reports on each key" with scenarios {
  with_tool(() => {
    write_file("sweeps", two_keys)
    write_file("own", "key,trigger_mm,tolerance_mm\nA,0.4,0.01\n")
    expected = """
      key  name  base  corrections  trigger  near error  allowed  far error  allowed
        0  W        0            0    1.200       0.000    0.030      0.000    0.200
        1  A        0            0    0.400       0.000    0.010      0.000    0.200

      Packed 2 keys into 81 of 1024 bytes, with 1 base and 0 corrections.
      Every key meets its tolerance.

      """
    options = "--triggers own --trigger 1.2 --tolerance 0.03 --far-tolerance 0.2"
    expect run_command("pack sweeps -o block {options}") == CommandResult { stdout: expected }
    expect read_file_bytes("block")?.size == 81
    expect run_command("decode block 1 900 2900 7100").stdout
      == "900 0.000\n2900 1.000\n7100 3.100\n"
  })
}

test "a key that's short of memory is named, and the block is still written" with scenarios {
  with_tool(() => {
    write_file("sweeps", two_keys + bent)
    result = run_command("pack sweeps -o block --limit 84")
    expect result.exit_code == 1
      and misses_in(result)
        == "  B is off by 0.500 mm near its trigger and 0.433 mm far from its trigger. "
          + "It needs 1 correction, and memory left it 0.\n"
    expect run_command("decode block 2 1000 4100").stdout == "1000 0.000\n4100 3.100\n"
    expect run_command("pack sweeps -o block --limit 88").exit_code == 0
  })
}

test "a byte of memory decides whether a key is mended, or anything is packed" with scenarios {
  with_tool(() => {
    write_file("sweeps", a_and_b + "C,0,1500\nC,1.5,2500\nC,3.1,4600\n")
    short = """
      key  name  base  corrections  trigger  near error  allowed  far error  allowed
        0  A        0            0    1.550       0.000    0.020      0.000    0.100
        1  B        0            0    1.550       0.000    0.020      0.000    0.100
        2  C        0            0    1.550       0.500    0.020      0.433    0.100

      Packed 3 keys into 80 of 81 bytes, with 1 base and 0 corrections.
      1 key misses its tolerance:
        C is off by 0.500 mm near its trigger and 0.433 mm far from its trigger. It needs 1 correction, and memory left it 0.

      """
    expect run_command("pack sweeps -o block --limit 81")
      == CommandResult { exit_code: 1, stdout: short }

    mended = """
      key  name  base  corrections  trigger  near error  allowed  far error  allowed
        0  A        0            0    1.550       0.000    0.020      0.000    0.100
        1  B        0            0    1.550       0.000    0.020      0.000    0.100
        2  C        0            1    1.550       0.001    0.020      0.001    0.100

      Packed 3 keys into 82 of 82 bytes, with 1 base and 1 correction.
      Every key meets its tolerance.

      """
    expect run_command("pack sweeps -o block --limit 82") == CommandResult { stdout: mended }
    expect run_command("pack sweeps -o block --limit 79")
      == refusal("these keys need a limit of at least 80 bytes")

    shown = """
      key  rest  pressed  depth  base  corrections
        0  1000     4100  3.100     0
        1  2000     5100  3.100     0
        2  1500     4600  3.100     0  1.000>1.500

      """
    expect run_command("show block") == CommandResult { stdout: shown }
  })
}

test "a key is told of a set of bases that the limit has no room for" with scenarios {
  with_tool(() => {
    write_file("sweeps", a_and_b + "C,0,1500\nC,1.5,1650\nC,3.1,4600\n")
    expected = """
      key  name  base  corrections  trigger  near error  allowed  far error  allowed
        0  A        0            0    1.550       0.000    0.020      0.000    0.100
        1  B        0            0    1.550       0.000    0.020      0.000    0.100
        2  C        0            0    1.550       1.350    0.020      1.169    0.100

      Packed 3 keys into 80 of 80 bytes, with 1 base and 0 corrections.
      1 key misses its tolerance:
        C is off by 1.350 mm near its trigger and 1.169 mm far from its trigger. It can be mended with 2 bases, but that takes more memory or serves other keys worse.

      """
    expect run_command("pack sweeps -o block --limit 80")
      == CommandResult { exit_code: 1, stdout: expected }
  })
}

test "a dip is pooled, and held to its key's own tolerance" with scenarios {
  with_tool(() => {
    straight = "A,0,1000,1\nA,3.1,4100,1\nB,0,2000,1\nB,3.1,5100,1\n"
    dip = "C,0,1500,1\nC,1.4,2900,1\nC,1.5,3060,1\nC,1.6,3040,1\nC,1.7,3200,1\nC,3.1,4600,1\n"
    write_file("sweeps", "key,travel_mm,reading,pass\n{straight}{dip}")
    write_file("own", "key,trigger_mm,tolerance_mm\nA,0.4,\nC,,0.2\n")
    expected = """
      key  name  base  corrections  trigger  near error  allowed  far error  allowed
        0  A        0            0    0.400       0.000    0.020      0.000    0.100
        1  B        0            0    1.550       0.000    0.020      0.000    0.100
        2  C        0            0    1.550       0.050    0.200      0.000    0.200

      Packed 3 keys into 80 of 80 bytes, with 1 base and 0 corrections.
      Every key meets its tolerance.

      """
    expect run_command("pack sweeps -o block --limit 80 --triggers own")
      == CommandResult { stdout: expected }
  })
}

test "a key that no memory would mend is told apart" with scenarios {
  with_tool(() => {
    write_file("sweeps", two_keys + blind)
    result = run_command("pack sweeps -o block")
    expect result.exit_code == 1
      and misses_in(result)
        == "  D is off by 0.100 mm near its trigger. "
          + "No corrections were found that mend it, so check its sweep and its tolerance.\n"
  })
}

test "spare memory doesn't make a key that misses at its trigger less precise there"
    with scenarios {
  with_tool(() => {
    write_file(
      "sweeps",
      "{header}A,0,1000\nA,1.975,2975\nA,2.025,2975\nA,2.3,3250\nA,3.3,3250\nA,4,3950\n",
    )
    expected = """
      key  name  base  corrections  trigger  near error  allowed  far error  allowed
        0  A        0            0    2.000       0.025    0.020      0.977    0.100

      Packed 1 key into 76 of 76 bytes, with 1 base and 0 corrections.
      1 key misses its tolerance:
        A is off by 0.025 mm near its trigger and 0.977 mm far from its trigger. No corrections were found that mend it, so check its sweep and its tolerance.

      """
    expect run_command("pack sweeps -o block --limit 76")
      == CommandResult { exit_code: 1, stdout: expected }
    expect misses_in(run_command("pack sweeps -o block")).cut_text(" and ").0
      == "  A is off by 0.025 mm near its trigger"
  })
}

test "a key that another base would mend is told to ask for more memory" with scenarios {
  with_tool(() => {
    write_file("sweeps", two_keys + "C,0,1000\nC,1.5,1150\nC,3.1,4100\n")
    expect run_command("pack sweeps -o block --limit 150").exit_code == 0
    expect misses_in(run_command("pack sweeps -o block --limit 130")).cut_text("trigger. ").1
      == "It can be mended with 2 bases, but that takes more memory or serves other keys worse.\n"
  })
}

test "a base that no key uses takes no room" with scenarios {
  with_tool(() => {
    write_file("sweeps", "{header}A,0,1000\nA,3.1,4100\nB,0,1000\nB,3.45,4450\n")
    expect run_command("pack sweeps -o block") == exact_report(["1.550", "1.725"], size: 80)
  })
}

test "a far tolerance is kept even if the near one is looser" with scenarios {
  with_tool(() => {
    write_file("sweeps", two_keys + bent)
    result = run_command("pack sweeps -o block --limit 84 --tolerance 0.6 --far-tolerance 0.4")
    expect result.exit_code == 1
      and misses_in(result).starts_with("  B is off by 0.433 mm far from its trigger.")
  })
}

// Wild samples, and ends that disagree

test "one wild sample at each end doesn't move it" with scenarios {
  with_tool(() => {
    at_rest = "A,0,1000\nA,0,0\nA,0,1001\nA,0,1003\n"
    halfway = "A,2,2901\nA,2,3001\nA,2,3051\n"
    pressed = "A,4,5001\nA,4,65535\nA,4,4999\n"
    write_file("sweeps", "{header}{at_rest}{halfway}{pressed}B,0,2000\nB,0,2005\nB,4,6003\n")
    expect run_command("pack sweeps -o block") == exact_report(["2.000", "2.000"], size: 78)
    expect run_command("decode block 0 1001 1002 3001 5000 5001").stdout
      == "1001 0.000\n1002 0.001\n3001 2.000\n5000 3.999\n5001 4.000\n"
    expected = """
      key  rest  pressed  depth  base  corrections
        0  1001     5001  4.000     0
        1  2003     6003  4.000     0

      """
    expect run_command("show block") == CommandResult { stdout: expected }
  })
}

test "one wild sample between the ends doesn't move the trigger" with scenarios {
  with_tool(() => {
    spike = "A,0,1000\nA,1,2000\nA,2,4095\nA,3,4000\nA,4,5000\n"
    dropout = "A,0,1000\nA,1,0\nA,2,3000\nA,3,4000\nA,4,5000\n"
    clean = "A,0,1000\nA,1,2000\nA,2,3000\nA,3,4000\nA,4,5000\n"
    even = "B,0,2000\nB,2,0\nB,2,3990\nB,2,4010\nB,2,4030\nB,4,6000\n"
    write_file("sweeps", "{header}{spike}{dropout}{clean}{even}")
    expect run_command("pack sweeps -o block --limit 78")
      == exact_report(["2.000", "2.000"], size: 78, limit: 78)
    expect run_command("decode block 0 1000 2000 3000 5000").stdout
      == "1000 0.000\n2000 1.000\n3000 2.000\n5000 4.000\n"
  })
}

test "wild samples don't make a dead sensor pass" with scenarios {
  with_tool(() => {
    write_file("sweeps", "{header}A,0,1000\nA,0,0\nA,0,1000\nA,4,1000\nA,4,4095\nA,4,1000\n")
    expect run_command("pack sweeps -o block")
      == refusal("sweeps: key A reads no higher when it's fully pressed than at rest")
  })
}

test "passes that disagree at an end are refused, and leave the old block" with scenarios {
  with_tool(() => {
    write_file("dropout", "{header}A,0,1000\nA,4,5000\nA,0,0\nA,4,5000\n")
    tab = "Tab,0,1000\nTab,4,4890\nTab,4,4899\nTab,4,5100\nTab,4,5110\n"
    write_file("apart", "{header}Esc,0,1000\nEsc,4,5000\n{tab}")
    write_file("block", "old")
    expect run_command("pack dropout -o block --rest-margin 6")
      == refusal("dropout: key A has samples that disagree at rest")
    expect run_command("pack apart -o block")
      == refusal("apart: key Tab has samples that disagree when it's fully pressed")
    expect read_file("block") == "old"
  })
}

test "ends whose samples are just close enough are packed" with scenarios {
  with_tool(() => {
    pressed = "A,4,0\nA,4,4900\nA,4,5100\nA,4,65535\n"
    write_file("sweeps", "{header}A,0,900\nA,0,1100\nA,2,2500\nA,2,3500\n{pressed}")
    expect run_command("pack sweeps -o block --limit 76")
      == exact_report(["2.000"], size: 76, limit: 76)
  })
}

// --min-depth

test "--min-depth names every key that's short of it, and leaves the old block" with scenarios {
  with_tool(() => {
    write_file(
      "sweeps",
      "{header}A,0,1000\nA,4,5000\nB,0,1000\nB,2.2,3200\nC,0,1000\nC,3.899,4899\n",
    )
    write_file("block", "old")
    expect run_command("pack sweeps -o block --min-depth 3.9") == refusal(
      "sweeps: key B was only swept to 2.200 mm, which is short of --min-depth; "
        + "key C was only swept to 3.899 mm, which is short of --min-depth"
    )
    expect read_file("block") == "old"
    expect run_command("pack sweeps -o block").exit_code == 0
  })
}

test "a key that's exactly as deep as --min-depth is packed as it would be without" with scenarios {
  with_tool(() => {
    write_file("sweeps", "{header}A,0,1000\nA,3.9,4900\nB,0,2000\nB,3.9,5900\n")
    passed = exact_report(["1.950", "1.950"], size: 78)
    expect run_command("pack sweeps -o plain") == passed
    expect run_command("pack sweeps -o block --min-depth {each("3.9", "3.9004", "0")}") == passed
    expect read_file_bytes("block") == read_file_bytes("plain")
  })
}

test "--min-depth is a length, and is in the help" with scenarios {
  with_tool(() => {
    write_file("sweeps", two_keys)
    expect run_command("pack sweeps -o block --min-depth {each("deep", "65.536")}")
      == refusal("--min-depth must be millimeters, from 0 to 65.535 (see --help)")
    expect run_command("pack --help").stdout.contains("--min-depth MM")
  })
}

// --layout

test "--layout puts each key in its slot, and leaves the others empty" with scenarios {
  with_tool(() => {
    write_file("sweeps", unordered)
    write_file("layout", with_gaps)
    write_file("own", "key,trigger_mm\nW,1.2\n")
    reported = """
      key  name  base  corrections  trigger  near error  allowed  far error  allowed
        0  Esc      0            0    2.000       0.000    0.020      0.000    0.100
        2  W        0            0    1.200       0.000    0.020      0.000    0.100
        3  A        0            0    2.000       0.000    0.020      0.000    0.100

      Packed 3 keys into 80 of 80 bytes, with 1 base and 0 corrections.
      Empty slots: 1, 4.
      Every key meets its tolerance.

      """
    options = "--layout layout --triggers own --min-depth 4 --limit 80"
    expect run_command("pack sweeps -o block {options}") == CommandResult { stdout: reported }

    shown = """
      key  rest  pressed  depth  base  corrections
        0  1000     5000  4.000     0
        2  2000     6000  4.000     0
        3  1500     5500  4.000     0
      Empty slots: 1, 4.

      """
    expect run_command("show block") == CommandResult { stdout: shown }
    expect run_command("decode block 4 0 3000 65535")
      == CommandResult { stdout: "0 0.000\n3000 0.000\n65535 0.000\n" }
    write_file("frames", "1000,4000,4000,5500,65535\n\n 1001 , 0,1999,2500,3000\n")
    expect run_command("scan block frames")
      == CommandResult { stdout: "0.000,0.000,2.000,4.000,0.000\n0.001,0.000,0.000,1.000,0.000\n" }
    write_file("short", "1000,0,2000,1500,0\n\n1000,2000,1500\n")
    expect run_command("scan block short")
      == refusal("short: line 3: expected 5 readings, but found 3")
    expect run_command("pack --help").stdout.contains("--layout PATH")
  })
}

test "a layout with no empty slot gives the block of sweeps in that order" with scenarios {
  with_tool(() => {
    write_file("sweeps", unordered)
    write_file("layout", "slot,key\n2,Esc\n0,A\n1,W\n")
    write_file("ordered", "{header}A,0,1500\nA,4,5500\nW,0,2000\nW,4,6000\nEsc,0,1000\nEsc,4,5000")
    expected = """
      key  name  base  corrections  trigger  near error  allowed  far error  allowed
        0  A        0            0    2.000       0.000    0.020      0.000    0.100
        1  W        0            0    2.000       0.000    0.020      0.000    0.100
        2  Esc      0            0    2.000       0.000    0.020      0.000    0.100

      Packed 3 keys into 80 of 1024 bytes, with 1 base and 0 corrections.
      Every key meets its tolerance.

      """
    expect run_command("pack sweeps -o block --layout layout") == CommandResult { stdout: expected }
    expect run_command("pack ordered -o plain") == CommandResult { stdout: expected }
    expect read_file_bytes("block") == read_file_bytes("plain")
  })
}

test "a layout that's refused leaves the old block and itself alone" with scenarios {
  with_tool(() => {
    write_file("sweeps", unordered)
    write_file("layout", with_gaps)
    write_file("other", "key,slot\nEsc,0\nTab,1\nW,2\n")
    write_file("twice", "key,slot\nEsc,0\nW,1\nA,2\n,1\n")
    write_file("wider", with_gaps + ",5\n")
    write_file("block", "old")
    expect run_command("pack sweeps -o block --layout other")
      == refusal("sweeps: key Tab has a slot but no sweep; key A has a sweep but no slot")
    expect run_command("pack sweeps -o block --layout twice")
      == refusal("twice: line 5: slot 1 is listed twice")
    expect run_command("pack sweeps -o block --layout wider --limit 80")
      == refusal("these keys need a limit of at least 81 bytes")
    expect run_command("pack sweeps -o ./layout --layout layout")
      == refusal("the block would overwrite layout")
    expect read_file("block") == "old" and read_file("layout") == with_gaps
  })
}

// --rest-margin

test "--rest-margin starts each key's curve that far above its resting median" with scenarios {
  with_tool(() => {
    write_file(
      "sweeps",
      "{header}W,0,1990\nW,0.001,2001\nW,4,6000\n"
        + "Esc,0,988\nEsc,0,990\nEsc,0,997\nEsc,0.001,1001\nEsc,4,5000\n"
        + "A,0,1490\nA,0.001,1501\nA,4,5500\n",
    )
    write_file("layout", "key,slot\nEsc,0\nW,2\nA,3\n")
    reported = """
      key  name  base  corrections  trigger  near error  allowed  far error  allowed
        0  Esc      0            0    2.000       0.000    0.020      0.000    0.100
        2  W        0            0    2.000       0.000    0.020      0.000    0.100
        3  A        0            0    2.000       0.000    0.020      0.000    0.100

      Packed 3 keys into 80 of 80 bytes, with 1 base and 0 corrections.
      Empty slots: 1.
      Every key meets its tolerance.

      """
    expect run_command("pack sweeps -o block --layout layout --rest-margin 10 --limit 80")
      == CommandResult { stdout: reported }

    shown = """
      key  rest  pressed  depth  base  corrections
        0  1000     5000  4.000     0
        2  2000     6000  4.000     0
        3  1500     5500  4.000     0
      Empty slots: 1.

      """
    expect run_command("show block") == CommandResult { stdout: shown }
    write_file(
      "frames",
      "990,3000,1990,1490\n1000,3000,1995,1500\n1001,3000,2002,3500\n5000,3000,6000,5500\n",
    )
    scanned = """
      0.000,0.000,0.000,0.000
      0.000,0.000,0.000,0.000
      0.001,0.000,0.002,2.000
      4.000,0.000,4.000,4.000

      """
    expect run_command("scan block frames") == CommandResult { stdout: scanned }
  })
}

test "the travel that a margin swallows is an error, and the trigger stays put" with scenarios {
  with_tool(() => {
    write_file("sweeps", one_key)
    expected = """
      key  name  base  corrections  trigger  near error  allowed  far error  allowed
        0  A        0            0    2.000       0.000    0.020      0.110    0.100

      Packed 1 key into 76 of 76 bytes, with 1 base and 0 corrections.
      1 key misses its tolerance:
        A is off by 0.110 mm far from its trigger. No corrections were found that mend it, so try a smaller --rest-margin, or check its sweep and its tolerance.

      """
    expect run_command("pack sweeps -o block --rest-margin 110 --limit 76")
      == CommandResult { exit_code: 1, stdout: expected }
    expect run_command("decode block 0 1000 1110 3000 5000").stdout
      == "1000 0.000\n1110 0.000\n3000 2.000\n5000 4.000\n"
  })
}

test "a margin of 0 is the same as none" with scenarios {
  with_tool(() => {
    write_file("sweeps", one_key)
    passed = exact_report(["2.000"], size: 76, limit: 76)
    expect run_command("pack sweeps -o block --rest-margin 0 --limit 76") == passed
    expect run_command("pack sweeps -o plain --limit 76") == passed
    expect read_file_bytes("block") == read_file_bytes("plain")
  })
}

test "a margin has to stop short of each key's fully pressed reading" with scenarios {
  with_tool(() => {
    write_file("sweeps", one_key)
    write_file("block", "old")
    expect run_command("pack sweeps -o block --rest-margin {each(4000, 4001, 64536, 65535)}")
      == refusal("sweeps: key A has no travel left with a --rest-margin over 3999")
    expect read_file("block") == "old"
    expect run_command("pack sweeps -o block --rest-margin 3999").exit_code == 1
    expect run_command("decode block 0 4999 5000").stdout == "4999 0.000\n5000 4.000\n"
  })
}

test "--rest-margin is a whole number from 0 to 65535, and is in the help" with scenarios {
  with_tool(() => {
    write_file("sweeps", one_key)
    write_file("block", "old")
    expect run_command("pack sweeps -o block --rest-margin {each("1.5", "1e1", "wide")}")
      == refusal("--rest-margin has to be an integer (see --help)")
    expect run_command("pack sweeps -o block --rest-margin {each("65536", "-1")}")
      == refusal("--rest-margin must be from 0 to 65535 (see --help)")
    huge = run_command("pack sweeps -o block --rest-margin 99999999999999999999")
    expect huge.exit_code == 2 and huge.stdout == "" and huge.stderr.contains("--rest-margin")
    expect read_file("block") == "old"
    expect run_command("pack --help").stdout.contains("--rest-margin COUNTS")
  })
}

// Refusals and failures

test "when pack refuses, it leaves the old block and its inputs alone" with scenarios {
  with_tool(() => {
    write_file("sweeps", two_keys)
    write_file("bad", two_keys + "Q,0,x\n")
    write_file("block", "old")
    expect run_command("pack sweeps -o block --limit 80")
      == refusal("these keys need a limit of at least 81 bytes")
    expect run_command("pack bad -o block")
      == refusal("bad: line 6: reading must be a whole number from 0 to 65535")
    expect run_command("pack sweeps -o block --trigger 3.2")
      == refusal("key W only travels 3.100 mm, which is short of its trigger")
    expect run_command("pack sweeps -o block {each("--tolerance", "--far-tolerance")} 0")
      == refusal("a tolerance must be at least 0.001 (see --help)")
    expect run_command("pack sweeps -o ./sweeps") == refusal("the block would overwrite sweeps")
    expect run_command("pack sweeps -o block --triggers block")
      == refusal("the block would overwrite block")
    expect read_file("block") == "old" and read_file("sweeps") == two_keys
  })
}

test "a key is named for disagreeing, then for being short, and then for its margin"
    with scenarios {
  with_tool(() => {
    write_file(
      "sweeps",
      "{header}A,0,0\nA,0,1000\nA,2,3000\nB,0,1000\nB,2,3000\nC,0,1000\nC,4,5000\n",
    )
    expect run_command("pack sweeps -o block --min-depth 3.9 --rest-margin 4000") == refusal(
      "sweeps: key A has samples that disagree at rest; "
        + "key B was only swept to 2.000 mm, which is short of --min-depth; "
        + "key C has no travel left with a --rest-margin over 3999"
    )
  })
}

test "two extra columns with one name are refused" with scenarios {
  with_tool(() => {
    write_file("sweeps", "key,travel_mm,reading,note,Note\nA,0,1000,x,y\nA,4,5000,x,y\n")
    expect run_command("pack sweeps -o block")
      == refusal("sweeps: two columns have the same name, on line 1")
  })
}

test "a block that can't be saved is a failure, though its report was printed" with scenarios {
  with_tool(() => {
    write_file("sweeps", two_keys)
    result = run_command("pack sweeps -o nowhere/block")
    expect result.exit_code == 2
      and result.stderr == "keycurve: \"nowhere/block\": no such file or folder\n"
  })
}

test "whatever fails, the block is the old one or the new one" with scenarios {
  with_tool(() => {
    write_file("sweeps", two_keys)
    write_file("block", small_block())
    check_all_or_nothing("pack sweeps -o block", reads: ["show block"])
  })
}
