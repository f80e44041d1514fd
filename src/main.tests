// These tests run the real main on a simulated machine.
import random
import server/scenarios {
  CommandResult, check_all_or_nothing, read_file_bytes, run_command, write_file,
}
import ./grid { Grid }
import ./helpers { random_script, random_shelves, tree_of }
import ./plain

const washer = "subtract \{ cylinder 4 1  box 3 3 2 }"

// Starts with a script, washer.txt, and the model that it builds, washer.fts.
fn with_tool(scene: fn()) {
  scenarios.run(main, autostart: false, files: [("washer.txt", washer)], () => {
    expect run_command("build washer.txt -o washer.fts") == CommandResult {}
    scene()
  })
}

// Builds a script as part.fts.
fn build_script(text: Str) {
  expect run_command("build - -o part.fts", input: text) == CommandResult {}
}

// Builds a script, and slices it to the file job.
fn slice_script(text: Str, options: Str = "") -> CommandResult {
  build_script(text)
  run_command("slice part.fts -o job {options}".trim_end())
}

fn refusal(message: Str) -> CommandResult {
  CommandResult { exit_code: 1, stderr: "flatslice: {message}\n" }
}

test "info describes a model" with scenarios {
  with_tool(() => {
    expect run_command("info washer.fts").stdout
      == "2 solids, 1 group, 2 levels, 148 bytes\nbounds: x -4 to 4, y -4 to 4, z -0.5 to 0.5 mm\n"
  })
}

const flange = """
  # A flange with six bolt holes.
  subtract \{
    add \{
      cylinder 20 4
      move 0 0 6 cone 10 8 12
    }
    cylinder 5 40
    ring 6 move 15 0 0 cylinder 1.6 10
  }

  """

const flange_info =
  "9 solids, 3 groups, 3 levels, 852 bytes\nbounds: x -20 to 20, y -20 to 20, z -2 to 12 mm\n"

test "the README's flange goes from a script to a print" with scenarios {
  with_tool(() => {
    expect slice_script(flange) == CommandResult { stdout: "sliced 70 layers\n" }
    expect run_command("info part.fts").stdout == flange_info
    expect run_command("view part.fts -o flange.png") == CommandResult {}
    expect run_command("print job").stdout
      == "printed 70 layers in 0 h 20 min, with 1.35 m of filament (3.24 cm³)\n"
  })
}

test "a newcomer's mistakes are refused, and leave the model as it was" with scenarios {
  with_tool(() => {
    build_script(flange)
    expect run_command("slice part.fts -o part.fts")
      == refusal("part.fts: the output would replace the input")
    expect run_command("build - -o part.fts", input: "cylinder 20 4\nbox 10 0 10\n")
      == refusal("-:2:8: expected a size above 0")
    expect run_command("info part.fts").stdout == flange_info

    expect run_command("slice washer.txt -o job") == refusal("washer.txt: it isn't a model file")
    write_file("cut.fts", "FTS1 and then no tree\n")
    expect run_command("slice cut.fts -o job")
      == refusal("cut.fts: its checksum is wrong, so it's damaged or cut short")
  })
}

test "a mistake in a script leaves the old model alone" with scenarios {
  with_tool(() => {
    before = read_file_bytes("washer.fts")
    expect run_command("build - -o washer.fts", input: "box 1 2")
      == refusal("-:1:8: expected a size above 0")
    expect read_file_bytes("washer.fts") == before
  })
}

test "a script that was saved with a byte-order mark can be built and sliced" with scenarios {
  with_tool(() => {
    write_file("wall.txt", "\u{feff}box 100 1.2 20\n")
    expect run_command("build wall.txt -o wall.fts") == CommandResult {}
    expect run_command("slice wall.fts -o job") == CommandResult { stdout: "sliced 100 layers\n" }
  })
}

test "an input is never overwritten" with scenarios {
  with_tool(() => {
    expect run_command("build washer.txt -o washer.txt")
      == refusal("washer.txt: the output would replace the input")
  })
}

test "a file that's missing, foreign or damaged is refused" with scenarios {
  with_tool(() => {
    expect run_command("info x")
      == CommandResult { exit_code: 2, stderr: "flatslice: \"x\": no such file or folder\n" }
    expect run_command("info washer.txt") == refusal("washer.txt: it isn't a model file")
    bytes = read_file_bytes("washer.fts") else panic("it was built")
    write_file("cut.fts", bytes[..100])
    expect run_command("info cut.fts")
      == refusal("cut.fts: its checksum is wrong, so it's damaged or cut short")
  })
}

test "whatever fails during a build, the model is the old one or the new one" with scenarios {
  with_tool(() => {
    write_file("ball.txt", "sphere 1")
    check_all_or_nothing("build ball.txt -o washer.fts", reads: ["info washer.fts"])
  })
}

test "layer draws a cross-section, with y upward" with scenarios {
  with_tool(() => {
    expect run_command("layer washer.fts -z 0 --columns 10").stdout
      == " ▄▄████▄▄\n▄██▀▀▀▀██▄\n███    ███\n▀██▄▄▄▄██▀\n ▀▀████▀▀\n"
    expect run_command("layer washer.fts -z -0.6 --columns 4").stdout == "\n\n"
    build_script("subtract \{ box 4 4 4 move 2 2 0 box 4 4 4 }")
    expect run_command("layer part.fts -z 1 --columns 4").stdout == "██\n████\n"
  })
}

test "layer shows a wall that's thinner than its characters" with scenarios {
  with_tool(() => {
    build_script("box 200 1 20")
    expect run_command("layer part.fts -z 0").stdout == "▄".repeat(72) + "\n"
  })
}

test "layer shows an enclosure's walls, though they miss the middle of each square" with scenarios {
  with_tool(() => {
    text = "subtract \{ box 200 150 80  move 0 0 2 box 197.6 147.6 80 }"
    build_script(text)
    expect run_command("layer part.fts -z 0").stdout
      == "█{"▀".repeat(70)}█\n" + "█{" ".repeat(70)}█\n".repeat(25) + "█{"▄".repeat(70)}█\n"
  })
}

test "layer misses walls that are too thin to print, or whose part doesn't fit" with scenarios {
  with_tool(() => {
    (height, inside) = each((80, "199.4 149.4"), (251, "197.6 147.6"))
    text = "subtract \{ box 200 150 {height}  move 0 0 2 box {inside} {height} }"
    build_script(text)
    expect run_command("layer part.fts -z 0").stdout == "\n".repeat(27)
  })
}

test "a mitered frame is drawn and printed whole" with scenarios {
  with_tool(() => {
    miters = "turn z 45 move 0 -50 0 box 100 100 10  turn z -45 move 0 -50 0 box 100 100 10"
    frame = "ring 4 subtract \{ move 0 25 0 box 60 10 4  {miters} }"
    build_script(frame)
    (bar, sides) = ("█".repeat(20) + "\n", "███{" ".repeat(14)}███\n".repeat(6))
    expect run_command("layer part.fts -z 0 --columns 20").stdout
      == "{bar}███{"▀".repeat(14)}███\n{sides}███{"▄".repeat(14)}███\n{bar}"
    expect run_command("slice part.fts -o job") == CommandResult { stdout: "sliced 20 layers\n" }
    expect run_command("print job").stdout.ends_with("with 1.75 m of filament (4.21 cm³)\n")
  })
}

test "there's nothing to draw of an empty part" with scenarios {
  with_tool(() => {
    build_script("subtract \{ sphere 1 box 2 2 2 }")
    expect run_command("info part.fts").stdout.ends_with("bounds: empty\n")
    expect run_command("layer part.fts -z 0") == refusal("the part is empty")
  })
}

test "a sample's script can be built" with scenarios {
  with_tool(() => {
    rook = run_command("sample rook").stdout
    build_script(rook)
    expect run_command("info part.fts").stdout.ends_with("z 0 to 48 mm\n")
  })
}

test "print sums up a job, or says where the printer stopped" with scenarios {
  with_tool(() => {
    start = "M83\nG28\nM109 S200\nG0 Z0.2 F60\nG1 X200 E500\n"
    write_file("good.gcode", start + "M104 S0\n")
    expect run_command("print good.gcode").stdout
      == "printed 1 layer in 0 h 9 min, with 0.50 m of filament (1.20 cm³)\n"
    write_file("bad.gcode", start + "G0 X251\nM104 S0\n")
    expect run_command("print bad.gcode")
      == refusal("bad.gcode:6: the nozzle would leave the printer's space")
    write_file("idle.gcode", each("G28\n", "M140 S60\n"))
    expect run_command("print idle.gcode") == refusal("idle.gcode: it prints nothing")
  })
}

test "print refuses a job that a real printer would spoil" with scenarios {
  with_tool(() => {
    (job, message) = each(
      (
        "M83\nM109 S205\nG28\nG0 Z0.2\nG1 X100 E4\nM84\nG1 Y100 E4\nM104 S0\n",
        "7: the nozzle moves before it has been homed",
      ),
      (
        "M109 S205\nG28\nG0 Z0.2\nG1 X100 E4\nM83\nM104 S0\n",
        "4: the nozzle extrudes before M83 has made its amounts relative",
      ),
      (
        "M83\nM190 S60\nM109 S205\nG28\nG0 Z0.2\nG1 X100 E4\nM104 S0\nM140 S0\nM140 S40\nM84\n",
        "10: the file ends with the bed still heated, so it may be cut short",
      ),
    )

    write_file("job", job)
    expect run_command("print job") == refusal("job:{message}")
  })
}

test "print accepts a job that homes again, sets M83 late and ends cold" with scenarios {
  with_tool(() => {
    start = "G28\nM84\nM190 S60\nM109 S205\nG28\nG0 Z0.2\nM83\n"
    write_file("job", start + "G1 X100 E40\nM84\nM104 S0\nM140 S0\n")
    expect run_command("print job").stdout
      == "printed 1 layer in 0 h 1 min, with 0.04 m of filament (0.10 cm³)\n"
  })
}

test "print says how much of the filament is support, if any is" with scenarios {
  with_tool(() => {
    start = "M83\nM109 S205\nG28\nG0 Z0.2\n"
    first = "; support\n; support\nG1 X100 E40\n; end support\nG1 Y100 E60\n"
    write_file("job", start + first + "G0 Z0.4\n  ; support \r\nG1 X0 E50\nM104 S0\n")
    expect run_command("print job").stdout
      == "printed 2 layers in 0 h 1 min, with 0.15 m of filament (0.36 cm³)\n"
        + "supports take 0.09 m of that (0.22 cm³)\n"

    idle = "; end support\n; support\nG0 X10\n; end support\n; supports are off\n"
    write_file("job", start + idle + "G1 X100 E40 ; support\nG1 Y100 E60\nM104 S0\n")
    expect run_command("print job").stdout
      == "printed 1 layer in 0 h 1 min, with 0.10 m of filament (0.24 cm³)\n"
  })
}

test "what's sliced can be printed" with scenarios {
  with_tool(() => {
    expect run_command("slice washer.fts -o job --layer-height 0.25 --infill 100")
      == CommandResult { stdout: "sliced 4 layers\n" }
    expect run_command("print job").stdout.ends_with("(0.04 cm³)\n")
    wrong =
      each("--layer-height 0.401", "--layer-height 0", "--walls 0", "--infill 101", "--skin -1")
    expect run_command("slice washer.fts -o job {wrong}").exit_code == 2
  })
}

test "slice warns of a gap, and keeps the old file if there's nothing to print" with scenarios {
  with_tool(() => {
    expect slice_script("row 2 0 0 1.2 box 2 2 1").stderr
      == "flatslice: warning: 1 layer has nothing to print, so what's above is in midair\n"
        + midair_warning("1 layer has", 7)
    before = read_file_bytes("job")
    expect slice_script("sphere 0.1")
      == refusal("the part has nothing that's thick enough to print")
    expect read_file_bytes("job") == before
  })
}

fn thin_warning(percent: Int) -> Text {
  "flatslice: warning: {percent}% of the part is too thin to print\n"
}

test "slice warns if 5% or more of the part is too thin to print" with scenarios {
  with_tool(() => {
    (text, layers, percent) = each(
      ("subtract \{ cylinder 20 60  move 0 0 2 cylinder 19.6 60 }", 10, 53),
      ("box 20 10 1  move 0 0 3 box 20 0.4 5", 5, 16),
      ("box 20 10 1  move 0 0 -3 box 20 0.4 5", 5, 16),
      ("box 20 7.6 1  move 0 0 1 box 20 0.4 1", 5, 5),
    )

    expect slice_script(text)
      == CommandResult { stdout: "sliced {layers} layers\n", stderr: thin_warning(percent) }
  })
}

test "slice doesn't warn if under 5% of the part is too thin to print" with scenarios {
  with_tool(() => {
    text = each(
      "box 20 10 1  move 0 0 1.1 box 20 0.4 1.2",
      "box 20 7.65 1  move 0 0 1 box 20 0.4 1",
      "cone 5 0 10",
      "subtract \{ cylinder 20 60  move 0 0 2 cylinder 19.5 60 }",
    )

    sliced = slice_script(text)
    expect sliced.exit_code == 0 and sliced.stderr == ""
  })
}

// Returns the line of standard error that has those words, or nothing.
fn warning_of(words: Str, sliced: CommandResult) -> Text {
  sliced.stderr.lines().filter(line => line.contains(words)).map(line => "{line}\n").join("")
}

test "any part is over 95% thick enough to print, or its thin share is warned of" (seed: u32)
    with scenarios {
  var rng = random.new(seed)
  fin = "move 0 0 {rng.between(-4, 4)}e-1 turn z {rng.below(90)} box 4 {rng.between(1, 5)}e-1 4"
  text =
    "{random_script(edit rng, 0.1 + 0.1 * rng.float())} {if rng.chance(0.5) { fin } else { "" }}"
  trace(text)
  with_tool(() => {
    sliced = slice_script(text, "--supports {["none", "bed", "all"][rng.below(3)]}")
    if sliced.exit_code == 1 { return }
    root = tree_of(text)
    (thin, all) = plain.thin_samples(root, Grid.over(tight_bounds(root), 50, 200))
    expect warning_of("too thin", sliced)
      == if 100 * (all - thin) > 95 * all { "" } else { thin_warning(100 * thin / all) }
  })
}

const stand =
  "box 4 4 20  move 0 0 11 box 40 40 2\nmove 0 0 17 box 4 4 10  move 0 0 23 box 20 20 2\n"

fn overhang_warning(layers: Str, first: Int) -> Text {
  "flatslice: warning: {layers} unsupported overhangs, starting at layer {first} (see --supports)\n"
}

fn midair_warning(layers: Str, first: Int) -> Text {
  "flatslice: warning: {layers} pieces in midair, starting at layer {first}\n"
}

test "slice warns of a piece that starts over the bare bed, whatever the supports" with scenarios {
  with_tool(() => {
    supports = each("none", "bed", "all")
    expect slice_script("box 10 10 10  move 30 0 0.1 box 10 10 9.8", "--supports {supports}")
      == CommandResult { stdout: "sliced 50 layers\n", stderr: midair_warning("1 layer has", 2) }
  })
}

test "a plate is in midair unless it has a roof under it" with scenarios {
  with_tool(() => {
    plates = "box 20 20 4  move 0 0 4.8 box 20 20 4  move 15 0 2.4 box 4 4 8.8"
    expect slice_script(plates, "--supports all --layer-height 0.4").stderr
      == midair_warning("1 layer has", 13)
    expect slice_script(plates, "--supports all").stderr == ""
    expect slice_script(plates).stderr
      == midair_warning("1 layer has", 25) + overhang_warning("1 layer has", 25)
  })
}

test "no piece of any part starts in midair without a warning" (seed: u32, supports: Supports)
    with scenarios {
  set_time_limit(120s)
  var rng = random.new(seed)
  text = if rng.chance(0.7) { random_shelves(edit rng, 200) } else { random_script(edit rng, 0.25) }
  trace(text)
  with_tool(() => {
    sliced =
      slice_script(text, "--supports {if supports is :off { "none" } else { supports.name }}")
    if sliced.exit_code == 1 { return }
    bounds = tight_bounds(tree_of(text))
    found =
      plain.in_midair(plain.parts(tree_of(text), Grid.over(bounds, 50, 200)), bounds, supports)
    count = found.size.with_noun("layer has", "layers have")
    expect warning_of("pieces in midair", sliced)
      == (found.first().map(first => midair_warning(count, first)) else "")
  })
}

test "every warning comes in its place" with scenarios {
  with_tool(() => {
    text = "box 245 1 0.2  move 0 0 1.2 row 2 0 0 1 box 9 3 0.2  move 0 2 0 box 245 0.3 0.2"
    expect slice_script(text, "--skirt 1") == CommandResult {
      stdout: "sliced 12 layers\n",
      stderr: "flatslice: warning: 1 skirt loop is left out, for lack of room on the bed\n"
        + "flatslice: warning: 9 layers have nothing to print, so what's above is in midair\n"
        + thin_warning(19)
        + midair_warning("2 layers have", 7)
        + overhang_warning("2 layers have", 7),
    }
  })
}

test "slice warns of overhangs last, and still succeeds" with scenarios {
  with_tool(() => {
    expect slice_script(stand) == CommandResult {
      stdout: "sliced 170 layers\n",
      stderr: overhang_warning("2 layers have", 101),
    }

    expect slice_script("box 20 20 2  move 0 0 6 box 10 10 2").stderr
      == "flatslice: warning: 20 layers have nothing to print, so what's above is in midair\n"
        + midair_warning("1 layer has", 31)
        + overhang_warning("1 layer has", 31)
  })
}

test "with supports, slice warns of what they don't hold, and of a part in pieces" with scenarios {
  with_tool(() => {
    expect slice_script(stand, "--supports none") == run_command("slice part.fts -o old")
    expect read_file_bytes("job") == read_file_bytes("old")
    expect run_command("slice part.fts -o job --supports bed") == CommandResult {
      stdout: "sliced 170 layers\n",
      stderr: overhang_warning("1 layer has", 161),
    }

    expect run_command("slice part.fts -o job --supports all")
      == CommandResult { stdout: "sliced 170 layers\n" }
    wrong = run_command("slice part.fts -o job --supports tree")
    expect wrong.exit_code == 2 and wrong.stdout == "" and wrong.stderr.contains("--supports")

    expect slice_script("box 20 20 2  move 0 0 6 box 10 10 2", "--supports all") == CommandResult {
      stdout: "sliced 40 layers\n",
      stderr: "flatslice: warning: 20 layers have none of the part, so it's in pieces\n",
    }

    expect slice_script("row 2 0 0 1.2 box 2 2 1", "--supports bed").stderr
      == "flatslice: warning: 1 layer has none of the part, so it's in pieces\n"
        + midair_warning("1 layer has", 7)
  })
}

test "a small rail and a small slot get support" with scenarios {
  with_tool(() => {
    used = "supports take 0.00 m of that (0.01 cm³)\n"
    expect slice_script("box 12.4 4.6 0.6  move 0 0 0.5 box 12.4 7.8 0.4", "--supports bed")
      == CommandResult { stdout: "sliced 5 layers\n" }
    expect run_command("print job").stdout
      == "printed 5 layers in 0 h 1 min, with 0.03 m of filament (0.08 cm³)\n" + used

    slot = "subtract \{ box 14.5 7 1.6  move 0 1 0 box 20 3 0.8 }"
    expect slice_script(slot, "--supports bed")
      == CommandResult { stdout: "sliced 8 layers\n", stderr: overhang_warning("1 layer has", 7) }
    expect run_command("slice part.fts -o job --supports all")
      == CommandResult { stdout: "sliced 8 layers\n" }
    expect run_command("print job").stdout
      == "printed 8 layers in 0 h 1 min, with 0.05 m of filament (0.13 cm³)\n" + used
  })
}

test "a skirt has 0 to 10 loops, and counts in the print" with scenarios {
  with_tool(() => {
    expect slice_script("box 40 20 2\n", "--skirt 0") == run_command("slice part.fts -o old")
    expect read_file_bytes("job") == read_file_bytes("old")
    expect run_command("slice part.fts -o job --skirt 3")
      == CommandResult { stdout: "sliced 10 layers\n" }
    for (wrong, rule) in [
      ("11", "must be 0 to 10"),
      ("-1", "must be 0 to 10"),
      ("1.5", "has to be an integer"),
    ] {
      expect run_command("slice part.fts -o job --skirt {wrong}")
        == CommandResult { exit_code: 2, stderr: "flatslice: --skirt {rule} (see --help)\n" }
    }

    expect run_command("print job").stdout
      == "printed 10 layers in 0 h 7 min, with 0.49 m of filament (1.18 cm³)\n"
  })
}

test "a skirt doesn't count as support" with scenarios {
  with_tool(() => {
    text = "move 70 -30 5 add \{ box 4 4 6  move 0 0 4 box 60 30 2 }\n"
    expect slice_script(text, "--skirt 10 --supports bed --layer-height 0.4")
      == CommandResult { stdout: "sliced 20 layers\n" }
    expect run_command("print job").stdout
      == "printed 20 layers in 0 h 18 min, with 2.73 m of filament (6.56 cm³)\n"
        + "supports take 1.06 m of that (2.55 cm³)\n"
  })
}

test "slice first warns of loops that don't fit on the bed, and still succeeds" with scenarios {
  with_tool(() => {
    (length, missing) = each((243.2, "1 skirt loop is"), (250.0, "3 skirt loops are"))
    expect slice_script("box 2 2 1  move 0 0 0.7 box {length} 2 0.4", "--skirt 3")
      == CommandResult {
        stdout: "sliced 7 layers\n",
        stderr: "flatslice: warning: {missing} left out, for lack of room on the bed\n"
          + overhang_warning("1 layer has", 6),
      }

    expect run_command("print job").exit_code == 0
  })
}

test "slice says that it's the bounds that don't fit, and how large they are" with scenarios {
  with_tool(() => {
    (text, sizes) = each(
      ("box 300 20 10", "300 by 20 by 10"),
      ("box 300 20.5 10", "300 by 20.5 by 10"),
      ("move 7 -900 3 box 0.25 1 1200", "0.25 by 1 by 1200"),
    )

    expect slice_script(text, each("", "--supports all")) == refusal(
      "the part's bounds, {sizes} mm, don't fit in the printer, which takes 250 mm each way"
    )
  })
}

test "an output that can't be written is reported before bounds that don't fit" with scenarios {
  with_tool(() => {
    expect slice_script("box 300 20 10").exit_code == 1
    expect run_command("slice part.fts -o missing/job").exit_code == 2
  })
}

test "a staircase that's cut by boxes side by side has its own bounds" with scenarios {
  with_tool(() => {
    text = "subtract \{ box 48 20 300  move -20 0 60 row 5 10 0 10 box {each(10.0, 10.2)} 40 400 }"
    expect slice_script(text) == CommandResult { stdout: "sliced 250 layers\n" }
    expect run_command("info part.fts").stdout
      .ends_with("bounds: x -24 to 24, y -10 to 10, z -150 to -100 mm\n")
  })
}

test "a bar whose end takes two cuts has its own bounds, and room for a skirt" with scenarios {
  with_tool(() => {
    text = "subtract \{ box 240 20 5  move 100 -8 0 box 300 20 10  move 120 12 0 box 300 20 10 }"
    expect slice_script(text, "--skirt 10") == CommandResult { stdout: "sliced 25 layers\n" }
    expect run_command("info part.fts").stdout
      .ends_with("bounds: x -120 to -30, y -10 to 10, z -2.5 to 2.5 mm\n")
  })
}

test "whatever fails during a slice, the G-code is the old or the new" with scenarios {
  with_tool(() => {
    _ = run_command("slice washer.fts -o job")
    build_script("turn x 5 box 1 1 8")
    check_all_or_nothing("slice part.fts -o job", reads: ["print job"])
  })
}
