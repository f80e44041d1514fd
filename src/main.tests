// These tests run the real main on a simulated machine.
import server/scenarios {
  CommandResult, check_all_or_nothing, read_file_bytes, run_command, write_file,
}

const washer = "subtract \{ cylinder 4 1  box 3 3 2 }"

// Starts with a script, washer.txt, and the model that it builds, washer.fts.
fn with_tool(scene: fn()) {
  scenarios.run(main, autostart: false, files: [("washer.txt", washer)], () => {
    expect run_command("build washer.txt -o washer.fts") == CommandResult {}
    scene()
  })
}

fn refusal(message: Str) -> CommandResult {
  CommandResult { exit_code: 1, stderr: "flatslice: {message}\n" }
}

test "info describes a model" with scenarios {
  with_tool(() => {
    expect run_command("info washer.fts").stdout
      == "2 solids, 1 group, 2 levels, 148 bytes\nbounds: x -4 to 4, y -4 to 4, z -0.5 to 0.5 mm\n"
  })
}

test "a mistake in a script leaves the old model alone" with scenarios {
  with_tool(() => {
    before = read_file_bytes("washer.fts")
    expect run_command("build - -o washer.fts", input: "box 1 2")
      == refusal("-:1:8: expected a size above 0")
    expect read_file_bytes("washer.fts") == before
  })
}

test "an input is never overwritten" with scenarios {
  with_tool(() => {
    expect run_command("build washer.txt -o washer.txt")
      == refusal("washer.txt: the output would replace the input")
  })
}

test "a file that's missing, foreign or damaged is refused" with scenarios {
  with_tool(() => {
    expect run_command("info x")
      == CommandResult { exit_code: 2, stderr: "flatslice: \"x\": no such file or folder\n" }
    expect run_command("info washer.txt") == refusal("washer.txt: it isn't a model file")
    bytes = read_file_bytes("washer.fts") else panic("it was built")
    write_file("cut.fts", bytes[..100])
    expect run_command("info cut.fts")
      == refusal("cut.fts: its checksum is wrong, so it's damaged or cut short")
  })
}

test "whatever fails during a build, the model is the old one or the new one" with scenarios {
  with_tool(() => {
    write_file("ball.txt", "sphere 1")
    check_all_or_nothing("build ball.txt -o washer.fts", reads: ["info washer.fts"])
  })
}
