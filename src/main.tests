// These tests run the real main on a simulated machine.
import server/scenarios { CommandResult, run_command, write_file }

fn with_tool(scene: fn()) { scenarios.run(main, autostart: false, scene) }

fn refusal(message: Str) -> CommandResult {
  CommandResult { exit_code: 2, stderr: "theorems: {message}\n" }
}

test "encode writes an archive, or says which line is wrong" with scenarios {
  with_tool(() => {
    expect run_command("encode -", input: "t: 0")
      == CommandResult { stdout: "nameless 1\n0 num 0\ntheorem t 0\nend\n" }

    write_file("source", "t: 0\nu: 0 +\n")
    expect run_command("encode source")
      == refusal("source:2: expected an expression before the end of the line")
  })
}

test "a file that can't be read is refused" with scenarios {
  with_tool(() => {
    write_file("binary", [0xff])
    expect run_command("encode binary") == refusal("binary: it isn't UTF-8 text")
    expect run_command("encode missing") == refusal("\"missing\": no such file or folder")
  })
}
