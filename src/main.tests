// These tests run the real main on a simulated machine.
import server/scenarios { CommandResult, run_command }

fn with_tool(scene: fn()) {
  files = [("a", "1 2\n3 4\n5 6\n"), ("x", "1\n-1\n"), ("bad", "1 x\n")]
  scenarios.run(main, autostart: false, files: files.map(x => (x.0, x.1.bytes)), scene)
}

fn refusal(message: Str) -> CommandResult {
  CommandResult { exit_code: 2, stderr: "outrun: {message}\n" }
}

test "it prints the product" with scenarios {
  with_tool(() => {
    expect run_command("a x") == CommandResult { stdout: "-1\n-1\n-1\n" }
  })
}

test "a file that can't be used is named" with scenarios {
  with_tool(() => {
    expect run_command("a missing") == refusal("missing: no such file or folder")
    expect run_command("bad x") == refusal("bad: line 1: entry 2 isn't a whole number")
    expect run_command("a a") == refusal("a: its height is 3, but the matrix's width is 2")
  })
}
