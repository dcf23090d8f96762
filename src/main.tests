// These tests run the real main on a simulated machine.
import server/scenarios { CommandResult, read_file, run_command }

fn with_tool(scene: fn()) { scenarios.run(main, autostart: false, files: [], scene) }

test "--out saves what would have been printed" with scenarios {
  with_tool(() => {
    printed = run_command("")
    expect printed.exit_code == 0 and printed.stdout.contains("Long Ooze")
    expect run_command("--out core.txt") == CommandResult {}
    expect read_file("core.txt") == printed.stdout
  })
}

test "a file that can't be saved is reported" with scenarios {
  with_tool(() => {
    expect run_command("--out nowhere/core.txt") == CommandResult {
      exit_code: 1,
      stderr: "uneaten: \"nowhere/core.txt\": no such file or folder\n",
    }
  })
}
