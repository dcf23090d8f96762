// These tests run the real main on a simulated machine.
import server/scenarios { CommandResult, read_file, run_command }

fn with_tool(scene: fn()) { scenarios.run(main, autostart: false, files: [], scene) }

test "--out saves what would have been printed" with scenarios {
  with_tool(() => {
    printed = run_command("--seed 1")
    expect printed.exit_code == 0 and printed.stdout.contains("Long Ooze")
    expect run_command("--seed 1 --out core.txt") == CommandResult {}
    expect read_file("core.txt") == printed.stdout
  })
}

test "a file that can't be saved is reported" with scenarios {
  with_tool(() => {
    expect run_command("--out nowhere/core.txt") == CommandResult {
      exit_code: 1,
      stderr: "uneaten: \"nowhere/core.txt\": no such file or folder\n",
    }
  })
}

test "the newest year is on top" with scenarios {
  with_tool(() => {
    headings = run_command("--years 3").stdout.lines().filter(line => line.starts_with("YEAR "))
    expect headings.map(line => line[..6]) == ["YEAR 3", "YEAR 2", "YEAR 1"]
  })
}

test "a history that was made with no seed can be made again from its title" with scenarios {
  with_tool(() => {
    first = run_command("--years 5").stdout
    (_, some(after)) = first.cut_text("Core no. ") else panic("the title has no seed")
    expect run_command("--years 5 --seed {after.cut(',').0}").stdout == first
    expect run_command("--years 5 --seed -1").stdout != first
  })
}

test "a bad number is refused" with scenarios {
  with_tool(() => {
    result = run_command(each("--years 0", "--years -3", "--years many", "--seed 1.5"))
    expect result.exit_code == 2 and result.stdout == "" and result.stderr.starts_with("uneaten: ")
  })
}
