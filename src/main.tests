// These tests run the real main on a simulated machine, for a book and for the options. Those of
// sheets are in main_sheets.tests, and those of --out in main_saving.tests.
import io
import server/scenarios { CommandResult, read_file_bytes, run_command, write_file }

with scenarios

pub fn with_tool(scene: fn()) { scenarios.run(main, autostart: false, files: [], scene) }

fn files_on_disk() -> List<(Text, List<u8>?)> {
  io.list_names(".").map(name => (name, read_file_bytes(name)))
}

// The command gives this reason, prints nothing, and neither makes nor changes a file.
pub fn expect_refusal(arguments: Str, exit_code: u8, reason: Str) {
  before = files_on_disk()
  expect run_command(arguments) == CommandResult { exit_code, stderr: "uneaten: {reason}\n" }
  expect files_on_disk() == before
}

// The refusal is the same whatever --out names, even a file that would itself be refused.
pub fn expect_refusal_with_any_out(arguments: Str, exit_code: u8, reason: Str) {
  write_file("old.txt", "as it was")
  write_file("kept.txt", "a3 hurricane")
  for out in ["", " --out old.txt", " --out new.txt", " --out kept.txt"] {
    expect_refusal(arguments + out, exit_code, reason)
  }
}

// --- The book

test "the newest year is on top" {
  with_tool(() => {
    headings = run_command("--years 3").stdout.lines().filter(line => line.starts_with("YEAR "))
    expect headings.map(line => line[..6]) == ["YEAR 3", "YEAR 2", "YEAR 1"]
  })
}

test "a history that was made with no seed can be made again from its title" {
  with_tool(() => {
    first = run_command("--years 5").stdout
    (_, some(after)) = first.cut_text("Core no. ") else panic("the title has no seed")
    expect run_command("--years 5 --seed {after.cut(',').0}").stdout == first
    expect run_command("--years 5 --seed -1").stdout != first
  })
}

test "a note tells a herd's meals in the order of its walk" {
  with_tool(() => {
    expect run_command(each("--seed 5", "--seed 5 --sheet 38")).stdout.contains("""
      The Footstool herd, six in all, made its way from Last Ripple by way of
          Lily Stand to Sunday Flats. It ate four words at Lily Stand and two words
          at Sunday Flats. The crab Clip outgrew Gladys, and left sideways.
        - The Trivet herd, three strong, toiled from Last Ripple by way of Lily Stand
          to Sunday Flats. It ate two words at Lily Stand and one word at Sunday
          Flats. Vetch died quietly of age.
      """)
  })
}

// --- The options

test "-s and -y are short for --seed and --years, and a seed may be negative" {
  with_tool(() => {
    result = run_command("-s -4 -y 1")
    expect result.stdout.contains("Core no. -4, being 1 year of the deep seabed")
    expect result == run_command("--seed -4 --years 1")
  })
}

test "a bad number is refused" {
  with_tool(() => {
    expect_refusal("--years 0", 2, "--years: must be at least 1 (see --help)")
    expect_refusal("--years -3", 2, "--years: must be at least 1 (see --help)")
    expect_refusal("--years many", 2, "--years has to be an integer (see --help)")
    expect_refusal("--seed 1.5", 2, "--seed has to be an integer (see --help)")
  })
}

test "a sheet needs a seed, and a year of that core" {
  with_tool(() => {
    expect_refusal_with_any_out(
      "--sheet 2",
      2,
      "--sheet needs --seed, to say which core it's from (see --help)",
    )
    for year in [7, 0, -1] {
      expect_refusal_with_any_out(
        "--seed 5 --years 6 --sheet {year}",
        2,
        "--sheet has to be a year of the core, from 1 to --years (see --help)",
      )
    }
  })
}

test "--initials is in the help, needs a sheet and takes no value" {
  with_tool(() => {
    expect run_command("--help").stdout.contains("--initials      show each loose word's first")
    expect_refusal_with_any_out("--seed 11 --initials", 2, "--initials needs --sheet (see --help)")
    expect_refusal_with_any_out(
      "--seed 11 --sheet 39 --initials=true",
      2,
      "--initials doesn't take a value (see --help)",
    )
  })
}

test "only the last --ask or --pencil counts" {
  with_tool(() => {
    write_file("first.txt", "a3 hurricane\n")
    write_file("last.txt", "b1 storm\n")
    last = "--seed 11 --sheet 39 --ask Elsie --pencil last.txt"
    result = run_command("--ask Mungo --pencil first.txt {last}")
    expect result.exit_code == 0 and result == run_command(last)
  })
}
