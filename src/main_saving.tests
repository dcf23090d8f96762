// What the command saves with --out, and what it won't write over.
import file_details
import server/scenarios { CommandResult, read_file, run_command, write_file }
import ./main { expect_refusal, with_tool }

with scenarios

// --- Saving

test "--out saves what would have been printed" {
  with_tool(() => {
    printed = run_command("--seed 1")
    expect printed.exit_code == 0 and printed.stdout.contains("Long Ooze")
    expect run_command("--seed 1 --out core.txt") == CommandResult {}
    expect read_file("core.txt") == printed.stdout
  })
}

test "--out saves a sheet" {
  with_tool(() => {
    expect run_command("--seed 5 --sheet 40 --out sheet.txt") == CommandResult {}
    expect read_file("sheet.txt") == run_command("--seed 5 --sheet 40").stdout
  })
}

test "--out saves a sheet with its initials" {
  with_tool(() => {
    expect run_command("--seed 11 --sheet 39 --initials --out sheet.txt") == CommandResult {}
    expect read_file("sheet.txt") == run_command("--seed 11 --sheet 39 --initials").stdout
  })
}

test "-o is short for --out" {
  with_tool(() => {
    write_file("old.txt", "\n \n")
    expect run_command("--seed 11 --sheet 39 -o old.txt") == CommandResult {}
    expect read_file("old.txt") == run_command("--seed 11 --sheet 39").stdout
  })
}

test "a file that can't be saved is reported" {
  with_tool(() => {
    expect_refusal("--out nowhere/core.txt", 1, "\"nowhere/core.txt\": no such file or folder")
  })
}

// --- The file that --pencil reads

test "--out can't be the file of guesses, however it's spelled and whatever it holds" {
  with_tool(() => {
    write_file("guesses.txt", each("a3 hurricane\n", "", "not a guess\n"))
    out = each("guesses.txt", "./guesses.txt", "guesses.txt --initials")
    expect_refusal(
      "--seed 11 --sheet 39 --pencil guesses.txt --out {out}",
      2,
      "neither --out nor a redirect may write to the file that --pencil reads",
    )
  })
}

test "missing guesses are still unreadable when --out names them too" {
  with_tool(() => {
    expect_refusal(
      "--seed 11 --sheet 39 --pencil lost.txt --out lost.txt",
      1,
      "\"lost.txt\": no such file or folder",
    )
  })
}

// --- A file that begins with a guess

fn expect_refusal_for_first_line(arguments: Str) {
  expect_refusal(
    arguments,
    2,
    "--out won't replace a file that begins with a guess, in case it's your guesses",
  )
}

test "--out typed for --pencil leaves the guesses as they were" {
  with_tool(() => {
    write_file("g", "\n  a3 hurricane\nb1 storm\n")
    expect_refusal_for_first_line("--seed 11 --sheet 39 --out g")
  })
}

test "a book doesn't replace guesses, even if a later one is malformed" {
  with_tool(() => {
    write_file("g", "a3 hurricane\nb1 bloom or storm\n")
    expect_refusal_for_first_line("--seed 11 --years 1 --out g")
  })
}

test "a bad name is reported first, then missing guesses, and only then what --out holds" {
  with_tool(() => {
    write_file("g", "a3 hurricane\n")
    expect_refusal(
      "--seed 11 --sheet 39 --ask staple --pencil lost.txt --out g",
      2,
      "\"staple\" is a crab, and only sea pigs and herds can be asked",
    )
    expect_refusal(
      "--seed 11 --sheet 39 --pencil lost.txt --out g",
      1,
      "\"lost.txt\": no such file or folder",
    )
  })
}

test "--out may be a new file, a blank one or an earlier sheet, but not a copy of the guesses" {
  with_tool(() => {
    for name in ["guesses.txt", "copy.txt"] { write_file(name, "a3 hurricane\n") }
    command = "--seed 11 --sheet 39 --pencil guesses.txt"
    write_file("empty.txt", "")
    write_file("blank.txt", "\n \n")
    write_file("sheet.txt", run_command("{command} --initials").stdout)
    for out in ["new.txt", "empty.txt", "blank.txt", "sheet.txt"] {
      expect run_command("{command} --out {out}") == CommandResult {}
      expect read_file(out) == run_command(command).stdout
    }

    expect_refusal_for_first_line("{command} --out copy.txt")
    expect read_file("guesses.txt") == "a3 hurricane\n"
  })
}

test "a file that can't be read is replaced, whatever it holds" {
  with_tool(() => {
    write_file("g", "a3 hurricane\n")
    file_details.chmod("g", 0o200)
    expect run_command("--seed 11 --sheet 39 --pencil g").exit_code == 1
    expect run_command("--seed 11 --sheet 39 --out g") == CommandResult {}
    expect read_file("g") == run_command("--seed 11 --sheet 39").stdout
  })
}

// A file's first line that isn't blank, and whether --pencil reads it as a guess.
table FirstLine | bytes: [u8]                           | is_guess: Bool {
  plain         | "a3 hurricane"                        | true
  spaced        | " \tz007\u{a0}\u{3000}Marguerite’s, " | true
  huge_column   | "b99999999999999999999 ox"            | true
  capital       | "A3 hurricane"                        | false
  no_word       | "a3"                                  | false
  no_column     | "a hurricane"                         | false
  two_words     | "a3 the hurricane"                    | false
  title         | "WHAT THE HERD LEFT UNEATEN"          | false
  not_utf8      | concat(["a3 caf", [0xe9]])            | false
}

table Blank | text: Str {
  empty     | "\n"
  windows   | " \t\r\n"
  no_break  | "\u{a0}\n"
  long      | "\u{3000}".repeat(4000) + "\n"
}

// What follows the first line.
table Rest | bytes: [u8] {
  nothing  | ""
  line_end | "\r\n"
  guess    | "\nb1 storm\n"
  prose    | "\nor was it a storm?\n"
  not_utf8 | concat(["\n", [0xff]])
}

table Command   | arguments: Str {
  book          | "--seed 5 --years 2"
  sheet         | "--seed 5 --years 2 --sheet 2"
  hinted_sheet  | "--seed 5 --years 2 --sheet 2 --initials --ask all"
  marked_sheet  | "--seed 5 --years 2 --sheet 2 --pencil other.txt"
  second_pencil | "--seed 5 --years 2 --sheet 2 --pencil old.txt --pencil other.txt"
}

test "any command replaces a file just if it doesn't begin with a guess" (
  has_byte_order_mark: Bool,
  blanks: List<Blank>,
  first: FirstLine,
  rest: Rest,
  command: Command,
) {
  with_tool(() => {
    mark = if has_byte_order_mark { "\u{feff}" } else { "" }
    opening = concat([mark, blanks.map(blank => blank.text).join(""), first.bytes])
    write_file("opening.txt", opening)
    is_read = run_command("{Command.sheet.arguments} --pencil opening.txt").exit_code == 0
    expect is_read == first.is_guess

    write_file("old.txt", concat([opening, rest.bytes]))
    write_file("other.txt", "a5 orcas\n")
    saving = "{command.arguments} --out old.txt"
    if first.is_guess {
      expect_refusal_for_first_line(saving)
    } else {
      expect run_command(saving) == CommandResult {}
      expect read_file("old.txt") == run_command(command.arguments).stdout
    }
  })
}
