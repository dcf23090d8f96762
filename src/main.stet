// The command: reads the options, and prints or saves the book or a worksheet.
import cli
import io
import system
import ./book
import ./helpers { BadName }
import ./history { History }
import ./pencil { Guess, Malformed }
import ./sheet

// Writes the history of a deep seabed, less whatever the sea pigs ate.
data Options {
  seed: Int?,  // which history to write; a new one each time if it's left out
  years: history.YearCount = 40,  // how many years it covers
  out: cli.File?,  // save to this file instead of printing
  sheet: Int?,  // make a worksheet for this year instead of the book
  ask: Text?,  // sea pigs or herds who give their words back, with commas; or all
  pencil: cli.File?,  // your guesses, one to a line, as in: b14 krill
  initials: Bool,  // show each loose word's first letter in its gap
}
  where sheet is none or seed is not none, "--sheet needs --seed, to say which core it's from",
    if sheet is some(year) { 1 <= year <= years },
    "--sheet has to be a year of the core, from 1 to --years",
    ask is none or sheet is not none, "--ask needs --sheet",
    pencil is none or sheet is not none, "--pencil needs --sheet",
    not initials or sheet is not none, "--initials needs --sheet"

Options is cli.Cli {
  seed as "-s --seed N",
  years as "-y --years N",
  out as "-o --out FILE",
  sheet as "--sheet YEAR",
  ask as "--ask NAMES",
  pencil as "--pencil FILE"
}

type OutputIsGuesses {}

fn main() -> u8 {
  claim never uses files except [files.read, write]

  options = cli.read<Options>("uneaten") catch e { return cli.report(e) }
  write(options) catch e {
    return match e {
      BadName(bad) => io.report(2, "uneaten: {system.unquoted_line(bad.message())}")
      Malformed(guess) => io.report(
        2,
        "uneaten: line {guess.line_number} of the guesses has to be an address and a word, as in: b14 krill",
      )
      OutputIsGuesses(_) => io.report(
        2,
        "uneaten: neither --out nor a redirect may write to the file that --pencil reads",
      )
      io.Error(reason) => io.report(1, "uneaten: {reason}")
    }
  }

  0
}

fn write(options: Options) {
  claim never uses files except [files.read, io.save_or_print]

  // Nothing is saved or printed until that output has been found not to be the file of guesses.
  claim before io.save_or_print(output, _) {
    identical(output, options.out?.path())
      and if options.pencil is some(file) { would_write_to(file, options.out) returned false }
  }

  seed = options.seed else Random.below(1_000_000)
  past = history.simulate(seed, options.years)
  out = options.out?.path()
  if options.sheet is some(year) {
    // The sheet is made before the output is opened, so that a refusal leaves nothing behind.
    page = make_sheet(past, year, options)
    io.save_or_print(out, add => add(page))
  } else {
    io.save_or_print(out, add => book.write(past, add))
  }
}

fn make_sheet(past: History, year: Int, options: Options) -> Text {
  asked = if options.ask is some(names) { helpers.find(names, past.roll) } else { [] }
  guesses = if options.pencil is some(file) { read_guesses(file, options.out) } else { [] }
  sheet.page(past, year, guesses, asked, options.initials)
}

fn read_guesses(file: cli.File, out: cli.File?) -> List<Guess> {
  if would_write_to(file, out) { fail OutputIsGuesses {} }
  pencil.parse(io.read_text(file.path()))
}

// A terminal or a pipe keeps nothing that could be lost, so it may be both read and written.
fn would_write_to(file: cli.File, out: cli.File?) -> Bool {
  output: Path = out?.path() else "/dev/stdout"  // A shell may have sent that to the file.
  io.stat(file.path())?.kind == :file and io.is_same_file(file.path(), output)
}
