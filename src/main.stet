// The command: reads the options, and prints or saves the book or a worksheet.
import cli
import io
import system
import ./book
import ./helpers { BadName }
import ./history { History }
import ./pencil { Guess, Malformed }
import ./sheet

// Writes the history of a deep seabed, less whatever the sea pigs ate.
data Options {
  seed: Int?,  // which history to write; a new one each time if it's left out
  years: history.YearCount = 40,  // how many years it covers
  out: cli.File?,  // save to this file instead of printing
  sheet: Int?,  // make a worksheet for this year instead of the book
  ask: Text?,  // sea pigs or herds who give their words back, with commas; or all
  pencil: cli.File?,  // your guesses, one to a line, as in: b14 krill
  initials: Bool,  // show each loose word's first letter in its gap
}
  where sheet is none or seed is not none, "--sheet needs --seed, to say which core it's from",
    if sheet is some(year) { 1 <= year <= years },
    "--sheet has to be a year of the core, from 1 to --years",
    ask is none or sheet is not none, "--ask needs --sheet",
    pencil is none or sheet is not none, "--pencil needs --sheet",
    not initials or sheet is not none, "--initials needs --sheet"

Options is cli.Cli {
  seed as "-s --seed N",
  years as "-y --years N",
  out as "-o --out FILE",
  sheet as "--sheet YEAR",
  ask as "--ask NAMES",
  pencil as "--pencil FILE"
}

type OutputIsGuesses {}
type OutputBeginsWithGuess {}

fn main() -> u8 {
  claim never uses files except [files.read, write]

  options = cli.read<Options>("uneaten") catch e { return cli.report(e) }
  write(options) catch e {
    return match e {
      BadName(bad) => io.report(2, "uneaten: {system.unquoted_line(bad.message())}")
      Malformed(guess) => io.report(
        2,
        "uneaten: line {guess.line_number} of the guesses has to be an address and a word, as in: b14 krill",
      )
      OutputIsGuesses(_) => io.report(
        2,
        "uneaten: neither --out nor a redirect may write to the file that --pencil reads",
      )
      OutputBeginsWithGuess(_) => io.report(
        2,
        "uneaten: --out won't replace a file that begins with a guess, in case it's your guesses",
      )
      io.Error(reason) => io.report(1, "uneaten: {reason}")
    }
  }

  0
}

fn write(options: Options) {
  claim never uses files except [files.read, io.save_or_print]

  // Nothing is saved or printed until that output has been found not to be the file of guesses.
  claim before io.save_or_print(output, _) {
    identical(output, options.out?.path())
      and if options.pencil is some(file) { would_write_to(file, options.out) returned false }
  }

  // Nor is a book or a sheet saved until the old file has been found not to begin with a guess.
  claim before io.save_or_print(_, _) {
    if options.out is some(file) { holds_guesses(file) returned false }
  }

  seed = options.seed else Random.below(1_000_000)
  past = history.simulate(seed, options.years)

  // The sheet is made first, so that its refusals come first and leave nothing behind.
  page: Text? = if options.sheet is some(year) { make_sheet(past, year, options) } else { none }
  if options.out is some(file) and holds_guesses(file) { fail OutputBeginsWithGuess {} }
  io.save_or_print(options.out?.path(), add => {
    if page is some(text) { add(text) } else { book.write(past, add) }
  })
}

fn make_sheet(past: History, year: Int, options: Options) -> Text {
  asked = if options.ask is some(names) { helpers.find(names, past.roll) } else { [] }
  guesses = if options.pencil is some(file) { read_guesses(file, options.out) } else { [] }
  sheet.page(past, year, guesses, asked, options.initials)
}

fn read_guesses(file: cli.File, out: cli.File?) -> List<Guess> {
  if would_write_to(file, out) { fail OutputIsGuesses {} }
  pencil.parse(io.read_text(file.path()))
}

// A terminal or a pipe keeps nothing that could be lost, so it may be both read and written.
fn would_write_to(file: cli.File, out: cli.File?) -> Bool {
  output: Path = out?.path() else "/dev/stdout"  // A shell may have sent that to the file.
  io.stat(file.path())?.kind == :file and io.is_same_file(file.path(), output)
}

// Only an ordinary file is read, since reading a terminal or a pipe would wait, or use up its
// input. One that can't be read is left to the save, which replaces it or says why it can't.
fn holds_guesses(file: cli.File) -> Bool {
  {
    io.stat(file.path())?.kind == :file and begins_with_guess(io.open(file.path()))
  } catch io.Error(_) {
    false
  }
}

// Reads twice as much each time, until it can tell.
fn begins_with_guess(file: io.File) -> Bool {
  var wanted: Size = 4096
  loop {
    var start = List<u8>()
    file.read_with(max_bytes: wanted, chunk => start.extend(chunk))
    if pencil.begins_with_guess(start, is_whole: start.size < wanted) is some(answer) {
      return answer
    }

    wanted *= 2
  }
}
