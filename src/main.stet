// The command: reads the options, and prints or saves the book or a worksheet.
import cli
import io
import system
import ./book
import ./helpers { BadName }
import ./history
import ./pencil { Malformed }
import ./safeguards { Refusal, begins_with_guess, output_is_pencil_file }
import ./sheet

// Writes the history of a deep seabed, less whatever the sea pigs ate.
data Options {
  seed: Int?,  // which history to write; a new one each time if it's left out
  years: history.YearCount = 40,  // how many years it covers
  out: cli.File?,  // save to this file instead of printing
  sheet: Int?,  // make a worksheet for this year instead of the book
  ask: Text?,  // sea pigs or herds who give their words back, with commas; or all
  pencil: cli.File?,  // your guesses, one to a line, as in: b14 krill
  initials: Bool,  // show each loose word's first letter in its gap
}
  where sheet is none or seed is not none, "--sheet needs --seed, to say which core it's from",
    if sheet is some(year) { 1 <= year <= years },
    "--sheet has to be a year of the core, from 1 to --years",
    ask is none or sheet is not none, "--ask needs --sheet",
    pencil is none or sheet is not none, "--pencil needs --sheet",
    not initials or sheet is not none, "--initials needs --sheet"

Options is cli.Cli {
  seed as "-s --seed N",
  years as "-y --years N",
  out as "-o --out FILE",
  sheet as "--sheet YEAR",
  ask as "--ask NAMES",
  pencil as "--pencil FILE"
}

fn main() -> u8 {
  claim never uses files except [files.read, write]

  options = cli.read<Options>("uneaten") catch e { return cli.report(e) }
  write(options) catch e {
    return match e {
      BadName(bad) => io.report(2, "uneaten: {system.unquoted_line(bad.message())}")
      Malformed(guess) => io.report(
        2,
        "uneaten: line {guess.line_number} of the guesses has to be an address and a word, as in: b14 krill",
      )
      Refusal(refusal) => io.report(2, "uneaten: {refusal.message}")
      io.Error(reason) => io.report(1, "uneaten: {reason}")
    }
  }

  0
}

fn write(options: Options) {
  claim never uses files except [files.read, io.save_or_print]

  // Nothing is saved or printed until that output has been found not to be the file of guesses.
  claim before io.save_or_print(output, _) {
    identical(output, options.out?.path())
      and if options.pencil is some(file) {
        output_is_pencil_file(options.out, file) returned false
      }
  }

  // Nor is a book or a sheet saved until the old file has been found not to begin with a guess.
  claim before io.save_or_print(_, _) {
    if options.out is some(file) { begins_with_guess(file) returned false }
  }

  seed = options.seed else Random.below(1_000_000)
  past = history.simulate(seed, options.years)

  // Everything that can be refused comes before the output, so a refusal leaves nothing behind.
  asked = if options.ask is some(names) { helpers.find(names, past.roll) } else { [] }
  if options.pencil is some(file) and output_is_pencil_file(options.out, file) {
    fail Refusal.pencil_file
  }

  guesses = if options.pencil is some(file) { pencil.parse(io.read_text(file.path())) } else { [] }
  page = options.sheet.map(year => sheet.page(past, year, guesses, asked, options.initials))
  if options.out is some(file) and begins_with_guess(file) { fail Refusal.begins_with_guess }

  io.save_or_print(options.out?.path(), add => {
    if page is some(text) { add(text) } else { book.write(past, add) }
  })
}
