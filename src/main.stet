// The command: reads the options, and prints or saves the book or a worksheet.
import cli
import io
import ./book
import ./history
import ./sheet

// Writes the history of a deep seabed, less whatever the sea pigs ate.
data Options {
  seed: Int?,                     // which history to write; a new one each time if it's left out
  years: history.YearCount = 40,  // how many years it covers
  out: cli.File?,                 // save to this file instead of printing
  sheet: Int?,                    // make a worksheet for this year instead of the book
}
  where sheet is none or seed is not none, "--sheet needs --seed, to say which core it's from",
    if sheet is some(year) { 1 <= year <= years },
    "--sheet has to be a year of the core, from 1 to --years"

Options is cli.Cli {
  seed as "-s --seed N", years as "-y --years N", out as "-o --out FILE", sheet as "--sheet YEAR"
}

fn main() -> u8 {
  options = cli.read<Options>("uneaten") catch e { return cli.report(e) }
  seed = options.seed else Random.below(1_000_000)
  past = history.simulate(seed, options.years)
  io.save_or_print(options.out?.path(), add => match options.sheet {
    some(year) => add(sheet.page(past, year))
    none => book.write(past, add)
  }) catch e {
    return io.report(1, "uneaten: {e}")
  }

  0
}
