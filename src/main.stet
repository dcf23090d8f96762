// The command: reads the options, and prints or saves the book.
import cli
import io
import ./book
import ./history

// Writes the history of a deep seabed, less whatever the sea pigs ate.
data Options {
  seed: Int?,                     // which history to write; a new one each time if it's left out
  years: history.YearCount = 40,  // how many years it covers
  out: cli.File?,                 // save to this file instead of printing
}

Options is cli.Cli {
  seed as "-s --seed N", years as "-y --years N", out as "-o --out FILE"
}

fn main() -> u8 {
  options = cli.read<Options>("uneaten") catch e { return cli.report(e) }
  seed = options.seed else Random.below(1_000_000)
  past = history.simulate(seed, options.years)
  io.save_or_print(options.out?.path(), add => book.write(past, add)) catch e {
    return io.report(1, "uneaten: {e}")
  }

  0
}
