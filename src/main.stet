// The command: reads the options, and prints or saves the book.
import cli
import io
import ./seabed

// Writes the history of a deep seabed, less whatever the sea pigs ate.
data Options {
  out: cli.File?,  // save to this file instead of printing
}

Options is cli.Cli { out as "-o --out FILE" }

fn main() -> u8 {
  options = cli.read<Options>("uneaten") catch e { return cli.report(e) }
  io.save_or_print(options.out?.path(), add => add(seabed.chart())) catch e {
    return io.report(1, "uneaten: {e}")
  }

  0
}
