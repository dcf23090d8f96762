// The two checks that keep a book or a sheet from being written over a solver's guesses.
//
// `output_is_pencil_file` goes by which file it is, whatever it holds. `begins_with_guess` goes by
// what a file holds, for guesses that --pencil doesn't name, as when --out is typed in its place.
import cli
import io
import unicode
import ./pencil

pub table Refusal   | message: LogLine {
  pencil_file       | "neither --out nor a redirect may write to the file that --pencil reads"
  begins_with_guess | "--out won't replace a file that begins with a guess, in case it's your guesses"
}

// A terminal or a pipe keeps nothing that could be lost, so it may be both read and written.
pub fn output_is_pencil_file(out: cli.File?, pencil_file: cli.File) -> Bool {
  output: Path = out?.path() else "/dev/stdout"  // A shell may have sent that to the file.
  is_ordinary(pencil_file) and io.is_same_file(pencil_file.path(), output)
}

// Says whether the file's first non-blank line is a guess, whatever follows it. Only an ordinary
// file is read, since reading a terminal or a pipe would wait, or use up its input. One that can't
// be read is left to the save, which replaces it or says why it can't.
pub fn begins_with_guess(file: cli.File) -> Bool {
  { is_ordinary(file) and read_to_verdict(io.open(file.path())) } catch io.Error(_) { false }
}

fn is_ordinary(file: cli.File) -> Bool { io.stat(file.path())?.kind == :file }

// Reads twice as much each time, until there's enough to judge the first line by.
fn read_to_verdict(file: io.File) -> Bool {
  var wanted: Size = 4096
  loop {
    var start = List<u8>()
    file.read_with(max_bytes: wanted, chunk => start.extend(chunk))
    if judge_first_line(start, is_whole: start.size < wanted) is some(is_guess) { return is_guess }
    wanted *= 2
  }
}

// `start` is the whole file or its first bytes. The result is true if its first non-blank line is a
// guess, and none if the bytes are too few to tell.
fn judge_first_line(start: [u8], is_whole: Bool) -> Bool? {
  var rest = start.strip_prefix("\u{feff}") else start
  loop {
    (line, after) = rest.cut('\n')
    if after is none and not is_whole {
      return if could_become_guess(line) { none } else { false }
    }

    words = unicode.words(line.utf8() else return false)
    if not words.is_empty() { return pencil.guess_of(words) is not none }
    rest = after else return false
  }
}

// Ruling a line out early saves reading the whole of a large file that has no line breaks.
fn could_become_guess(unfinished: [u8]) -> Bool {
  words = unicode.words(unfinished.trim_partial_char().utf8() else return false)

  // The address may have its first digit still to come.
  words.is_empty() or (words.size <= 2 and pencil.is_address(words[0] + "0"))
}
