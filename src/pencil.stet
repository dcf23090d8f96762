// A solver's guesses, such as "b14 krill".
import unicode
import ./core { Credit }

// `address` and `word` are as they were written. Lines count from 0, and columns from 1, as in a
// Credit. A column that's too large for an Int is none, and is outside every gap.
pub data Guess { address: Text, line: Size, column: Int?, word: Text }

pub data Malformed { line_number: Int }

// Reads one guess from each line that isn't blank.
pub fn parse(text: Str) -> List<Guess> {
  var guesses = List<Guess>()
  for index, line in text.lines() {
    words = unicode.words(line)
    if words.is_empty() { continue }
    guess = guess_of(words) else fail Malformed { line_number: index + 1 }
    guesses.push(guess)
  }

  guesses
}

// Says whether a file's first non-blank line is a guess, whatever follows it. `start` is the whole
// file or its first bytes, and the result is none if they're too few to tell.
pub fn begins_with_guess(start: [u8], is_whole: Bool) -> Bool? {
  var rest = start.strip_prefix("\u{feff}") else start
  loop {
    (line, after) = rest.cut('\n')
    if after is none and not is_whole {
      return if could_become_guess(line) { none } else { false }
    }

    words = unicode.words(line.utf8() else return false)
    if not words.is_empty() { return guess_of(words) is not none }
    rest = after else return false
  }
}

// Ruling a line out early saves reading the whole of a large file that has no line breaks.
fn could_become_guess(unfinished: [u8]) -> Bool {
  words = unicode.words(unfinished.trim_partial_char().utf8() else return false)
  words.is_empty() or (words.size <= 2 and is_address(words[0] + "0"))  // A digit may be to come.
}

fn guess_of(words: [Str]) -> Guess? {
  [address, word] = words else return none
  if not is_address(address) { return none }
  Guess { address, line: Size(address[0] - 'a'), column: address.bytes[1..].parse_digits(10), word }
}

fn is_address(text: Str) -> Bool {
  text.size >= 2 and text[0] is 'a'..='z' and text.bytes[1..].all(byte => byte.is_digit())
}

pub fn Guess.points_into(self, gap: Credit) -> Bool {
  column = @column else return false
  @line == gap.line and gap.column <= column < gap.column + gap.word.text.size
}

const closing_marks = ascii_set(",.")

pub fn Guess.spells(self, fallen: Str) -> Bool {
  typed = @word.replace("’", "'").replace("‘", "'")  // Some editors curl an apostrophe unasked.
  typed.trim_end_chars(closing_marks).equals_no_case_ascii(fallen.trim_end_chars(closing_marks))
}
