// A solver's guesses, such as "b14 krill".
import unicode
import ./addresses { Credit }
import ./mud { punctuation }

// `address` and `word` are as they were written. Lines count from 0, and columns from 1, as in a
// Credit. A column that's too large for an Int is none, and is outside every gap.
pub data Guess { address: Text, line: Size, column: Int?, word: Text }

pub data Malformed { line_number: Int }

// Reads one guess from each line that isn't blank.
pub fn parse(text: Str) -> List<Guess> {
  var guesses = List<Guess>()
  for index, line in text.lines() {
    words = unicode.words(line)
    if words.is_empty() { continue }
    guess = guess_of(words) else fail Malformed { line_number: index + 1 }
    guesses.push(guess)
  }

  guesses
}

pub fn guess_of(words: [Str]) -> Guess? {
  [address, word] = words else return none
  if not is_address(address) { return none }
  Guess { address, line: Size(address[0] - 'a'), column: address.bytes[1..].parse_digits(10), word }
}

pub fn is_address(text: Str) -> Bool {
  text.size >= 2 and text[0] is 'a'..='z' and text.bytes[1..].all(byte => byte.is_digit())
}

pub fn Guess.points_into(self, gap: Credit) -> Bool {
  column = @column else return false
  @line == gap.line and gap.column <= column < gap.column + gap.word.text.size
}

pub fn Guess.spells(self, fallen: Str) -> Bool {
  typed = @word.replace("’", "'").replace("‘", "'")  // Some editors curl an apostrophe unasked.
  typed.trim_end_chars(punctuation).equals_no_case_ascii(fallen.trim_end_chars(punctuation))
}
