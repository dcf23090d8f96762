import ./pencil { Malformed, parse }

// Gives `parse` one more line at a time, until it finds a guess or refuses a line.
fn parses_to_a_first_guess(text: Str) -> Bool {
  lines = text.split('\n').list()
  for count in 1..=lines.size {
    guesses = parse(lines[..count].join("\n") + "\n") catch Malformed(_) { return false }
    if not guesses.is_empty() { return true }
  }

  false
}

const scraps: List<Text> = ["\n", "\r", " ", "\u{a0}", "\u{feff}", "a", "3", "b14 ", "ox", "’"]

test "a file begins with a guess just if its first line parses, however little is read" (
  picks: List<u8>,
) {
  text = picks.first_items(12).map(pick => scraps[pick % scraps.size]).join("")
  expected = parses_to_a_first_guess(text)
  expect judge_first_line(text, is_whole: true) == expected
  for size in 0..=text.size {
    expect judge_first_line(text.bytes[..size], is_whole: false) != (not expected)
  }
}

test "a line is judged when it ends, or as soon as it can't be a guess" {
  expect judge_first_line("\na3 ox\n", is_whole: false) == true
  expect judge_first_line(each("", "\n ", "a", "a3 ox", "a3 ox "), is_whole: false) is none
  expect judge_first_line(each("\u{0}", "WHAT", "a3x", "a3 ox o"), is_whole: false) == false
  expect judge_first_line([0xff, 0xff], is_whole: false) == false
}
