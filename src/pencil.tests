import ./mud { Word }

fn guess(line: Str) -> Guess { parse(line)[0] }

test "blank lines and spare whitespace are skipped" {
  expect parse("\u{feff}\n \t\r\n  b14 \t Krill, \r\n\u{a0}\nz007\u{a0}ox") == [
    Guess { address: "b14", line: 1, column: 14, word: "Krill," },
    Guess { address: "z007", line: 25, column: 7, word: "ox" },
  ]
  expect parse("").is_empty()
}

test "a malformed guess is refused, with its line" {
  line = each(
    "b14",
    "krill",
    "b14 the krill",
    "B14 ox",
    "b ox",
    "14 ox",
    "bb4 ox",
    "b-4 ox",
    "b+4 ox",
    "b4x ox",
    "é4 ox",
    "b٤ ox",
    "krill b14",
  )
  expect parse("a1 ox\n\n{line}\nworse") fails Malformed { line_number: 3 }
}

test "an address may point at any mark of a gap, and at nothing beside it" {
  gap = Credit { pig: 0, word: Word { text: "ox.", richness: 9 }, line: 1, column: 5 }
  for address in ["b5", "b6", "b7", "b0000000000000000000000005"] {
    expect guess("{address} ox").points_into(gap)
  }

  for address in ["b4", "b8", "b0", "a5", "c5", "b9223372036854775807", "b18446744073709551621"] {
    expect not guess("{address} ox").points_into(gap)
  }
}

test "capitals and closing commas or full stops are ignored on either side, but not other marks" {
  fallen = each("mate's", "Mate's", "mate's,", "mate's.")
  for word in ["mate's", "MATE'S", "mate's,", "mate's.,."] {
    expect guess("a1 {word}").spells(fallen)
  }

  for word in ["mates", "mate", ",mate's", "mate's!", "ma.te's", "."] {
    expect not guess("a1 {word}").spells(fallen)
  }
}

// A character of a word, and the ways to type it.
table Key    | fallen: Str | ways: Str {
  small      | "s"         | "sS"
  capital    | "M"         | "mM"
  apostrophe | "'"         | "'’‘"
  hyphen     | "-"         | "-"
}

data Stroke { key: Key, way: u8 }

fn Stroke.typed(self) -> Text {
  ways = @key.ways.char_list()
  "{ways[@way % ways.size]}"
}

test "a word is right however each character is typed, and wrong if one is left out" (
  strokes: List<Stroke>,
) {
  fallen = "o" + strokes.map(stroke => stroke.key.fallen).join("")
  typed = strokes.map(stroke => stroke.typed())
  expect guess("a1 o{typed.join("")}").spells(fallen)
  for at in 0..typed.size {
    expect not guess("a1 o{typed[..at].join("")}{typed[at + 1..].join("")}").spells(fallen)
  }
}
