import ./mud { Eater, Fall, Month }
import ./seabed { Place }

const long_ooze = Place { east: 1, south: 1 }

fn fall_of(month: Month, sentence: Str) -> Fall {
  words = sentence.words().map(text => Word { text, richness: if text.size > 5 { 7 } else { 0 } })
  Fall { month, place: long_ooze, words }
}

// Sea pig 4 has eaten two words from May.
fn nibbled_layer() -> Layer {
  var layer = Layer(:north)
  layer.start_trail(0, [4], long_ooze)
  layer.settle(
    fall_of(:may, "The herring came in, and then more of them came in too, like cutlery.")
  )
  for _ in 0..2 { _ = layer.feed(Eater { pig: 4, trail: 0 }, 0) }
  layer.settle(fall_of(:june, "It rained."))
  layer
}

test "the newest fall is on top, and a gap is as wide as its word" {
  expect draw(12, nibbled_layer()).lines() == [
    "YEAR 12              +-....:....1....:....2....:....3....:....4....:....5....-+",
    "Jun Long Ooze      a | It rained.                                             |",
    "May Long Ooze      b | The         came in, and then more of them came in     |",
    "                   c | too, like                                              |",
    "                     +--------------------------------------------------------+",
  ]
}

test "an eaten word's address is where its gap begins" {
  expect credits(nibbled_layer())
      .map(credit => "{credit.pig} {credit.address()} {credit.word.text}")
    == ["4 b5 herring", "4 c11 cutlery."]
}

test "a restored word is back in its own gap, and the other gap has underscores" {
  layer = nibbled_layer()
  expect draw_filled(12, layer, credits(layer)[1..], with_initials: false).lines()[2..4] == [
    "May Long Ooze      b | The _______ came in, and then more of them came in     |",
    "                   c | too, like cutlery.                                     |",
  ]
}

test "an initial keeps its case, hides punctuation, and isn't given for a word of one letter" {
  expect ["Marigold", "plums.", "Augusta's", "ox", "a"].map(
    word => masked(word, with_initials: true)
  ) == ["M_______", "p_____", "A________", "o_", "_"]
}
