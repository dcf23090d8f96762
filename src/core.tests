import ./mud { Eater, Fall, Month, Word }
import ./seabed { Place }

const long_ooze = Place { east: 1, south: 1 }

fn fall_of(month: Month, sentence: Str) -> Fall {
  words = sentence.words().map(text => Word { text, richness: if text.size > 5 { 7 } else { 0 } })
  Fall { month, place: long_ooze, words }
}

// Sea pig 4 has eaten two words from May.
pub fn nibbled_layer() -> Layer {
  var layer = Layer(:north)
  layer.start_trail(0, [4], long_ooze)
  layer.settle(
    fall_of(:may, "The herring came in, and then more of them came in too, like cutlery.")
  )
  for _ in 0..2 { _ = layer.feed(Eater { pig: 4, trail: 0 }, 0) }
  layer.settle(fall_of(:june, "It rained."))
  layer
}

test "the newest fall is on top, and a gap is as wide as its word" {
  expect draw(12, nibbled_layer()).lines() == [
    "YEAR 12              +-....:....1....:....2....:....3....:....4....:....5....-+",
    "Jun Long Ooze      a | It rained.                                             |",
    "May Long Ooze      b | The         came in, and then more of them came in     |",
    "                   c | too, like                                              |",
    "                     +--------------------------------------------------------+",
  ]
}
