import ./addresses { credits }
import ./core { nibbled_layer }

test "a restored word is back in its own gap, and the other gap has underscores" {
  layer = nibbled_layer()
  expect draw(12, layer, credits(layer)[1..], with_initials: false).lines()[2..4] == [
    "May Long Ooze      b | The _______ came in, and then more of them came in     |",
    "                   c | too, like cutlery.                                     |",
  ]
}

test "an initial keeps its case, hides punctuation, and isn't given for a word of one letter" {
  expect ["Marigold", "plums.", "Augusta's", "ox", "a"].map(
    word => masked(word, with_initials: true)
  ) == ["M_______", "p_____", "A________", "o_", "_"]
}
