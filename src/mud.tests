fn fall_of(words: [(Str, Richness)]) -> Fall {
  Fall {
    month: :may,
    place: Place { east: 0, south: 0 },
    words: words.map(((text, richness)) => Word { text, richness }),
  }
}

test "the richest word goes first, the earlier of two equals, and a tasteless one never" {
  var fall = fall_of([("the", 0), ("green", 2), ("krill", 7), ("and", 0), ("cod.", 7)])
  var seen = List<Text>()
  while fall.next_bite() is some(at) {
    fall.words[at].eater = Eater { pig: 0, trail: 0 }
    seen.push(fall.words.map(word => word.remains()).join(" "))
  }

  expect seen
    == ["the green       and cod.", "the green       and     ", "the             and     "]
  expect not fall.has_food()
}

expect fall_of([]).next_bite() is none
