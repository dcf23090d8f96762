import ./stories

test "a deck deals every card before it repeats one" (seed: Int) {
  var rng = random.new(seed), deck = Deck(stories.lean)
  for _ in 0..2 {
    dealt = List.filled_by(stories.lean.size, _ => deck.deal(edit rng))
    expect dealt.sorted() == stories.lean.sorted()
  }
}

test "a deck never repeats a card soon, even across a shuffle" (seed: Int) {
  var rng = random.new(seed), deck = Deck(stories.lean)
  dealt = List.filled_by(100, _ => deck.deal(edit rng))
  for at, card in dealt { expect not dealt[..at].last_items(10).has(card) }
}
