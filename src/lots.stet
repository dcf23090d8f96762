// Ways to draw lots, which the simulation and the surveyor both use.
import random { Rng }

// Deals cards in a random order. It repeats none until all have been dealt, and never soon.
pub type Deck<T> { cards: List<T>, dealt: Size = 0 }

pub fn Deck.new<T: Copy>(cards: [T]) -> Deck<T> { Deck { cards } }

pub fn Deck.deal<T: Copy>(edit self, edit rng: Rng) -> T {
  at = @dealt % @cards.size
  if @dealt == 0 {
    rng.shuffle(edit @cards)
  } else if at == 0 {
    // Shuffling the halves apart keeps the cards that were just dealt away from the top.
    half = @cards.size / 2
    rng.shuffle(edit @cards[..half])
    rng.shuffle(edit @cards[half..])
  }

  @dealt += 1
  @cards[at]
}

pub fn pick<T: Copy>(items: [T], edit rng: Rng) -> T {
  rng.choice(items) else panic("there's nothing to pick from")
}

// Replaces each [one|another] with one of its choices.
pub fn choose_wording(template: Str, edit rng: Rng) -> Text {
  var wording = ""
  for piece in template.split('[') {
    (choices, some(rest)) = piece.cut(']') else {
      wording.add(piece)
      continue
    }

    wording.add(pick(choices.split('|').list(), edit rng))
    wording.add(rest)
  }

  wording
}
