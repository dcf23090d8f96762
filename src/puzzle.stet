// Decides what has become of each of a year's eaten words on a worksheet.
import ./addresses { Credit }
import ./helpers { Helper }
import ./layer { Layer }
import ./layout
import ./mud { Word }
import ./pencil { Guess }

pub type State = pencilled | given_back | loose

// `last_guess` is the position of the only guess that counts in this gap.
pub data Gap { credit: Credit, last_guess: Size?, state: State }

spec fn is_aimed_at(guess: Guess, credit: Credit) -> Bool {
  guess.line == credit.line
    and guess.column is some(column)
    and 0 <= column - credit.column < credit.word.text.size
}

// The last guess in the word's gap spells it.
pub spec fn was_guessed(credit: Credit, guesses: [Guess]) -> Bool {
  any at, guess in guesses {
    is_aimed_at(guess, credit)
      and guess.spells(credit.word.text)
      and every later in at + 1..guesses.size { not is_aimed_at(guesses[later], credit) }
  }
}

// Everyone was asked, or the word's eater was, or the herd that it walked with that year.
pub spec fn was_asked_for(credit: Credit, layer: Layer, asked: [Helper]) -> Bool {
  asked.has(:everyone) or asked.has(:pig(credit.pig)) or any trail in layer.trails {
    trail.members.has(credit.pig) and asked.has(:herd(trail.herd))
  }
}

spec fn Gap.is_earned(self, layer: Layer, guesses: [Guess], asked: [Helper]) -> Bool {
  (@state is :pencilled) == was_guessed(@credit, guesses)
    and (@state is :loose)
      == not (was_guessed(@credit, guesses) or was_asked_for(@credit, layer, asked))
}

// Returns the layer's gaps, in the order that they're read.
pub fn solve(layer: Layer, guesses: [Guess], asked: [Helper]) -> List<Gap> {
  claim result.map(gap => gap.credit) == addresses.credits(layer)
  claim every gap in result { gap.is_earned(layer, guesses, asked) }

  // Every word that fell is counted once: in the mud, pencilled, given back or loose.
  claim layout.words_from_top(layer).size
    == layout.words_from_top(layer).count(word => word.eater is none)
      + result.count(gap => gap.state is :pencilled)
      + result.count(gap => gap.state is :given_back)
      + result.count(gap => gap.state is :loose)

  gaps = addresses.credits(layer).map(credit => judge(credit, layer, guesses, asked))
  spec fallen = layout.words_from_top(layer)
  proof eaten_or_in_mud(fallen)
  gaps
}

proof fn eaten_or_in_mud(words: [Word]) {
  claim words.size
    == words.count(word => word.eater is none) + words.filter(word => word.eater is not none).size
}

fn judge(credit: Credit, layer: Layer, guesses: [Guess], asked: [Helper]) -> Gap {
  claim result.credit == credit and result.is_earned(layer, guesses, asked)

  last_guess = guesses.find_last_where(guess => guess.points_into(credit))
  state: State = if last_guess is some(at) and guesses[at].spells(credit.word.text) {
    :pencilled
  } else if asked.any(helper => helper.speaks_for(credit.pig, layer)) {
    :given_back
  } else {
    :loose
  }

  Gap { credit, last_guess, state }
}

pub fn restored(gaps: [Gap]) -> List<Credit> {
  gaps.filter(gap => gap.state is not :loose).map(gap => gap.credit)
}

pub fn loose(gaps: [Gap]) -> List<Credit> {
  gaps.filter(gap => gap.state is :loose).map(gap => gap.credit)
}
