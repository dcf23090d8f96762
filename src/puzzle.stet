// Decides what has become of each of a year's eaten words on a worksheet.
import ./core { Credit }
import ./helpers { Helper }
import ./layer { Layer }
import ./pencil { Guess }

pub type State = pencilled | given_back | loose

// `last_guess` is the position of the only guess that counts in this gap.
pub data Gap { credit: Credit, last_guess: Size?, state: State }

// Returns the layer's gaps, in the order that they're read.
pub fn solve(layer: Layer, guesses: [Guess], asked: [Helper]) -> List<Gap> {
  core.credits(layer).map(credit => judge(credit, layer, guesses, asked))
}

fn judge(credit: Credit, layer: Layer, guesses: [Guess], asked: [Helper]) -> Gap {
  last_guess = guesses.find_last_where(guess => guess.points_into(credit))
  state: State = if last_guess is some(at) and guesses[at].spells(credit.word.text) {
    :pencilled
  } else if asked.any(helper => helper.speaks_for(credit.pig, layer)) {
    :given_back
  } else {
    :loose
  }

  Gap { credit, last_guess, state }
}

pub fn restored(gaps: [Gap]) -> List<Credit> {
  gaps.filter(gap => gap.state is not :loose).map(gap => gap.credit)
}

pub fn loose(gaps: [Gap]) -> List<Credit> {
  gaps.filter(gap => gap.state is :loose).map(gap => gap.credit)
}
