// A worksheet, on which one year of the core is put back as a puzzle.
import ./addresses { Credit }
import ./book
import ./filling
import ./helpers { Helper }
import ./history { History }
import ./layer { Layer }
import ./notes
import ./pencil { Guess }
import ./population { Roll }
import ./prose { listed, paragraph }
import ./puzzle { Gap }

// This is opaque because `page` only needs to know that it agrees with each gap's state. If the
// prover looks inside, it gets lost in how a guess is compared with its word.
spec fn goes_back(credit: Credit, layer: Layer, guesses: [Guess], asked: [Helper]) -> Bool {
  opaque
  puzzle.was_guessed(credit, guesses) or puzzle.was_asked_for(credit, layer, asked)
}

pub fn page(
  history: History,
  year_number: Int,
  guesses: [Guess],
  asked: [Helper],
  with_initials: Bool,
) -> Text uses nothing {
  require 1 <= year_number <= history.years.size

  // This year's layer is drawn once. The words that go back into it are just those that were
  // guessed or asked for, and the hints are made from just the others. It has initials just when
  // they're wanted.
  spec layer = history.years[year_number - 1].layer
  claim filling.draw.calls.size == 1 and hints.calls.size == 1
  claim before filling.draw(_, drawn, restored, has_initials) {
    drawn == layer
      and has_initials == with_initials
      and restored
        == addresses.credits(layer).filter(credit => goes_back(credit, layer, guesses, asked))
  }

  claim before hints(loose, _) {
    loose == addresses.credits(layer).filter(credit => not goes_back(credit, layer, guesses, asked))
  }

  // Nothing is given away to a solver who has neither guessed nor asked.
  claim before filling.draw(_, _, restored, _) {
    if guesses.is_empty() and asked.is_empty() { restored.is_empty() }
  }

  year = history.years[year_number - 1]
  gaps = puzzle.solve(year.layer, guesses, asked)

  // The code filters gaps by their state, and the claims filter credits by `goes_back`. This step
  // tells the prover that the two agree, which it doesn't find by itself.
  prove every gap in gaps {
    (gap.state is not :loose) == goes_back(gap.credit, layer, guesses, asked)
  }

  parts: List<Text> = [
    book.subtitle(history),
    filling.draw(year.number, year.layer, puzzle.restored(gaps), with_initials)
      + notes.note_in_book(history, year),
    marks(guesses, gaps, history.roll),
    hints(puzzle.loose(gaps), history.roll),
    tally(gaps),
  ]

  parts.filter(part => not part.is_empty()).join("\n")
}

fn marks(guesses: [Guess], gaps: [Gap], roll: Roll) -> Text {
  var text = ""
  for at, guess in guesses {
    gap = gaps.first_where(gap => guess.points_into(gap.credit)) else {
      text.add("{guess.address} {guess.word}: no gap there\n")
      continue
    }

    if gap.last_guess != at { continue }
    verdict = if gap.state is :pencilled {
      "right, eaten by {roll.pigs[gap.credit.pig]}"
    } else {
      "wrong"
    }

    text.add("{gap.credit.address()} {guess.word}: {verdict}\n")
  }

  text
}

// Lists the loose words and their eaters, each in an order that doesn't tell where a word goes.
fn hints(loose: [Credit], roll: Roll) -> Text {
  if loose.is_empty() { return "" }

  var text = "Loose words, by width:\n"
  words = loose.map(credit => credit.word.text).sorted_by(word => (word.size, word[..]))
  for alike in words.chunks_by(word => word.size) {
    text.add(paragraph("{alike[0].size}".pad_start(4) + ": ", alike.join(" ")))
  }

  var eaters = loose.map(credit => credit.pig).sorted()
  eaters.dedup()
  text + paragraph("", "Still to ask: {listed(eaters.map(pig => roll.pigs[pig]))}.")
}

fn tally(gaps: [Gap]) -> Text {
  pencilled = gaps.count(gap => gap.state is :pencilled)
  given = gaps.count(gap => gap.state is :given_back)
  loose = gaps.count(gap => gap.state is :loose)
  ending = if loose == 0 { " The year is whole." } else { "" }
  "Eaten {gaps.size}, pencilled {pencilled}, given back {given}, loose {loose}.{ending}\n"
}
