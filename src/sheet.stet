// A worksheet, on which one year of the core is put back as a puzzle.
import ./book
import ./core { Credit }
import ./history { History }
import ./notes
import ./population { Roll }
import ./prose { listed, paragraph }

pub fn page(history: History, year_number: Int) -> Text uses nothing {
  require 1 <= year_number <= history.years.size

  year = history.years[year_number - 1]
  loose = core.credits(year.layer)
  parts: List<Text> = [
    book.subtitle(history),
    core.draw_filled(year.number, year.layer, []) + notes.note_in_book(history, year),
    hints(loose, history.roll),
    tally(loose),
  ]

  parts.filter(part => not part.is_empty()).join("\n")
}

// Lists the loose words and their eaters, each in an order that doesn't tell where a word goes.
fn hints(loose: [Credit], roll: Roll) -> Text {
  if loose.is_empty() { return "" }

  var text = "Loose words, by width:\n"
  words = loose.map(credit => credit.word.text).sorted_by(word => (word.size, word[..]))
  for alike in words.chunks_by(word => word.size) {
    text.add(paragraph("{alike[0].size}".pad_start(4) + ": ", alike.join(" ")))
  }

  var eaters = loose.map(credit => credit.pig).sorted()
  eaters.dedup()
  text + paragraph("", "Still to ask: {listed(eaters.map(pig => roll.pigs[pig]))}.")
}

fn tally(loose: [Credit]) -> Text {
  ending = if loose.is_empty() { " The year is whole." } else { "" }
  "Eaten {loose.size}, pencilled 0, given back 0, loose {loose.size}.{ending}\n"
}
