// These tests hold the printed book to the spec's promises.
import ./census { check_census }
import ./history
import ./reader { Reading, amount, between, read_book }
import ./travels { check_travels, grounds_in }

type Span = Int where 1 <= it <= 25

pub fn printed(past: History) -> Text {
  var bytes = List<u8>()
  write(past, piece => bytes.extend(piece))
  bytes.into_text() else panic("the book isn't text")
}

fn check_words(past: History) {
  book = printed(past)
  var reading = read_book(book)
  in_mud = reading.years.values().sum(year => year.lines.sum(line => line.text.words().count()))
  eaten = reading.lives.sum(life => life.bites.size)
  ending = book.last_bytes(200).replace("\n", " ")
  expect ending.contains("{in_mud + eaten} words fell. The sea pigs ate {eaten}, and {in_mud} are")

  reading.pencil_in()
  expect reading.years.size == past.years.size
  for year in past.years {
    fallen = year.layer.falls.reversed().map(fall => fall.words.map(word => word.text).join(" "))
    expect reading.years.get(year.number)?.falls() == fallen
  }
}

// The book could agree with itself, and still not be what happened.
fn check_against_record(reading: Reading, past: History) {
  for year in past.years {
    page = reading.years[year.number]
    expect page.paragraphs[0].starts_with("Current from the {year.layer.current.source}. ")

    labels = page.lines.filter(line => line.starts_fall).map(line => (line.month, line.ground))
    expect labels.reversed()
      == year.layer.falls.map(fall => (copy fall.month.title[..3], fall.place.name()))

    expect page.paragraphs[1..].map(text => grounds_in(text.cut('.').0, reading))
      == year.layer.trails.map(trail => trail.path.map(place => place.name()))
  }

  var credited = Map<(Int, Text), List<Text>>(), listed = Map<(Int, Text), List<Text>>()
  for year in past.years {
    for word in year.layer.falls.reversed().flat_map(fall => fall.words) {
      eater = word.eater else continue
      name = past.roll.pigs[eater.pig].upper_ascii()
      credited.get_or_insert((year.number, name), []).push(word.text)
    }
  }

  for life in reading.lives {
    for bite in life.bites {
      listed.get_or_insert((bite.year, life.heading), []).push(bite.word)
    }
  }

  expect listed == credited
}

fn check_tallies(reading: Reading) {
  lost = reading.words_lost()
  for year, page in reading.years {
    remark = page.paragraphs[0]
    eaten = lost.get(year) else {
      expect not remark.contains(" remain.")
      continue
    }

    left = page.lines.sum(line => line.text.words().count())
    expect amount(between(remark, "Of ", " words, ")) == left + eaten
    expect amount(between(remark, " words, ", " remain.")) == left
  }
}

test "the lives fill every gap exactly once, and give back all that fell" (seed: Int, span: Span) {
  check_words(history.simulate(seed, span))
}

test "the notes and the lives agree on where every herd walked and ate" (seed: Int, span: Span) {
  check_travels(read_book(printed(history.simulate(seed, span))))
}

test "the notes and the lives tell of the same sea pigs and crabs" (seed: Int, span: Span) {
  check_census(read_book(printed(history.simulate(seed, span))))
}

test "the book has the record's currents, falls, routes and eaters" (seed: Int, span: Span) {
  past = history.simulate(seed, span)
  check_against_record(read_book(printed(past)), past)
}

test "a note counts the words that fell, and those still in the mud" (seed: Int, span: Span) {
  check_tallies(read_book(printed(history.simulate(seed, span))))
}

test "the year that lost the most reads only four words" (seed: Int, span: Span) {
  reading = read_book(printed(history.simulate(seed, span)))
  lost = reading.words_lost()
  most = lost.values().max() else panic("nothing was eaten")
  for year, count in lost {
    if count < most { continue }
    left = reading.years.get(year)?.lines else panic("no such year")
    expect left.map(line => line.text.trim()).join("") == "and then, slowly, the"
  }
}

test "the book is plain text that fits the page" (seed: Int, span: Span) {
  book = printed(history.simulate(seed, span))
  expect book.is_ascii() and not book.bytes.any(byte => "[]$".has(byte))
  expect book.lines().all(line => line.size <= 79)
}

test "a history long enough to run out of names still adds up" {
  past = history.simulate(2, 300)
  check_words(past)
  reading = read_book(printed(past))
  check_travels(reading)
  check_census(reading)
  check_tallies(reading)
  check_against_record(reading, past)
}

test "the title gives the seed and the number of years" {
  expect printed(history.simulate(-4, 1)).lines()[1]
    == "Core no. -4, being 1 year of the deep seabed"
  expect printed(history.simulate(9, 3)).lines()[1]
    == "Core no. 9, being 3 years of the deep seabed"
}

fn story_of(heading: Str, seed: Int, years: Int = 40) -> Text {
  lives = read_book(printed(history.simulate(seed, years))).lives
  lives.first_where(life => life.heading == heading)?.story else panic("there's no {heading}")
}

test "a sea pig that never tasted a word isn't remembered for chewing" {
  story = story_of("MARJORAM", 18)
  expect story.contains("never tasted a word") and not story.contains("Chewed")
}

// A habit of following that said "always" or "only" would be false of these two.
test "a sea pig that led a herd, or walked alone, isn't said to have only followed" {
  petunia = story_of("PETUNIA", 8)
  expect petunia.contains("Led away") and petunia.contains("Was often last")
  expect not petunia.contains("always")

  // Osric was the last of his herd, and walked on from Worm Script to Far Pillow by himself.
  osric = story_of("OSRIC", 26)
  expect osric.contains("Liked to step in the footprints of others") and not osric.contains("only")
}

test "only a sea pig that walked in company has a habit that needs it" {
  expect story_of("SILAS", 803).contains("Had no peculiarities")  // His one step was taken alone.
  expect story_of("PETUNIA", 8).contains("Was often last")
}

test "a sea pig that only ever walked in a pair didn't like to be in the middle" {
  expect story_of("TRIFLE", 131).contains("Had no peculiarities")

  // Cuthbert stood still in a herd of five, and then walked in a pair.
  expect story_of("CUTHBERT", 2056, years: 6).contains("Had no peculiarities")
}
