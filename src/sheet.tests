// These tests hold a sheet to one that's made by hand, from the printed book and the rules in
// README.md and NOTES.md.
import ./book { printed }
import ./helpers
import ./history
import ./pencil
import ./reader { between, read_book }

// A gap, as the lives tell of it.
data Hole { letter: Char, column: Int, word: Text, eater: Text }
data Scribble { letter: Char, column: Int, word: Text }

// Returns a year's gaps in the order of the lives.
fn holes_in(text: Str, year: Int) -> List<Hole> {
  read_book(text).lives.flat_map(life => {
    life.bites.filter(bite => bite.year == year).map(bite => Hole {
      letter: Char('a' + u8(bite.line)),
      column: bite.column,
      word: bite.word,
      eater: life.name(),
    })
  })
}

fn Scribble.is_in(self, hole: Hole) -> Bool {
  @letter == hole.letter and 0 <= @column - hole.column < hole.word.size
}

fn bare(word: Str) -> Text {
  var letters = ""
  for char in word.upper_ascii().chars {
    letters.push_char(if char is '’' | '‘' { '\'' } else { char })
  }

  while letters.ends_with(",") or letters.ends_with(".") { _ = letters.pop() }
  letters
}

fn wrapped(lead: Str, text: Str) -> Text {
  var done = "", line = ""
  line.add(lead)
  for at, word in text.words().list() {
    if at > 0 and line.size + 1 + word.size > 79 {
      done.add(line + "\n")
      line = " ".repeat(lead.size)
    } else if at > 0 {
      line.add(" ")
    }

    line.add(word)
  }

  done + line + "\n"
}

fn hints_by_hand(loose: [Hole]) -> Text {
  var text = "Loose words, by width:\n", eaters = List<Text>()
  for width in 1..80 {
    words = loose.map(hole => hole.word).filter(word => word.size == width).sorted()
    lead = if width < 10 { "   {width}: " } else { "  {width}: " }
    if words.size > 0 { text.add(wrapped(lead, words.join(" "))) }
  }

  for hole in loose { eaters.push_unique(hole.eater) }
  last = eaters.pop() else panic("no word is loose")
  names = if eaters.is_empty() { last } else { "{eaters.join(", ")} and {last}" }
  text + wrapped("", "Still to ask: {names}.")
}

// `givers` are the sea pigs who give their words back.
fn by_hand(
  text: Str,
  year: Int,
  scribbles: [Scribble],
  givers: [Text],
  with_initials: Bool,
) -> Text {
  holes = holes_in(text, year)
  var marks_made = "", right = List<Hole>()
  for at, scribble in scribbles {
    hole = holes.first_where(hole => scribble.is_in(hole)) else {
      marks_made.add("{scribble.letter}{scribble.column} {scribble.word}: no gap there\n")
      continue
    }

    if scribbles[at + 1..].any(later => later.is_in(hole)) { continue }
    marks_made.add("{hole.letter}{hole.column} {scribble.word}: ")
    is_right = bare(scribble.word) == bare(hole.word)
    marks_made.add(if is_right { "right, eaten by {hole.eater}\n" } else { "wrong\n" })
    if is_right { right.push(hole) }
  }

  given = holes.filter(hole => not right.has(hole) and givers.has(hole.eater))
  loose = holes.filter(hole => not right.has(hole) and not given.has(hole))
  var drawing = "YEAR {year} " + between(text, "\nYEAR {year} ", "\n\n") + "\n"
  for hole in holes {
    start = drawing.cut_text(" {hole.letter} | ").0.size + 4 + hole.column
    end = start + hole.word.size
    expect drawing[start..end].is_blank()
    filling = if loose.has(hole) { "_".repeat(hole.word.size) } else { hole.word }
    drawing = drawing[..start] + filling + drawing[end..]
    if with_initials and loose.has(hole) and hole.word.bytes.count(byte => byte.is_letter()) > 1 {
      letter = hole.word.bytes.first_where(byte => byte.is_letter()) else panic("it has no letter")
      drawing = drawing[..start] + "{Char(letter)}" + drawing[start + 1..]
    }
  }

  var sheet = "{text.lines()[1]}\n\n{drawing}\n"
  if scribbles.size > 0 { sheet.add(marks_made + "\n") }
  if loose.size > 0 { sheet.add(hints_by_hand(loose) + "\n") }
  sheet.add(
    "Eaten {holes.size}, pencilled {right.size}, given back {given.size}, loose {loose.size}."
  )
  sheet + if loose.is_empty() { " The year is whole.\n" } else { "\n" }
}

type Span = Int where 1 <= it <= 12
type Spelling = exact | capitals | no_stop | more_stops | curled | next_gaps_word

// A guess is aimed at a gap, or at the mark just before or after it.
data Attempt { gap: u8, mark: u8, spelling: Spelling }
type Request = everyone | pig(u8) | herd(u8)

fn Attempt.scribble(self, holes: [Hole]) -> Scribble {
  if holes.is_empty() { return Scribble { letter: 'a', column: @mark, word: "clay" } }

  hole = holes[@gap % holes.size]
  word = match @spelling {
    :exact => hole.word
    :capitals => hole.word.upper_ascii()
    :no_stop => bare(hole.word).lower_ascii()
    :more_stops => hole.word + ".,"
    :curled => hole.word.replace("'", "’")
    :next_gaps_word => holes[(Int(@gap) + 1) % holes.size].word
  }

  Scribble { letter: hole.letter, column: hole.column - 1 + @mark % (hole.word.size + 2), word }
}

// Returns the name to ask for, and the sea pigs who answer to it.
fn Request.name_and_givers(self, past: History, year: Int) -> (Text, List<Text>) {
  pigs = past.roll.pigs
  match self {
    :everyone => ("all", pigs)
    :pig(number) => (pigs[number % pigs.size], [pigs[number % pigs.size]])
    :herd(number) => {
      herd = number % past.roll.herds.size
      trails = past.years[year - 1].layer.trails.filter(trail => trail.herd == herd)
      (past.roll.herds[herd], trails.flat_map(trail => trail.members.map(pig => pigs[pig])))
    }
  }
}

fn check_sheet(past: History, text: Str, year: Int, attempts: [Attempt], requests: [Request]) {
  holes = holes_in(text, year)
  scribbles = attempts.map(attempt => attempt.scribble(holes))
  guesses = pencil.parse(scribbles.map(one => "{one.letter}{one.column} {one.word}").join("\n"))
  answers = requests.map(request => request.name_and_givers(past, year))
  asked = answers.flat_map(((name, _)) => helpers.find(name, past.roll))
  givers = answers.flat_map(((_, pigs)) => pigs)
  for with_initials in [false, true] {
    expect page(past, year, guesses, asked, with_initials)
      == by_hand(text, year, scribbles, givers, with_initials)
  }
}

test "a sheet is what a reader would make from the book" (
  seed: Int,
  span: Span,
  pick: u8,
  attempts: List<Attempt>,
  requests: List<Request>,
) {
  past = history.simulate(seed, span)
  check_sheet(past, printed(past), 1 + pick % span, attempts, requests)
}

test "every year of a core has its own note, and each herd gives back its own words" {
  past = history.simulate(11, 12)
  text = printed(past)
  for year in 1..=12 {
    for herd in 0..past.roll.herds.size { check_sheet(past, text, year, [], [:herd(u8(herd))]) }
  }
}

test "the greatest feast can be solved by guessing alone" (seed: Int, span: Span) {
  past = history.simulate(seed, span)
  year = past.greatest_feast().number
  holes = holes_in(printed(past), year)
  guesses = pencil.parse(holes.map(hole => "{hole.letter}{hole.column} {hole.word}").join("\n"))
  sheet = page(past, year, guesses, [], with_initials: false)
  expect not sheet.has('_')
  expect sheet.ends_with("pencilled {holes.size}, given back 0, loose 0. The year is whole.\n")
}

test "long lists of loose words and of their eaters wrap at 79 columns" {
  past = history.simulate(2, 150)
  text = printed(past)
  feast = past.greatest_feast().number
  check_sheet(past, text, feast, [], [])
  check_sheet(past, text, 150, [], [])

  credits = addresses.credits(past.greatest_feast().layer)
  holes = holes_in(text, feast)
  thrice = hints(credits + credits + credits, past.roll)
  expect thrice == hints_by_hand(holes + holes + holes) and thrice.contains("\n      ")
}
