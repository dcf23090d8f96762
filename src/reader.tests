// A reader with a pencil, who has the printed book and knows nothing of the program.

pub data MudLine { month: Text, ground: Text, starts_fall: Bool, text: Text }
pub data PrintedYear { lines: List<MudLine> = [], paragraphs: List<Text> = [] }
pub data Bite { year: Int, line: Int, column: Int, word: Text }
pub data PrintedLife { heading: Text, story: Text = "", bites: List<Bite> = [] }

pub data Reading {
  chart: Map<Text, (Int, Int)>,  // each ground's column and row
  years: Map<Int, PrintedYear>,
  lives: List<PrintedLife>,
}

// A life's heading is its name in capitals.
pub fn PrintedLife.name(self) -> Text { @heading[..1] + @heading[1..].lower_ascii() }

// Puts text that was wrapped and indented back on one line.
pub fn unwrapped(text: Str) -> Text { text.words().list().join(" ") }

pub fn number(text: Str) -> Int { text.to_int() else panic("not a number: {text}") }

// Reads a number that may be spelled out.
pub fn amount(text: Str) -> Int {
  spelled = "no one two three four five six seven eight nine ten eleven twelve".words().list()
  spelled.find(text) else number(text)
}

// Splits running text into sentences, without their full stops.
pub fn sentences_in(text: Str) -> List<Text> {
  var found = List<Text>()
  for sentence in text.trim().trim_suffix(".").split_text(". ") { found.push(sentence) }
  found
}

// If the whole text fits the pattern, returns what stands in the place of each *.
pub fn blanks(text: Str, pattern: Str) -> List<Text>? {
  pieces = pattern.split('*').list()
  var found = List<Text>(), rest = try text.strip_prefix(pieces[0])
  rest = try rest.strip_suffix(pieces[pieces.size - 1])
  for piece in pieces[1..pieces.size - 1] {
    (blank, after) = rest.cut_text(piece)
    found.push(blank)
    rest = try after
  }

  found.push(rest)
  found
}

pub fn between(text: Str, start: Str, end: Str) -> Text {
  (_, some(rest)) = text.cut_text(start) else panic("no '{start}' in: {text}")
  rest.cut_text(end).0
}

// Returns the blocks of a part of the book, which blank lines separate.
fn blocks(part: Str) -> List<Text> {
  var found = List<Text>()
  for block in part.split_text("\n\n") { found.push(block) }
  found
}

pub fn read_book(book: Str) -> Reading {
  var reading = Reading { chart: Map(), years: Map(), lives: [] }
  for row, line in book.lines().filter(line => line.starts_with("|")) {
    for column, cell in line[1..line.size - 1].split('|').list() {
      reading.chart[cell.trim()] = (column, row)
    }
  }

  for block in blocks(between(book, "THE CORE =", "THE LIVES =")) {
    if block.starts_with("YEAR ") {
      reading.years[number(between(block, "YEAR ", " "))] = read_year(block)
    }
  }

  // The heading and the key come before the lives.
  for block in blocks(between(book, "THE LIVES =", "\n\nIn all, "))[2..] {
    reading.lives.push(read_life(block))
  }

  reading
}

fn read_year(block: Str) -> PrintedYear {
  var year = PrintedYear {}, month = "", ground = ""
  (mud, some(note)) = block.cut_text("--+\n") else panic("a layer has no floor")
  for line in mud.lines().filter(line => line.ends_with("|")) {
    expect line[19] == 'a' + u8(year.lines.size)
    starts_fall = line[0] != ' '
    if starts_fall {
      month = line[..3]
      ground = line[4..19].trim()
    }

    year.lines.push(MudLine { month, ground, starts_fall, text: between(line, "| ", " |") })
  }

  for paragraph in note.split_text("\n  - ") { year.paragraphs.push(unwrapped(paragraph)) }

  year
}

fn read_life(block: Str) -> PrintedLife {
  lines = block.lines()
  var life = PrintedLife { heading: lines[0] }, year = 0
  for line in lines[1..] {
    if not line.starts_with("    ") {
      life.story.add(line[1..])
      continue
    }

    for pair in line.words().list().chunks(2) {
      if pair[0] == "year" {
        year = number(pair[1])
      } else {
        life.bites.push(Bite {
          year,
          line: Int(pair[0][0] - 'a'),
          column: number(pair[0][1..]),
          word: pair[1],
        })
      }
    }
  }

  life
}

// Counts the words that the lives list for each year. A year that lost none is left out.
pub fn Reading.words_lost(self) -> Map<Int, Int> {
  var lost = Map<Int, Int>()
  for life in @lives {
    for bite in life.bites { lost.increment(bite.year) }
  }

  lost
}

// Writes every eaten word into its gap. It fails if a word would cover anything, or touch another.
pub fn Reading.pencil_in(edit self) {
  for life in @lives {
    for bite in life.bites {
      edit year = @years.get(bite.year) else panic("no such year")
      edit line = year.lines[bite.line]
      start = bite.column - 1
      end = start + bite.word.size
      expect " {line.text} "[start..end + 2].is_blank()
      line.text = line.text[..start] + bite.word + line.text[end..]
    }
  }
}

// Returns each fall's text, from the top down. A gap shows as extra spaces.
pub fn PrintedYear.falls(self) -> List<Text> {
  var falls = List<Text>()
  for line in @lines {
    if line.starts_fall { falls.push("") } else { falls[falls.size - 1].add(" ") }
    falls[falls.size - 1].add(line.text.trim_end())
  }

  falls
}
