// Draws a year's layer as a slice of the core, with the newest fall on top.
import ./layer { Layer }
import ./mud { PigId, Word }

const margin_width = 19
const mud_width = 54
const ruler = "....:....1....:....2....:....3....:....4....:....5...."

// A word, and the mark of the ruler that it starts under, whether or not it has been eaten.
data Slot { word: read Word, column: Int }

// The first line of each fall has a label, which says when and where it fell.
data Line { label: Text, slots: List<Slot> }

spec fn Line.words(self) -> [Word] { @slots.map(slot => slot.word) }

// Where a word belongs, going by the widths of those before it and a space after each.
spec fn Line.column_of(self, at: Int) -> Int {
  require 0 <= at <= @slots.size

  1 + @slots[..at].sum(slot => slot.word.text.size + 1)
}

spec fn Line.has_true_columns(self) -> Bool {
  every at, slot in @slots { slot.column == @column_of(at) }
}

// Every word that fell, in the order that the core is read.
pub spec fn words_from_top(layer: Layer) -> [Word] {
  layer.falls.reversed().flat_map(fall => fall.words)
}

// Lines are broken by the words as they fell, so eating never moves the ones that are left.
fn lay_out(layer: Layer) -> List<Line> {
  claim result.flat_map(line => line.words()) == words_from_top(layer)
  claim every line in result { line.has_true_columns() }

  var lines = List<Line>()
  for at, fall in reverse layer.falls {
    invariant lines.flat_map(line => line.words())
      == layer.falls[at..].reversed().flat_map(done => done.words)

    spec above = lines.flat_map(line => line.words())
    var line = Line { label: "{fall.month.title[..3]} {fall.place.name()}", slots: [] }, used = 0
    for position, word in fall.words {
      invariant lines.flat_map(done => done.words()) + line.words()
        == above + fall.words[..position]
      invariant line.has_true_columns() and used + 1 == line.column_of(line.slots.size)

      if used + word.text.size > mud_width {
        lines.push(line)
        line = Line { label: "", slots: [] }
        used = 0
      }

      line.slots.push(Slot { word, column: used + 1 })
      used += word.text.size + 1
    }

    lines.push(line)
  }

  lines
}

fn line_letter(index: Size) -> Char {
  // No two lines share a letter, or an address could name two gaps.
  claim Int(result) == 'a' + index

  Char("abcdefghijklmnopqrstuvwxyz"[index])
}

// A line as it's drawn. Each word has a cell, which holds the word or whatever stands in its gap.
data Row { label: Text, cells: List<Text> }

spec fn Row.fits(self, line: Line) -> Bool {
  @label == line.label
    and @cells.size == line.slots.size
    and every at, word in line.words() { @cells[at].size == word.text.size }
}

fn Row.mud(self) -> Text {
  // Each word, or its gap, starts at its column, with a space before the next.
  claim every line: Line {
    if @fits(line) { result.size == max(line.column_of(@cells.size) - 2, 0) }
  }

  claim every line: Line {
    if @fits(line) {
      every at, cell in @cells { appears_at(result.bytes, cell.bytes, line.column_of(at) - 1) }
    }
  }

  claim every line: Line {
    if @fits(line) {
      every at in 1..@cells.size { result[line.column_of(at) - 2] == ' ' }
    }
  }

  @cells.join(" ")
}

fn Row.text(self, index: Size) -> Text {
  claim result.contains("{line_letter(index)} | {@mud()}")

  "{@label.pad_end(margin_width)}{line_letter(index)} | {@mud().pad_end(mud_width)} |\n"
}

fn top_edge(year_number: Int) -> Text {
  "YEAR {year_number}".pad_end(margin_width) + "  +-{ruler}-+\n"
}

fn bottom_edge() -> Text {
  " ".repeat(margin_width) + "  +-" + "-".repeat(mud_width) + "-+\n"
}

// Between the edges is each row, once and in order, beside the letter that its addresses have.
spec fn drawing_of(year_number: Int, rows: [Row]) -> [u8] {
  top_edge(year_number).bytes
    + range_list(0, rows.size).flat_map(at => rows[at].text(at).bytes)
    + bottom_edge().bytes
}

fn draw_rows(year_number: Int, rows: [Row]) -> Text {
  claim result.bytes == drawing_of(year_number, rows)

  var drawing = top_edge(year_number)
  spec top = drawing.bytes
  for index, row in rows {
    invariant drawing.bytes == top + range_list(0, index).flat_map(at => rows[at].text(at).bytes)

    drawing.add(row.text(index))
  }

  drawing + bottom_edge()
}

// Draws a layer as the book has it.
pub fn draw(year_number: Int, layer: Layer) -> Text {
  claim result.bytes == drawing_of(year_number, book_rows(layer))

  draw_rows(year_number, book_rows(layer))
}

fn book_rows(layer: Layer) -> List<Row> {
  // Each line has a row, which shows what remains of each of its words.
  claim result.size == lay_out(layer).size
  claim every index, line in lay_out(layer) {
    result[index].fits(line)
      and every at, word in line.words() { result[index].cells[at] == word.remains() }
  }

  lay_out(layer)
    .map(line => Row { label: line.label, cells: line.slots.map(slot => slot.word.remains()) })
}

// An eaten word, and where its gap is. Lines count from 0, and columns from 1, as the ruler does.
pub data Credit { pig: PigId, word: Word, line: Size, column: Int }

// Such as b14, for line b and column 14 of the ruler.
pub fn Credit.address(self) -> Text { "{line_letter(@line)}{@column}" }

spec fn Credit.comes_before(self, other: Credit) -> Bool {
  @line < other.line or (@line == other.line and @column < other.column)
}

spec fn Credit.points_at_its_word(self, lines: [Line]) -> Bool {
  @line < lines.size and any at, word in lines[@line].words() {
    word == @word and @column == lines[@line].column_of(at)
  }
}

pub fn credits(layer: Layer) -> List<Credit> {
  // Each eaten word is credited once, to its eater, and no other word is.
  claim result.map(credit => credit.word)
    == words_from_top(layer).filter(word => word.eater is not none)
  claim every credit in result { credit.word.eater?.pig == credit.pig }

  // Each credit has the address of its own gap, and no two have the same.
  claim every credit in result { credit.points_at_its_word(lay_out(layer)) }
  claim every later, credit in result {
    every earlier in 0..later { result[earlier].comes_before(credit) }
  }

  lines = lay_out(layer)
  var found = List<Credit>()
  for index, line in lines {
    invariant found.map(credit => credit.word)
      == lines[..index].flat_map(done => done.words()).filter(word => word.eater is not none)
    invariant every credit in found { credit.line < index and credit.points_at_its_word(lines) }

    spec above = found.map(credit => credit.word)
    for at, slot in line.slots {
      invariant found.map(credit => credit.word)
        == above + line.words()[..at].filter(done => done.eater is not none)

      if slot.word.eater is some(eater) {
        found.push(Credit { pig: eater.pig, word: slot.word, line: index, column: slot.column })
      }
    }
  }

  found
}

// Draws a layer for a worksheet. The `restored` words are back in their gaps, and the other gaps
// are filled with underscores. With initials, those that are wider than one mark begin with their
// word's first letter instead.
pub fn draw_filled(
  year_number: Int,
  layer: Layer,
  restored: [Credit],
  with_initials: Bool,
) -> Text {
  claim result.bytes == drawing_of(year_number, filled_rows(layer, restored, with_initials))

  draw_rows(year_number, filled_rows(layer, restored, with_initials))
}

fn filled_rows(layer: Layer, restored: [Credit], with_initials: Bool) -> List<Row> {
  claim result.size == lay_out(layer).size
  claim every index, row in result {
    is_filling(row, lay_out(layer)[index], index, restored, with_initials)
  }

  // Whatever hints it has, a loose word is never drawn whole: its gap has an underscore.
  claim every index, line in lay_out(layer) {
    every at, word in line.words() {
      if word.eater is not none and not has_address(restored, index, line.column_of(at)) {
        result[index].cells[at].bytes.has('_')
      }
    }
  }

  lines = lay_out(layer)
  List.filled_by(lines.size, index => fill(lines[index], index, restored, with_initials))
}

// Each cell shows the word that fell there, if that's uneaten or its address is among the restored,
// and otherwise just as many underscores, but for the initial of a word that has more than one
// character.
spec fn is_filling(
  row: Row,
  line: Line,
  index: Int,
  restored: [Credit],
  with_initials: Bool,
) -> Bool {
  row.fits(line) and every at, word in line.words() {
    shows(row.cells[at], word, has_address(restored, index, line.column_of(at)), with_initials)
  }
}

spec fn has_address(credits: [Credit], line: Int, column: Int) -> Bool {
  any credit in credits { credit.line == line and credit.column == column }
}

spec fn shows(cell: Str, fallen: Word, is_restored: Bool, with_initials: Bool) -> Bool {
  if fallen.eater is none or is_restored {
    cell == fallen.text
  } else {
    every at, byte in cell.bytes {
      byte == if with_initials and at == 0 and fallen.text.size > 1 { fallen.text[0] } else { '_' }
    }
  }
}

fn fill(line: Line, index: Size, restored: [Credit], with_initials: Bool) -> Row {
  proved require line.has_true_columns()
  claim is_filling(result, line, index, restored, with_initials)

  cells = line.slots.map(slot => {
    is_restored = restored.any(credit => credit.line == index and credit.column == slot.column)
    is_loose = slot.word.eater is not none and not is_restored
    if is_loose { masked(slot.word.text, with_initials) } else { slot.word.text }
  })

  Row { label: line.label, cells }
}

// What stands in a loose word's gap: ______ for "plums.", or p_____ with initials. A word of one
// letter has no initial, since that would be all of it.
fn masked(word: Str, with_initials: Bool) -> Text {
  has_initial = with_initials and word.size > 1
  if has_initial { word[..1] + "_".repeat(word.size - 1) } else { "_".repeat(word.size) }
}
