// Draws a year's layer as a slice of the core, with the newest fall on top.
import ./layer { Layer }
import ./mud { PigId, Word }

const margin_width = 19
const mud_width = 54
const ruler = "....:....1....:....2....:....3....:....4....:....5...."

// The first line of each fall has a label, which says when and where it fell.
type Line { label: Text, words: List<Word> }

// The mark of the ruler that a line's word starts under, whether or not it has been eaten.
spec fn Line.column_of(self, at: Int) -> Int {
  require 0 <= at <= @words.size

  1 + @words[..at].sum(word => word.text.size + 1)
}

// Every word that fell, in the order that the core is read.
pub spec fn words_from_top(layer: Layer) -> [Word] {
  layer.falls.reversed().flat_map(fall => fall.words)
}

// Lines are broken by the words as they fell, so eating never moves the ones that are left.
fn lay_out(layer: Layer) -> List<Line> {
  claim result.flat_map(line => line.words) == words_from_top(layer)

  var lines = List<Line>()
  for at, fall in reverse layer.falls {
    invariant lines.flat_map(line => line.words)
      == layer.falls[at..].reversed().flat_map(done => done.words)

    spec above = lines.flat_map(line => line.words)
    var line = Line { label: "{fall.month.title[..3]} {fall.place.name()}", words: [] }, used = 0
    for position, word in fall.words {
      invariant lines.flat_map(done => done.words) + line.words == above + fall.words[..position]

      if used + word.text.size > mud_width {
        lines.push(line)
        line = Line { label: "", words: [] }
        used = 0
      }

      line.words.push(word)
      used += word.text.size + 1
    }

    lines.push(line)
  }

  lines
}

fn line_letter(index: Size) -> Char {
  // No two lines share a letter, or an address could name two gaps.
  claim Int(result) == 'a' + index

  Char("abcdefghijklmnopqrstuvwxyz"[index])
}

fn Line.mud(self) -> Text {
  // Each word, or its gap, starts at its column, with a space before the next.
  claim result.size == max(@column_of(@words.size) - 2, 0)
  claim every at, word in @words {
    appears_at(result.bytes, word.remains().bytes, @column_of(at) - 1)
  }

  claim every at in 1..@words.size { result[@column_of(at) - 2] == ' ' }

  @words.map(word => word.remains()).join(" ")
}

fn Line.row(self, index: Size) -> Text {
  claim result.contains("{line_letter(index)} | {@mud()}")

  "{@label.pad_end(margin_width)}{line_letter(index)} | {@mud().pad_end(mud_width)} |\n"
}

fn top_edge(year_number: Int) -> Text {
  "YEAR {year_number}".pad_end(margin_width) + "  +-{ruler}-+\n"
}

fn bottom_edge() -> Text {
  " ".repeat(margin_width) + "  +-" + "-".repeat(mud_width) + "-+\n"
}

pub fn draw(year_number: Int, layer: Layer) -> Text {
  // Between the edges is each line, once and in order, beside the letter that its addresses have.
  claim result.bytes
    == top_edge(year_number).bytes
      + range_list(0, lay_out(layer).size).flat_map(at => lay_out(layer)[at].row(at).bytes)
      + bottom_edge().bytes

  draw_lines(year_number, lay_out(layer))
}

fn draw_lines(year_number: Int, lines: [Line]) -> Text {
  claim result.bytes
    == top_edge(year_number).bytes
      + range_list(0, lines.size).flat_map(at => lines[at].row(at).bytes)
      + bottom_edge().bytes

  var drawing = top_edge(year_number)
  spec top = drawing.bytes
  for index, line in lines {
    invariant drawing.bytes == top + range_list(0, index).flat_map(at => lines[at].row(at).bytes)

    drawing.add(line.row(index))
  }

  drawing + bottom_edge()
}

// An eaten word, and where its gap is. Lines count from 0, and columns from 1, as the ruler does.
pub data Credit { pig: PigId, word: Word, line: Size, column: Int }

// Such as b14, for line b and column 14 of the ruler.
pub fn Credit.address(self) -> Text { "{line_letter(@line)}{@column}" }

spec fn Credit.comes_before(self, other: Credit) -> Bool {
  @line < other.line or (@line == other.line and @column < other.column)
}

spec fn Credit.points_at_its_word(self, lines: [Line]) -> Bool {
  @line < lines.size and any at, word in lines[@line].words {
    word == @word and @column == lines[@line].column_of(at)
  }
}

pub fn credits(layer: Layer) -> List<Credit> {
  // Each eaten word is credited once, to its eater, and no other word is.
  claim result.map(credit => credit.word)
    == words_from_top(layer).filter(word => word.eater is not none)
  claim every credit in result { credit.word.eater?.pig == credit.pig }

  // Each credit has the address of its own gap, and no two have the same.
  claim every credit in result { credit.points_at_its_word(lay_out(layer)) }
  claim every later, credit in result {
    every earlier in 0..later { result[earlier].comes_before(credit) }
  }

  lines = lay_out(layer)
  var found = List<Credit>()
  for index, line in lines {
    invariant found.map(credit => credit.word)
      == lines[..index].flat_map(done => done.words).filter(word => word.eater is not none)
    invariant every credit in found { credit.line < index and credit.points_at_its_word(lines) }

    spec above = found.map(credit => credit.word)
    var column = 1
    for at, word in line.words {
      invariant column == line.column_of(at)
      invariant found.map(credit => credit.word)
        == above + line.words[..at].filter(done => done.eater is not none)

      if word.eater is some(eater) {
        found.push(Credit { pig: eater.pig, word, line: index, column })
      }

      column += word.text.size + 1
    }
  }

  found
}

// Draws a layer for a worksheet. The `restored` words are back in their gaps, and the other gaps
// are filled with underscores. With initials, those that are wider than one mark begin with their
// word's first letter instead.
pub fn draw_filled(
  year_number: Int,
  layer: Layer,
  restored: [Credit],
  with_initials: Bool,
) -> Text {
  // Between the edges is each filled line, once and in order.
  spec lines = filled_lines(layer, restored, with_initials)
  claim result.bytes
    == top_edge(year_number).bytes
      + range_list(0, lines.size).flat_map(at => lines[at].row(at).bytes)
      + bottom_edge().bytes

  draw_lines(year_number, filled_lines(layer, restored, with_initials))
}

fn filled_lines(layer: Layer, restored: [Credit], with_initials: Bool) -> List<Line> {
  claim result.size == lay_out(layer).size
  claim every index, line in result {
    line.is_filling_of(lay_out(layer)[index], index, restored, with_initials)
  }

  // Whatever hints it has, a loose word is never drawn whole: its gap has an underscore.
  claim every index, fallen in lay_out(layer) {
    every at, word in fallen.words {
      if word.eater is not none and not has_address(restored, index, fallen.column_of(at)) {
        result[index].words[at].text.bytes.has('_')
      }
    }
  }

  var lines = lay_out(layer)
  for index, edit line in lines { line.fill(index, restored, with_initials) }
  lines
}

// Each place on the line shows the word that fell there, if that's uneaten or its address is among
// the restored, and otherwise just as many underscores, but for the initial of a word that has
// more than one character.
spec fn Line.is_filling_of(
  self,
  fallen: Line,
  index: Int,
  restored: [Credit],
  with_initials: Bool,
) -> Bool {
  @label == fallen.label and @words.size == fallen.words.size and every at, word in fallen.words {
    shows(@words[at], word, has_address(restored, index, fallen.column_of(at)), with_initials)
  }
}

spec fn has_address(credits: [Credit], line: Int, column: Int) -> Bool {
  any credit in credits { credit.line == line and credit.column == column }
}

spec fn shows(drawn: Word, fallen: Word, is_restored: Bool, with_initials: Bool) -> Bool {
  drawn.eater is none
    and drawn.text.size == fallen.text.size
    and if fallen.eater is none or is_restored {
      drawn.text == fallen.text
    } else {
      every at, byte in drawn.text.bytes {
        byte
          == if with_initials and at == 0 and fallen.text.size > 1 { fallen.text[0] } else { '_' }
      }
    }
}

// Replaces each eaten word with what's to be drawn in its gap.
fn Line.fill(edit self, index: Size, restored: [Credit], with_initials: Bool) {
  claim @is_filling_of(old self, index, restored, with_initials)

  var column = 1
  for at, edit word in @words {
    invariant column == (old self).column_of(at)

    width = word.text.size
    is_restored = restored.any(credit => credit.line == index and credit.column == column)
    if word.eater is not none and not is_restored { word.text = blank(word.text, with_initials) }
    word.eater = none
    column += width + 1
  }
}

// What stands in a loose word's gap: ______ for "plums.", or p_____ with initials. A word of one
// letter has no initial, since that would be all of it.
fn blank(word: Str, with_initials: Bool) -> Text {
  has_initial = with_initials and word.size > 1
  if has_initial { word[..1] + "_".repeat(word.size - 1) } else { "_".repeat(word.size) }
}
