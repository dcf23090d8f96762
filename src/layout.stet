// Breaks a year's layer into the lines of the core, and gives each word its place on them.
import ./layer { Layer }
import ./mud { Word }

pub const mud_width = 54

// A word, and the mark of the ruler that it starts under, whether or not it has been eaten.
pub data Slot { word: read Word, column: Int }

// The first line of each fall has a label, which says when and where it fell.
pub data Line { label: Text, slots: List<Slot> }

pub spec fn Line.words(self) -> [Word] { @slots.map(slot => slot.word) }

// Where a word belongs, going by the widths of those before it and a space after each.
pub spec fn Line.column_of(self, at: Int) -> Int {
  require 0 <= at <= @slots.size

  1 + @slots[..at].sum(slot => slot.word.text.size + 1)
}

pub spec fn Line.has_true_columns(self) -> Bool {
  every at, slot in @slots { slot.column == @column_of(at) }
}

// Every word that fell, in the order that the core is read.
pub spec fn words_from_top(layer: Layer) -> [Word] {
  layer.falls.reversed().flat_map(fall => fall.words)
}

// Lines are broken by the words as they fell, so eating never moves the ones that are left.
pub fn lay_out(layer: Layer) -> List<Line> {
  claim result.flat_map(line => line.words()) == words_from_top(layer)
  claim every line in result { line.has_true_columns() }

  var lines = List<Line>()
  for at, fall in reverse layer.falls {
    invariant lines.flat_map(line => line.words())
      == layer.falls[at..].reversed().flat_map(done => done.words)

    spec above = lines.flat_map(line => line.words())
    var line = Line { label: "{fall.month.title[..3]} {fall.place.name()}", slots: [] }, used = 0
    for position, word in fall.words {
      invariant lines.flat_map(done => done.words()) + line.words()
        == above + fall.words[..position]
      invariant line.has_true_columns() and used + 1 == line.column_of(line.slots.size)

      if used + word.text.size > mud_width {
        lines.push(line)
        line = Line { label: "", slots: [] }
        used = 0
      }

      line.slots.push(Slot { word, column: used + 1 })
      used += word.text.size + 1
    }

    lines.push(line)
  }

  lines
}

pub fn line_letter(index: Size) -> Char {
  // No two lines share a letter, or an address could name two gaps.
  claim Int(result) == 'a' + index

  Char("abcdefghijklmnopqrstuvwxyz"[index])
}
