// Draws a year's layer for a worksheet, with something in every gap.
import ./addresses { Credit }
import ./core { Row }
import ./layer { Layer }
import ./layout { Line, lay_out }
import ./mud { Word }

// The `restored` words are back in their gaps, and the other gaps are filled with underscores. With
// initials, those that are wider than one mark begin with their word's first letter instead.
pub fn draw(year_number: Int, layer: Layer, restored: [Credit], with_initials: Bool) -> Text {
  claim result.bytes == core.drawing_of(year_number, filled_rows(layer, restored, with_initials))

  core.draw_rows(year_number, filled_rows(layer, restored, with_initials))
}

fn filled_rows(layer: Layer, restored: [Credit], with_initials: Bool) -> List<Row> {
  claim result.size == lay_out(layer).size
  claim every index, row in result {
    is_filling(row, lay_out(layer)[index], index, restored, with_initials)
  }

  // Whatever hints it has, a loose word is never drawn whole: its gap has an underscore.
  claim every index, line in lay_out(layer) {
    every at, word in line.words() {
      if word.eater is not none and not has_address(restored, index, line.column_of(at)) {
        result[index].cells[at].bytes.has('_')
      }
    }
  }

  lines = lay_out(layer)
  List.filled_by(lines.size, index => fill(lines[index], index, restored, with_initials))
}

// Each cell shows the word that fell there, if that's uneaten or its address is among the restored,
// and otherwise just as many underscores, but for the initial of a word that has more than one
// character.
spec fn is_filling(
  row: Row,
  line: Line,
  index: Int,
  restored: [Credit],
  with_initials: Bool,
) -> Bool {
  row.fits(line) and every at, word in line.words() {
    shows(row.cells[at], word, has_address(restored, index, line.column_of(at)), with_initials)
  }
}

spec fn has_address(credits: [Credit], line: Int, column: Int) -> Bool {
  any credit in credits { credit.line == line and credit.column == column }
}

spec fn shows(cell: Str, fallen: Word, is_restored: Bool, with_initials: Bool) -> Bool {
  if fallen.eater is none or is_restored {
    cell == fallen.text
  } else {
    every at, byte in cell.bytes {
      byte == if with_initials and at == 0 and fallen.text.size > 1 { fallen.text[0] } else { '_' }
    }
  }
}

fn fill(line: Line, index: Size, restored: [Credit], with_initials: Bool) -> Row {
  proved require line.has_true_columns()
  claim is_filling(result, line, index, restored, with_initials)

  cells = line.slots.map(slot => {
    is_restored = restored.any(credit => credit.line == index and credit.column == slot.column)
    is_loose = slot.word.eater is not none and not is_restored
    if is_loose { masked(slot.word.text, with_initials) } else { slot.word.text }
  })

  Row { label: line.label, cells }
}

// What stands in a loose word's gap: ______ for "plums.", or p_____ with initials. A word of one
// letter has no initial, since that would be all of it.
fn masked(word: Str, with_initials: Bool) -> Text {
  claim result.size == word.size
  claim if word.size > 0 { result[word.size - 1] == '_' }

  has_initial = with_initials and word.size > 1
  if has_initial { word[..1] + "_".repeat(word.size - 1) } else { "_".repeat(word.size) }
}
