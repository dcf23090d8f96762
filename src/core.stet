// Draws a year's layer as a slice of the core, with the newest fall on top.
import ./layer { Layer }
import ./mud { PigId, Word }

const margin_width = 19
const mud_width = 54
const ruler = "....:....1....:....2....:....3....:....4....:....5...."

// The first line of each fall has a label, which says when and where it fell.
type Line { label: Text, words: List<Word> }

// Lines are broken by the words as they fell, so eating never moves the ones that are left.
fn lay_out(layer: Layer) -> List<Line> {
  var lines = List<Line>()
  for fall in reverse layer.falls {
    var line = Line { label: "{fall.month.title[..3]} {fall.place.name()}", words: [] }, used = 0
    for word in fall.words {
      if used + word.text.size > mud_width {
        lines.push(line)
        line = Line { label: "", words: [] }
        used = 0
      }

      line.words.push(word)
      used += word.text.size + 1
    }

    lines.push(line)
  }

  lines
}

fn line_letter(index: Size) -> Char { Char("abcdefghijklmnopqrstuvwxyz"[index]) }

pub fn draw(year_number: Int, layer: Layer) -> Text {
  var drawing = "YEAR {year_number}".pad_end(margin_width) + "  +-{ruler}-+\n"
  for index, line in lay_out(layer) {
    remains = line.words.map(word => word.remains()).join(" ")
    drawing.add(
      "{line.label.pad_end(margin_width)}{line_letter(index)} | {remains.pad_end(mud_width)} |\n"
    )
  }

  drawing + " ".repeat(margin_width) + "  +-" + "-".repeat(mud_width) + "-+\n"
}

// An eaten word, and the address of its gap, such as b14 for line b and column 14 of the ruler.
pub data Credit { pig: PigId, word: Word, address: Text }

pub fn credits(layer: Layer) -> List<Credit> {
  var found = List<Credit>()
  for index, line in lay_out(layer) {
    var column = 1
    for word in line.words {
      if word.eater is some(eater) {
        found.push(Credit { pig: eater.pig, word, address: "{line_letter(index)}{column}" })
      }

      column += word.text.size + 1
    }
  }

  found
}
