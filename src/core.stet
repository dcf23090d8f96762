// Draws a year's layer as a slice of the core, with the newest fall on top.
import ./layer { Layer }
import ./layout { Line, lay_out, line_letter, mud_width }

const margin_width = 19
const ruler = "....:....1....:....2....:....3....:....4....:....5...."

// A line as it's drawn. Each word has a cell, which holds the word or whatever stands in its gap.
pub data Row { label: Text, cells: List<Text> }

pub spec fn Row.fits(self, line: Line) -> Bool {
  @label == line.label
    and @cells.size == line.slots.size
    and every at, word in line.words() { @cells[at].size == word.text.size }
}

fn Row.mud(self) -> Text {
  // Each word, or its gap, starts at its column, with a space before the next.
  claim every line: Line {
    if @fits(line) { result.size == max(line.column_of(@cells.size) - 2, 0) }
  }

  claim every line: Line {
    if @fits(line) {
      every at, cell in @cells { appears_at(result.bytes, cell.bytes, line.column_of(at) - 1) }
    }
  }

  claim every line: Line {
    if @fits(line) {
      every at in 1..@cells.size { result[line.column_of(at) - 2] == ' ' }
    }
  }

  @cells.join(" ")
}

fn Row.text(self, index: Size) -> Text {
  claim result.contains("{line_letter(index)} | {@mud()}")

  "{@label.pad_end(margin_width)}{line_letter(index)} | {@mud().pad_end(mud_width)} |\n"
}

fn top_edge(year_number: Int) -> Text {
  "YEAR {year_number}".pad_end(margin_width) + "  +-{ruler}-+\n"
}

fn bottom_edge() -> Text {
  " ".repeat(margin_width) + "  +-" + "-".repeat(mud_width) + "-+\n"
}

// Between the edges is each row, once and in order, beside the letter that its addresses have.
pub spec fn drawing_of(year_number: Int, rows: [Row]) -> [u8] {
  top_edge(year_number).bytes
    + range_list(0, rows.size).flat_map(at => rows[at].text(at).bytes)
    + bottom_edge().bytes
}

pub fn draw_rows(year_number: Int, rows: [Row]) -> Text {
  claim result.bytes == drawing_of(year_number, rows)

  var drawing = top_edge(year_number)
  spec top = drawing.bytes
  for index, row in rows {
    invariant drawing.bytes == top + range_list(0, index).flat_map(at => rows[at].text(at).bytes)

    drawing.add(row.text(index))
  }

  drawing + bottom_edge()
}

// Draws a layer as the book has it.
pub fn draw(year_number: Int, layer: Layer) -> Text {
  claim result.bytes == drawing_of(year_number, book_rows(layer))

  draw_rows(year_number, book_rows(layer))
}

fn book_rows(layer: Layer) -> List<Row> {
  // Each line has a row, which shows what remains of each of its words.
  claim result.size == lay_out(layer).size
  claim every index, line in lay_out(layer) {
    result[index].fits(line)
      and every at, word in line.words() { result[index].cells[at] == word.remains() }
  }

  lay_out(layer)
    .map(line => Row { label: line.label, cells: line.slots.map(slot => slot.word.remains()) })
}
