// Gives each eaten word the address of its gap, for the lives and for a worksheet.
import ./layer { Layer }
import ./layout { Line, lay_out, line_letter, words_from_top }
import ./mud { PigId, Word }

// An eaten word, and where its gap is. Lines count from 0, and columns from 1, as the ruler does.
pub data Credit { pig: PigId, word: Word, line: Size, column: Int }

// Such as b14, for line b and column 14 of the ruler.
pub fn Credit.address(self) -> Text { "{line_letter(@line)}{@column}" }

spec fn Credit.comes_before(self, other: Credit) -> Bool {
  @line < other.line or (@line == other.line and @column < other.column)
}

spec fn Credit.points_at_its_word(self, lines: [Line]) -> Bool {
  @line < lines.size and any at, word in lines[@line].words() {
    word == @word and @column == lines[@line].column_of(at)
  }
}

pub fn credits(layer: Layer) -> List<Credit> {
  // Each eaten word is credited once, to its eater, and no other word is.
  claim result.map(credit => credit.word)
    == words_from_top(layer).filter(word => word.eater is not none)
  claim every credit in result { credit.word.eater?.pig == credit.pig }

  // Each credit has the address of its own gap, and no two have the same.
  claim every credit in result { credit.points_at_its_word(lay_out(layer)) }
  claim every later, credit in result {
    every earlier in 0..later { result[earlier].comes_before(credit) }
  }

  lines = lay_out(layer)
  var found = List<Credit>()
  for index, line in lines {
    invariant found.map(credit => credit.word)
      == lines[..index].flat_map(done => done.words()).filter(word => word.eater is not none)
    invariant every credit in found { credit.line < index and credit.points_at_its_word(lines) }

    spec above = found.map(credit => credit.word)
    for at, slot in line.slots {
      invariant found.map(credit => credit.word)
        == above + line.words()[..at].filter(done => done.eater is not none)

      if slot.word.eater is some(eater) {
        found.push(Credit { pig: eater.pig, word: slot.word, line: index, column: slot.column })
      }
    }
  }

  found
}
