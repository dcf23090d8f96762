// Fallen words, and what a bite does to them.
import ./seabed { Place }

pub type PigId = Size

// How good a word is to eat. No sea pig touches a word of richness 0.
pub type Richness = Int where 0 <= it <= 9

pub table Month | title: Str {
  january       | "January"
  february      | "February"
  march         | "March"
  april         | "April"
  may           | "May"
  june          | "June"
  july          | "July"
  august        | "August"
  september     | "September"
  october       | "October"
  november      | "November"
  december      | "December"
}

// `trail` is the position of the eater's herd among that year's trails.
pub data Eater { pig: PigId, trail: Size }

// ASCII, with any punctuation. It's never empty, so a gap always has room for a mark.
pub type WordText = Text where it.size > 0

// The marks that may close a word. They're eaten with it, but aren't part of its spelling.
pub const punctuation = ascii_set(",.")

// A word keeps its text when it's eaten, and has room for just one eater. The core and the lives
// are both printed from this record, so there's no second ledger to keep in step with it.
pub data Word { text: WordText, richness: Richness, eater: Eater? = none }

pub fn Word.is_food(self) -> Bool { @eater is none and @richness > 0 }

// Returns the word as a reader of the core sees it.
pub fn Word.remains(self) -> Text {
  claim result.size == @text.size
  claim if @eater is none {
    result == @text
  } else {
    every byte in result.bytes { byte == ' ' }
  }

  if @eater is none { @text } else { " ".repeat(@text.size) }
}

// One piece of news, which settled on one ground.
pub data Fall { month: Month, place: Place, words: List<Word> }

pub fn Fall.has_food(self) -> Bool {
  claim result == any word in @words { word.eater is none and word.richness > 0 }

  @words.any(word => word.is_food())
}

// Finds the word that goes next: the richest that's left, and the earliest of those.
pub fn Fall.next_bite(self) -> Size? {
  claim (result is none) == every word in @words { word.eater is not none or word.richness == 0 }
  claim if result is some(at) {
    at < @words.size
      and @words[at].eater is none
      and @words[at].richness > 0
      and every word in @words {
        if word.eater is none { word.richness <= @words[at].richness }
      }
      and every word in @words[..at] {
        if word.eater is none { word.richness < @words[at].richness }
      }
  }

  at = try @words.find_max_by(word => if word.is_food() { word.richness } else { 0 })
  if @words[at].is_food() { at } else { none }
}
