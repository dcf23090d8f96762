// The world above, which turns stories into words that can fall.
import random { Rng }
import ./lots { Deck, choose_wording, pick }
import ./mud { Month, Richness, Word }
import ./stories

const whale_names: List<Text> = ["Augusta", "Marguerite", "Perpetua", "Halcyon", "Dorothea"]
const ship_names: List<Text> = ["Patience", "Constance", "Kittiwake", "Marigold", "Provider"]

// Not even whale oil can make a sea pig eat these.
const unpalatable: List<Text> = ["and", "then,", "slowly,", "the"]

fn parse_word(marked: Str) -> Word {
  if marked[0].to_digit(10) is some(digit) {
    Word { text: marked[1..], richness: Richness(digit) }
  } else {
    Word { text: marked, richness: 0 }
  }
}

pub type Surface {
  whale: Text,
  ship: Text,
  seasons: List<Deck<Text>>,  // from winter to autumn
  whale_news: Deck<Text>,
  lean: Deck<Text>,
}

pub fn Surface.new(edit rng: Rng) -> Surface {
  Surface {
    whale: pick(whale_names, edit rng),
    ship: pick(ship_names, edit rng),
    seasons: [
      Deck(stories.winter),
      Deck(stories.spring),
      Deck(stories.summer),
      Deck(stories.autumn),
    ],
    whale_news: Deck(stories.whale_living),
    lean: Deck(stories.lean),
  }
}

fn Surface.tell(self, story: Str, edit rng: Rng) -> List<Word> {
  wording = choose_wording(story, edit rng).replace("$whale", @whale).replace("$ship", @ship)
  wording.words().map(marked => parse_word(marked))
}

pub fn Surface.rich_news(edit self, month: Month, edit rng: Rng) -> List<Word> {
  season = (Int(month) + 1) % 12 / 3
  story = if rng.chance(0.14) {
    @whale_news.deal(edit rng)
  } else {
    @seasons[season].deal(edit rng)
  }

  @tell(story, edit rng)
}

pub fn Surface.lean_news(edit self, edit rng: Rng) -> List<Word> {
  story = @lean.deal(edit rng)
  @tell(story, edit rng)
}

// Tells of the whale's death. From now on, the news only remembers her.
pub fn Surface.whale_fall(edit self, edit rng: Rng) -> List<Word> {
  @whale_news = Deck(stories.whale_remembered)
  var words = @tell(pick(stories.whale_fall, edit rng), edit rng)
  for edit word in words {
    if word.richness == 0 and not unpalatable.has(word.text) { word.richness = 1 }
  }

  words
}
