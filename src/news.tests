fn rich_stories() -> List<Text> {
  stories.winter
    + stories.spring
    + stories.summer
    + stories.autumn
    + stories.whale_living
    + stories.whale_remembered
}

fn is_plain(word: Word) -> Bool {
  word.text.size > 0 and word.text.bytes.all(byte => byte.is_letter() or ",.:'-".has(byte))
}

test "a story's marks become richness, and its names are filled in" {
  var rng = random.new(1)
  surface = Surface { ..Surface(edit rng), whale: "Augusta" }
  expect surface.tell("6$whale 1sang [twice,|twice,] 2[low|low].", edit rng) == [
    Word { text: "Augusta", richness: 6 },
    Word { text: "sang", richness: 1 },
    Word { text: "twice,", richness: 0 },
    Word { text: "low.", richness: 2 },
  ]
}

test "every rich story has a rich noun and a word to leave, and no stray marks" (seed: Int) {
  var rng = random.new(seed)
  surface = Surface(edit rng)
  for story in rich_stories() {
    words = surface.tell(story, edit rng)
    expect words.all(word => is_plain(word))
    expect words.any(word => word.richness >= 7) and words.any(word => word.richness == 0)
  }
}

// Words that aren't worth eating. Outside a lean year, any other word has to have a richness.
const small_words = """
  a all an both each every few its little more most no same some such that the their those
  everyone everything her his it nobody ones ours she somebody's someone them they us we
  what when where which who whom and as but so than
  about after among at before beside between by for from in into like of off on over through to
  under until up with without
  are been called cannot did had has have was were would
  anyway apart ashore away back down ever far faster further here last nearly not now once out
  slowly still then there too twice thrice
  one two three five six nine eleven twelve twenty thirty forty sixty ninety hundred third
  """

const punctuation = ascii_set(",.")

test "outside a lean year, only the small words are tasteless" (seed: Int) {
  var rng = random.new(seed)
  surface = Surface(edit rng)
  small = Set.of(small_words.words().list())
  for story in rich_stories() + stories.whale_fall {
    words = surface.tell(story, edit rng)
    for at, word in words {
      if at > 0 and words[at - 1].text == "let" { continue }  // In "let go", "let" has the taste.
      bare = word.text.trim_chars(punctuation).lower_ascii()
      if word.richness == 0 { expect small.has(bare) }
    }
  }
}

test "every word that can be eaten begins with a letter, to be its initial" (seed: Int) {
  var rng = random.new(seed)
  surface = Surface(edit rng)
  for story in rich_stories() + stories.whale_fall {
    expect surface.tell(story, edit rng).all(word => word.text[0].is_letter())
  }
}

test "a lean story has nothing to eat" (seed: Int) {
  var rng = random.new(seed)
  surface = Surface(edit rng)
  for story in stories.lean {
    expect surface.tell(story, edit rng).all(word => is_plain(word) and word.richness == 0)
  }
}

test "the whale has more food in her than any three other stories" (seed: Int) {
  var rng = random.new(seed), surface = Surface(edit rng)
  whale = surface.whale_fall(edit rng)
  expect whale.all(word => is_plain(word))
  for story in rich_stories() {
    words = surface.tell(story, edit rng)
    expect 3 * words.count(word => word.is_food()) < whale.count(word => word.is_food())
    expect 3 * words.sum(word => Int(word.richness)) < whale.sum(word => Int(word.richness))
  }
}

// The surface holds only one story in each season, and its text is that season's name.
fn labeled_surface(edit rng: Rng) -> Surface {
  seasons = ["winter", "spring", "summer", "autumn"].map(name => Deck<Text>([name]))
  Surface { ..Surface(edit rng), seasons, whale_news: Deck(["living"]) }
}

test "news suits its season, and none is of a living whale after she has fallen" {
  var rng = random.new(1), surface = labeled_surface(edit rng)
  for month in Month.all {
    season = match month {
      :december | :january | :february => "winter"
      :march | :april | :may => "spring"
      :june | :july | :august => "summer"
      :september | :october | :november => "autumn"
    }

    told = List.filled_by(100, _ => surface.rich_news(month, edit rng)[0].text)
    expect told.has(season) and told.has("living")
    expect told.all(text => text == season or text == "living")
  }

  expect Surface(edit rng).whale_news.cards == stories.whale_living
  _ = surface.whale_fall(edit rng)
  expect surface.whale_news.cards == stories.whale_remembered
}
