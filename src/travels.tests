// Follows the herds through the printed book, to check that the core, the notes and the lives all
// tell of the same travels.
import ./reader { PrintedLife, Reading, amount, between, number }

// What a note says of one herd in one year.
data Report { route: List<Text>, text: Text }

type Reports = Map<(Int, Text), Report>  // by year and herd

pub fn grounds_in(text: Str, reading: Reading) -> List<Text> {
  reading.chart.keys()
    .filter(ground => text.contains(ground))
    .sorted_by(ground => text.cut_text(ground).0.size)
}

fn reports_in(reading: Reading) -> Reports {
  var reports: Reports = Map()
  for year, printed in reading.years {
    for text in printed.paragraphs[1..] {
      route = grounds_in(text.cut('.').0, reading)
      reports[(year, between(text, "The ", " herd,"))] = Report { route, text }
    }
  }

  reports
}

fn Report.end(self) -> Text { @route[@route.size - 1] }

fn check_steps(reading: Reading, year: Int, route: [Text]) {
  source = between(reading.years[year].paragraphs[0], "Current from the ", ".")
  right = Int(source.contains("east")) - Int(source.contains("west"))
  down = Int(source.contains("south")) - Int(source.contains("north"))
  for at in 1..route.size {
    (x0, y0) = reading.chart[route[at - 1]]
    (x1, y1) = reading.chart[route[at]]
    expect (x1 - x0).abs() <= 1 and (y1 - y0).abs() <= 1
    expect (x1 - x0) * right + (y1 - y0) * down > 0
  }
}

fn check_notes(reading: Reading, reports: Reports) {
  for (year, herd), report in reports {
    check_steps(reading, year, report.route)
    expect grounds_in(report.text, reading) == report.route

    // It starts where it stopped, or where it was split off, unless it's a stranger.
    before = reports.filter_map((key, earlier) => {
      is_source = key.1 == herd or earlier.text.contains("called them the {herd} herd")
      if key.0 == year - 1 and is_source { earlier.end() } else { none }
    })

    if report.text.contains("came in from") {
      expect before == []
    } else {
      expect before == [report.route[0]]
    }

    for sentence in report.text.split_text(". ") {
      if sentence.starts_with("At ") or sentence.contains("tracks end") {
        expect grounds_in(sentence, reading) == [report.end()]
      }
    }

    has_joined = report.text.contains("fell in with")
    if has_joined {
      expect reports[(year, between(report.text, "fell in with the ", " herd"))].end()
        == report.end()
    }

    goes_on =
      year < reading.years.size and not has_joined and not report.text.contains("tracks end")
    expect reports.has((year + 1, herd)) == goes_on
  }
}

// A herd is among the bones just when it ends a later year on the ground where the whale fell.
fn check_bones(reading: Reading, reports: Reports) {
  [whale_year] = reading.years.keys().filter(year => {
    reading.years[year].paragraphs[0].contains("the greatest feast")
  }) else panic("there isn't exactly one greatest feast")

  feast = reading.years[whale_year].lines
  expect feast.map(line => line.text.trim()).join("") == "and then, slowly, the"
  for (year, _), report in reports {
    is_among_bones = ["the ribs.", "the great bones."].any(sign => report.text.contains(sign))
    expect is_among_bones == (year > whale_year and report.end() == feast[0].ground)
  }
}

// Checks each dated sentence of a life against the notes, and returns the herd it walked with in
// each year.
fn follow(life: PrintedLife, reading: Reading, reports: Reports) -> Map<Int, Text> {
  var herd_in = Map<Int, Text>(), herd = "", next_year = 0
  for sentence in life.story.split_text(". ") {
    if not sentence.contains(" in year ") { continue }
    year = number(between(sentence, " in year ", "."))
    is_arrival = sentence.contains("Came out of the dark")
    if herd == "" {
      herd = between(sentence, if is_arrival { "with the " } else { "of the " }, " herd")
      next_year = if is_arrival { year } else { year + 1 }
    }

    for walked in next_year..=year { herd_in[walked] = herd }
    next_year = year + 1

    // A herd that was split off this year has no report yet, but nothing more befalls it either.
    report = reports[(year, herd)]
    expect grounds_in(sentence, reading)
      == [if is_arrival { report.route[0] } else { report.end() }]
    if ["Joined", "Led", "Followed"].has(sentence.cut(' ').0) {
      herd = between(sentence, " the ", " herd")
    }
  }

  if life.story.ends_with("Is down there still.") {
    for walked in next_year..=reading.years.size { herd_in[walked] = herd }
  }

  herd_in
}

fn check_meals(reading: Reading, reports: Reports) {
  var eaten = Map<(Int, Text, Text), Int>()
  for life in reading.lives {
    herd_in = follow(life, reading, reports)
    for bite in life.bites {
      herd = herd_in.get(bite.year) else panic("{life.name()} ate in a year that it wasn't there")
      ground = reading.years[bite.year].lines[bite.line].ground
      expect reports[(bite.year, herd)].route.has(ground)
      eaten.increment((bite.year, herd, ground))
    }
  }

  var noted = Map<(Int, Text, Text), Int>()
  for (year, herd), report in reports {
    if not report.text.contains("It ate ") { continue }
    var told = List<Text>()
    for helping in between(report.text, "It ate ", ".").replace(" and ", ", ").split_text(", ") {
      ground = between(helping, " at ", ".")
      noted[(year, herd, ground)] = amount(helping.cut(' ').0)
      told.push(ground)
    }

    // Each meal is told once, in the order of the walk.
    expect told == report.route.filter(ground => eaten.has((year, herd, ground)))
  }

  expect noted == eaten
}

pub fn check_travels(reading: Reading) {
  reports = reports_in(reading)
  check_notes(reading, reports)
  check_bones(reading, reports)
  check_meals(reading, reports)
}
