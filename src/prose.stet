// Small helpers for writing English.
import unicode/wrapping

pub const page_width = 79

const numbers: List<Text> = [
  "no", "one", "two", "three", "four", "five", "six", "seven", "eight", "nine", "ten", "eleven",
  "twelve",
]

pub fn spelled(number: Int) -> Text { numbers.get(number) else "{number}" }

pub fn counted(number: Int, noun: Str) -> Text {
  spelled(number) + " " + noun + if number == 1 { "" } else { "s" }
}

pub fn listed(items: [Text]) -> Text {
  if items.size <= 2 { return items.join(" and ") }
  items[..items.size - 1].join(", ") + " and " + items[items.size - 1]
}

// Fills lines to the page's width, with `lead` before the first, and as much space before the rest.
pub fn paragraph(lead: Str, text: Str) -> Text {
  var filled = ""
  for index, line in wrapping.at_spaces(text, F64(page_width - lead.size), word => F64(word.size)) {
    filled.add(if index == 0 { lead } else { " ".repeat(lead.size) })
    filled.add(line + "\n")
  }

  filled
}

expect [0, 1, 12, 13].map(n => counted(n, "word"))
  == ["no words", "one word", "twelve words", "13 words"]

expect listed(["Moll"]) == "Moll" and listed(["Moll", "Nib"]) == "Moll and Nib"
expect listed(["Moll", "Nib", "Dot"]) == "Moll, Nib and Dot"
expect paragraph("- ", "mud ".repeat(20)) == "-" + " mud".repeat(19) + "\n  mud\n"
