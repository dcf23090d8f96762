// Puts the pages in order.
import ./core
import ./history { History, Year }
import ./lives { Life }
import ./notes { Surveyor }
import ./prose { page_width, paragraph }
import ./seabed

const preface = """
  News from the surface sinks as marine snow and settles in sentences. The sea pigs smell it coming,
  trudge upcurrent toward the freshest fall, and eat it, richest words first. What follows is the
  rest. The newest year is on top, as it was in the mud. Beside each fall I have put its month and
  its ground, which may be found on this chart. North is up.
  """

const key_to_the_lives = """
  Every word that is missing from the core is here, under the name of whoever ate it. Each has the
  address of its gap: b14 is line b of that year, starting under the fourteenth mark of the ruler.
  Punctuation was swallowed with the word. With a pencil and a wet afternoon, the lost years can be
  put back.
  """

// Passes the book to `add` a piece at a time.
pub fn write<E>(history: History, add: fn([u8]) fails E) uses nothing {
  // Every layer is drawn once, newest first.
  claim before write_layer(year, _) { year == history.years.reversed().get(write_layer.calls.size) }
  claim if succeeds { write_layer.calls.size == history.years.size }

  // Every life is printed once.
  claim before write_life(life, _) { life == lives.gather(history).get(write_life.calls.size) }
  claim if succeeds { write_life.calls.size == history.roll.pigs.size }

  add(title_page(history))
  add(heading("THE CORE"))
  var surveyor = Surveyor(history)
  for year in reverse history.years {
    write_layer(year, add)
    add(surveyor.note(year))
  }

  add("\nBelow this the corer met older mud, and would go no further.\n")
  add(heading("THE LIVES") + "\n" + running_text(key_to_the_lives))
  for life in lives.gather(history) { write_life(life, add) }
  add("\n" + running_text(reckoning(history)))
}

// A claim can't name the calls of `add`, so it names the calls of these two.
fn write_layer<E>(year: Year, add: fn([u8]) fails E) {
  add("\n" + core.draw(year.number, year.layer))
}

fn write_life<E>(life: Life, add: fn([u8]) fails E) { add("\n" + life.page()) }

fn running_text(text: Str) -> Text { paragraph("", text.replace("\n", " ")) }

fn heading(title: Str) -> Text { "\n\n" + (title + " ").pad_end(page_width, '=') + "\n" }

pub fn subtitle(history: History) -> Text {
  span = history.years.size.with_noun("year", "years")
  "Core no. {history.seed}, being {span} of the deep seabed\n"
}

fn title_page(history: History) -> Text {
  "WHAT THE HERD LEFT UNEATEN\n{subtitle(history)}\n"
    + running_text(preface)
    + "\n"
    + seabed.chart()
}

fn reckoning(history: History) -> Text {
  fallen = history.years.sum(year => year.layer.words_fallen())
  eaten = history.years.sum(year => year.layer.words_eaten())
  "In all, {fallen} words fell. The sea pigs ate {eaten}, and {fallen - eaten} are still in the mud. Nothing has been lost. It is snowing again."
}
