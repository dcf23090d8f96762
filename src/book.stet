// Puts the pages in order.
import ./core
import ./history { History }
import ./notes { Surveyor }
import ./seabed

// Passes the book to `add` a piece at a time.
pub fn write<E>(history: History, add: fn([u8]) fails E) {
  add(title_page(history))
  var surveyor = Surveyor(history)
  for year in reverse history.years {
    add("\n" + core.draw(year.number, year.layer))
    add(surveyor.note(year))
  }
}

fn title_page(history: History) -> Text {
  """
    WHAT THE HERD LEFT UNEATEN
    Core no. {history.seed}, being {history.years.size.with_noun("year", "years")} of the deep seabed

    {seabed.chart()}
    """
}
