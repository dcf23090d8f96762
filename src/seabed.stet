// The plain where everything happens: twenty named grounds, and the current that crosses them.

const columns = 5
const rows = 4

type Column = Int where 0 <= it < columns
type Row = Int where 0 <= it < rows
type Offset = Int where -1 <= it <= 1

// One ground, counted from the plain's north-west corner.
pub data Place { east: Column, south: Row }

// A current is named, like a wind, for where it comes from. So its offsets point upcurrent.
pub table Current | dx: Offset | dy: Offset | source: Str {
  north           | 0          | -1         | "north"
  north_east      | 1          | -1         | "north-east"
  east            | 1          | 0          | "east"
  south_east      | 1          | 1          | "south-east"
  south           | 0          | 1          | "south"
  south_west      | -1         | 1          | "south-west"
  west            | -1         | 0          | "west"
  north_west      | -1         | -1         | "north-west"
}

const place_names: List<List<Text>> = [
  ["Far Pillow", "Clinker Bank", "Sea Pen Row", "Cold Saucer", "Lost Anchor"],
  ["Worm Script", "Long Ooze", "Little Dimple", "Glass Garden", "Sunday Flats"],
  ["Flour Reach", "Nodule Field", "Great Dimple", "Widow's Apron", "Lily Stand"],
  ["Quiet Corner", "Cable Crossing", "Pale Furrow", "Second Thought", "Last Ripple"],
]

pub fn Place.name(self) -> Text { place_names[@south][@east] }

pub fn places() -> List<Place> {
  List.filled_by(columns * rows, at => Place { east: at % columns, south: at / columns })
}

// Counts the steps between two grounds. A step may be diagonal.
pub fn distance(from: Place, to: Place) -> Int {
  max((to.east - from.east).abs(), (to.south - from.south).abs())
}

// Scent spreads as it drifts, so a herd can smell, and walk to, any ground within 45 degrees of
// straight upcurrent. That includes the ground it stands on.
pub fn Current.carries_scent(self, source: Place, nose: Place) -> Bool {
  // The angle between the two directions has a cosine whose square is at least a half.
  spec across = source.east - nose.east
  spec down = source.south - nose.south
  spec gain = across * @dx + down * @dy
  claim result
    == (gain >= 0 and 2 * gain * gain >= (across * across + down * down) * (@dx * @dx + @dy * @dy))

  east = source.east - nose.east
  south = source.south - nose.south
  east * @dx + south * @dy >= (east * @dy - south * @dx).abs()
}

pub fn Current.is_step_against(self, from: Place, to: Place) -> Bool {
  // A step goes to a neighboring ground, and always gains on the current.
  spec across = to.east - from.east
  spec down = to.south - from.south
  claim result == (-1 <= across <= 1 and -1 <= down <= 1 and across * @dx + down * @dy > 0)

  distance(from, to) == 1 and @carries_scent(to, from)
}

// Returns the next ground on the way from `from` to `goal`.
pub fn step_toward(from: Place, goal: Place) -> Place {
  // A herd that follows a scent walks upcurrent, keeps the scent, and gets a step nearer.
  claim every current: Current {
    if from != goal and current.carries_scent(goal, from) {
      current.is_step_against(from, result) and current.carries_scent(goal, result)
    }
  }

  claim if from != goal { distance(result, goal) == distance(from, goal) - 1 }

  Place {
    east: from.east + (goal.east - from.east).sign(),
    south: from.south + (goal.south - from.south).sign(),
  }
}

// Draws the grounds as they lie, with north at the top.
pub fn chart() -> Text {
  var drawing = ""
  rule = "+" + "--------------+".repeat(columns) + "\n"
  for names in place_names {
    drawing.add(rule)
    for name in names {
      drawing.add("|" + name.pad_start((14 + name.size) / 2).pad_end(14))
    }

    drawing.add("|\n")
  }

  drawing + rule
}
