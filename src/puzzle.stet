// Decides what has become of each of a year's eaten words on a worksheet.
import ./core { Credit }
import ./helpers { Helper }
import ./layer { Layer }

pub type State = given_back | loose

pub data Gap { credit: Credit, state: State }

// Returns the layer's gaps, in the order that they're read.
pub fn solve(layer: Layer, asked: [Helper]) -> List<Gap> {
  core.credits(layer).map(credit => {
    is_given = asked.any(helper => helper.speaks_for(credit.pig, layer))
    Gap { credit, state: if is_given { :given_back } else { :loose } }
  })
}

pub fn restored(gaps: [Gap]) -> List<Credit> {
  gaps.filter(gap => gap.state is not :loose).map(gap => gap.credit)
}

pub fn loose(gaps: [Gap]) -> List<Credit> {
  gaps.filter(gap => gap.state is :loose).map(gap => gap.credit)
}
