// Who can be asked to give words back to a worksheet.
import ./layer { HerdId, Layer }
import ./mud { PigId }
import ./population { Roll }

pub type Helper = everyone | pig(PigId) | herd(HerdId)

pub data BadName { name: Text, is_crab: Bool }

pub fn BadName.message(self) -> Text {
  if @is_crab {
    return "\"{@name}\" is a crab, and only sea pigs and herds can be asked"
  }

  "there's no sea pig or herd called \"{@name}\" in this core"
}

// Reads names that are separated by commas, in capitals or not.
pub fn find(names: Str, roll: Roll) -> List<Helper> {
  var known = Map<Text, Helper>()
  known["all"] = :everyone
  for pig, name in roll.pigs { known[name.lower_ascii()] = :pig(pig) }
  for herd, name in roll.herds { known[name.lower_ascii()] = :herd(herd) }

  var found = List<Helper>()
  for written in names.split(',') {
    name = written.trim()
    helper = known.get(name.lower_ascii())
      else fail BadName { name, is_crab: roll.crabs.any(crab => crab.equals_no_case_ascii(name)) }

    found.push(helper)
  }

  found
}

// A herd's trail has those who walked with it that year, whatever became of them at its end.
pub fn Helper.speaks_for(self, eater: PigId, layer: Layer) -> Bool {
  match self {
    :everyone => true
    :pig(pig) => pig == eater
    :herd(herd) => layer.trails.any(trail => trail.herd == herd and trail.members.has(eater))
  }
}
