import ./names

const roll = Roll { pigs: ["Moll", "Nib", "Moll-2"], herds: ["Ladle", "Teapot"], crabs: ["Pin"] }

test "names are found in capitals or not, and with spaces around them" {
  expect find("MOLL-2,teapot, Moll ,All", roll) == [:pig(2), :herd(1), :pig(0), :everyone]
}

test "a crab can't be asked" {
  expect find("Moll,PIN", roll) fails BadName { name: "PIN", is_crab: true }
}

test "a name that isn't in this core is refused, even beside all" {
  unknown = each("Tansy", "Tack", "Mol", "Moll Nib", "")
  expect find("all,{unknown}", roll) fails BadName { name: unknown, is_crab: false }
}

test "no two names differ only by their capitals, and nobody is called All" {
  all = "all {names.pigs} {names.herds} {names.crabs}".lower_ascii()
  expect Set.of(all.words().list()).size == all.words().count()
}
