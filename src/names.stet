// Names for sea pigs, herds and crabs. No name is in two lists, or is part of a ground's.
import random { Rng }

pub const pigs = """
  Tansy Burdock Moll Dumpling Wilfred Posy Barnaby Nib Clover Hob Agnes Mungo Sorrel Tuppence Edna
  Crumpet Osric Mabel Fennel Pudge Winifred Alby Parsnip Ida Humphrey Teasel Dot Cuthbert Myrtle
  Biscuit Ned Petunia Gruel Olive Tobit Bramble Enid Suet Percy Marjoram Ambrose Tilly Radish Maud
  Horace Quince Bess Lumpkin Ivo Hazel Muffin Gladys Rufus Yarrow Nell Turnip Basil Hester Wick
  Primrose Otto Damson Elsie Bodkin Silas Comfrey Una Trifle Jasper Medlar Ruth Pippin Walter Vetch
  """

pub const herds = """
  Thimble Ladle Slipper Teapot Candle Mitten Bobbin Saltcellar Doorknob Bolster Inkwell Colander
  Bonnet Eggcup Trivet Napkin Kettle Pincushion Umbrella Footstool
  """

pub const crabs = """
  Pin Tack Burr Prickle Comma Snip Thorn Staple Tweezer Bristle Nettle Splinter Asterisk Crochet
  Clip Brooch Spur Sprocket
  """

// Gives out names in a random order, and never the same one twice. When the list runs out, it
// starts again with Tansy-2, and so on.
pub type Register { names: List<Text>, given: Size = 0 }

pub fn Register.new(list: Str, edit rng: Rng) -> Register {
  var names = List<Text>()
  for name in list.words() { names.push(name) }
  rng.shuffle(edit names)
  Register { names }
}

pub fn Register.next(edit self) -> Text {
  name = @names[@given % @names.size]
  round = @given / @names.size + 1
  @given += 1
  if round == 1 { name } else { "{name}-{round}" }
}

test "no name is given twice, even after the lists run out" {
  var rng = random.new(1), seen = Set<Text>()
  for list in [pigs, herds, crabs] {
    var register = Register(list, edit rng)
    for _ in 0..200 { seen.add(register.next()) }
  }

  expect seen.size == 600
}
