// The sheets that the command prints.
import server/scenarios { CommandResult, run_command, write_file }
import ./main { expect_refusal, expect_refusal_with_any_out, with_tool }
import ./sample_years {
  SampleYear, hurricane_year, lean_year, letter_year, orca_year, orchard_year, whale_year,
}

with scenarios

// Compares the whole sheet. It has to be the sample as the book has it, but with each of `rows` in
// place of the row that has the same letter, and with `ending` below the note.
fn expect_sheet(year: SampleYear, options: Str = "", rows: Str = "", ending: Str) {
  var lines = year.text.lines().map(line => "{line}")
  for row in rows.lines() {
    label_width = 19
    at = lines.find_where(
      line => line.size > label_width and line[label_width..].starts_with(row[..3])
    ) else panic("the sample has no such row: {row}")
    lines[at] = lines[at][..label_width] + row
  }

  expect run_command("{year.arguments} {options}".trim())
    == CommandResult { stdout: "{lines.join("\n")}\n\n{ending}\n" }
}

// --- A fresh sheet

test "a fresh sheet has underscores in every gap, and lists the loose words" {
  with_tool(() => {
    expect_sheet(
      orca_year,
      rows: """
        a | The _____ ______ their ________ to _____ and the       |
        b | ________ _______ ____ of the _______                   |
        e | The ___ ______ with _____ the _______ ______ and they  |
        f | roasted an __ on the ___ until the ___ objected.       |
        """,
      ending: """
        Loose words, by width:
           2: ox
           3: ice ice sea
           4: most
           5: cold, hunt, orcas
           6: froze, smoked taught
           7: dropped harbour lesson.
           8: children children
        Still to ask: Mabel, Elsie, Hester, Sorrel, Una, Hob, Pudge, Damson, Ned, Wick
        and Myrtle.

        Eaten 16, pencilled 0, given back 0, loose 16.
        """,
    )
  })
}

test "a lean year is whole from the start" {
  with_tool(() => {
    expect_sheet(
      lean_year,
      ending: "Eaten 0, pencilled 0, given back 0, loose 0. The year is whole.",
    )
  })
}

// --- Guesses

test "guesses are marked in order, and only the last in each gap counts" {
  with_tool(() => {
    write_file(
      "guesses.txt",
      "a5 orcas\ne9 frozen\ne25 Cold\n\nf12 ax\nc5 salmon\ne31 sandbar\nf13 ox.\nb30 seal\na10 orcas\nz1 whale\n",
    )
    expect_sheet(
      orca_year,
      "--ask MABEL,footstool,Jasper --pencil guesses.txt",
      rows: """
        a | The orcas taught their children to _____ and the       |
        b | children _______ ____ of the lesson.                   |
        e | The sea ______ with cold, the _______ froze, and they  |
        f | roasted an ox on the ___ until the ___ objected.       |
        """,
      ending: """
        a5 orcas: right, eaten by Pudge
        e9 frozen: wrong
        e21 Cold: right, eaten by Hester
        c5 salmon: no gap there
        e31 sandbar: wrong
        f12 ox.: right, eaten by Sorrel
        b30 seal: wrong
        a10 orcas: no gap there
        z1 whale: no gap there

        Loose words, by width:
           3: ice ice
           4: most
           5: hunt,
           6: smoked
           7: dropped harbour
        Still to ask: Elsie, Hester, Sorrel, Ned, Wick and Myrtle.

        Eaten 16, pencilled 3, given back 6, loose 7.
        """,
    )
  })
}

test "a wrong guess rubs out an earlier right one, and every stray guess is marked" {
  with_tool(() => {
    write_file("guesses.txt", "a5 orcas\na04 The\na04 The\na99999999999999999999 ox\na9 seals\n")
    parts = run_command("--seed 5 --years 6 --sheet 2 --pencil guesses.txt").stdout
      .split_text("\n\n")
      .list()
    expect parts[1].contains("a | The _____ ______ their")
    expect parts[2].lines() == [
      "a04 The: no gap there",
      "a04 The: no gap there",
      "a99999999999999999999 ox: no gap there",
      "a5 seals: wrong",
    ]
    expect parts[4] == "Eaten 16, pencilled 0, given back 0, loose 16.\n"
  })
}

test "guesses may have a byte-order mark, Windows line ends, tabs and spare marks" {
  with_tool(() => {
    write_file(
      "g",
      "\u{feff}a5 orcas\r\n\r\n  e021\tCOLD.,\r\na04 The\r\na99999999999999999999 ox\r\na9 seals\r\n",
    )
    expect_sheet(
      orca_year,
      "--pencil g",
      rows: """
        a | The _____ ______ their ________ to _____ and the       |
        b | ________ _______ ____ of the _______                   |
        e | The ___ ______ with cold, the _______ ______ and they  |
        f | roasted an __ on the ___ until the ___ objected.       |
        """,
      ending: """
        e21 COLD.,: right, eaten by Hester
        a04 The: no gap there
        a99999999999999999999 ox: no gap there
        a5 seals: wrong

        Loose words, by width:
           2: ox
           3: ice ice sea
           4: most
           5: hunt, orcas
           6: froze, smoked taught
           7: dropped harbour lesson.
           8: children children
        Still to ask: Mabel, Elsie, Hester, Sorrel, Una, Hob, Pudge, Damson, Ned, Wick
        and Myrtle.

        Eaten 16, pencilled 1, given back 0, loose 15.
        """,
    )
  })
}

test "an address with a capital is refused, and so is a saved sheet that's given as guesses" {
  with_tool(() => {
    reason = "of the guesses has to be an address and a word, as in: b14 krill"
    write_file("g", "b1 bloom\nA3 hurricane\n")
    expect_refusal("--seed 11 --sheet 39 --pencil g", 2, "line 2 {reason}")

    expect run_command("--seed 11 --sheet 39 -o old.txt") == CommandResult {}
    expect_refusal("--seed 11 --sheet 39 --pencil old.txt", 2, "line 1 {reason}")
  })
}

test "a guess with a curly apostrophe is right, and one with none is wrong" {
  with_tool(() => {
    command = "--seed 11 --sheet 26 --pencil g"
    write_file("g", "d30 Marguerite’s\nd11 whale’s\n")
    curled = run_command(command).stdout
    expect curled.contains("d | The _____ ______ are _______ Marguerite's _____ with   |\n")
    expect curled.contains("\n\nd30 Marguerite’s: right, eaten by Mabel\nd11 whale’s: wrong\n\n")
    expect curled.ends_with("Eaten 13, pencilled 1, given back 0, loose 12.\n")

    write_file("g", "d30 Marguerites\n")
    bare = run_command(command).stdout
    expect bare.contains("d | The _____ ______ are _______ ____________ _____ with   |\n")
    expect bare.contains("\n\nd30 Marguerites: wrong\n\n")
    expect bare.ends_with("Eaten 13, pencilled 0, given back 0, loose 13.\n")
  })
}

test "guesses that are malformed, unreadable or for no sheet are refused" {
  with_tool(() => {
    sheet_with = "--seed 5 --years 6 --sheet 2 --pencil"
    write_file("guesses.txt", "a5 orcas\n\ne5 the sea\n")
    write_file("binary.txt", [0xff])
    expect_refusal_with_any_out(
      "--seed 5 --pencil guesses.txt",
      2,
      "--pencil needs --sheet (see --help)",
    )
    expect_refusal_with_any_out(
      "{sheet_with} guesses.txt",
      2,
      "line 3 of the guesses has to be an address and a word, as in: b14 krill",
    )
    expect_refusal_with_any_out("{sheet_with} lost.txt", 1, "\"lost.txt\": no such file or folder")
    expect_refusal_with_any_out("{sheet_with} binary.txt", 1, "\"binary.txt\": it isn't UTF-8 text")
  })
}

// --- Asking

test "a herd gives back for those who died or left it, and a new herd has nothing" {
  with_tool(() => {
    expect_sheet(
      whale_year,
      "--ask Inkwell,candle",
      rows: """
        a | All ____ winter ___ family swam at ___ pace, _______   |
        b | her __ _____ __ ________ __ _ ______ ____ _______ she  |
        c | _____ them __ _____ They ______ __ _ ____ _____ ___    |
        d | last _____ had blown ____ __ _ ______ ____ _______     |
        e | rainbow, and then, slowly, the oldest whale ______     |
        f | ___________ began her longest _____ taking ____ her    |
        g | ______ _____ __ ______ _____ barrels __ golden ____ a  |
        h | _____ __ big __ a _____ every ____ ___ knew.           |
        """,
      ending: """
        Loose words, by width:
           1: a a a
           2: On as as as by in of of to to
           3: her her her she
           4: away cold oil, ring song that wet, with
           5: asked boat, dive, forty heart spout stop. turns until years
           6: alive, bright krill, ninety small, stayed
           7: lifting morning perfect
           8: breathe.
          11: Marguerite,
        Still to ask: Mabel, Elsie, Hester, Sorrel, Enid, Una, Hob, Pudge and Damson.

        Eaten 74, pencilled 0, given back 28, loose 46.
        """,
    )
  })
}

test "all gives back everything, and a word that was guessed too counts as pencilled" {
  with_tool(() => {
    write_file("guesses.txt", "a16 marigold\nd39 tide\n")
    expect_sheet(
      letter_year,
      "--ask all --pencil guesses.txt",
      rows: """
        a | Someone on the Marigold read a letter twice, tore it   |
        b | small, and threw it after the cherries it came with.   |
        c | A young humpback mistook a sandbar for the way home.   |
        d | The village pushed all night, and the ebb took it      |
        """,
      ending: """
        a16 marigold: right, eaten by Pudge
        d39 tide: wrong

        Eaten 13, pencilled 1, given back 12, loose 0. The year is whole.
        """,
    )
  })
}

test "the last --ask and the last --pencil make the sheet, with spaces around the names" {
  with_tool(() => {
    write_file("first.txt", "a3 hurricane\n")
    write_file("last.txt", "b1 bloom\n")
    expect_sheet(
      hurricane_year,
      "--ask Mungo --pencil first.txt --ask ' elsie , Posy ' --pencil last.txt",
      rows: """
        a | A _________ stirred the ___ to the roots, and a second |
        b | bloom came, ____ and ______ like ______                |
        """,
      ending: """
        b1 bloom: right, eaten by Posy

        Loose words, by width:
           3: sea
           4: late
           6: plums. sweet,
           9: hurricane
        Still to ask: Tuppence, Agnes and Mungo.

        Eaten 9, pencilled 1, given back 3, loose 5.
        """,
    )
  })
}

test "only a sea pig or a herd of this core can be asked, and only for a sheet" {
  with_tool(() => {
    expect_refusal_with_any_out("--seed 5 --ask Mabel", 2, "--ask needs --sheet (see --help)")
    expect_refusal_with_any_out(
      "--seed 5 --years 6 --sheet 2 --ask Mabel,Moby",
      2,
      "there's no sea pig or herd called \"Moby\" in this core",
    )
    expect_refusal_with_any_out(
      "--seed 11 --sheet 2 --ask staple",
      2,
      "\"staple\" is a crab, and only sea pigs and herds can be asked",
    )
  })
}

// --- Initials

test "--initials begins each loose word's gap with its first letter" {
  with_tool(() => {
    expect_sheet(
      hurricane_year,
      "--initials",
      rows: """
        a | A h________ s______ the s__ to the r_____ and a s_____ |
        b | b____ came, l___ and s_____ like p_____                |
        """,
      ending: """
        Loose words, by width:
           3: sea
           4: late
           5: bloom
           6: plums. roots, second sweet,
           7: stirred
           9: hurricane
        Still to ask: Elsie, Tuppence, Agnes, Mungo and Posy.

        Eaten 9, pencilled 0, given back 0, loose 9.
        """,
    )
  })
}

test "without --initials, no gap has a letter" {
  with_tool(() => {
    write_file("guesses.txt", "a3 hurricane\n")
    expect_sheet(
      hurricane_year,
      "--pencil guesses.txt",
      rows: """
        a | A hurricane _______ the ___ to the ______ and a ______ |
        b | _____ came, ____ and ______ like ______                |
        """,
      ending: """
        a3 hurricane: right, eaten by Mungo

        Loose words, by width:
           3: sea
           4: late
           5: bloom
           6: plums. roots, second sweet,
           7: stirred
        Still to ask: Elsie, Tuppence, Agnes and Posy.

        Eaten 9, pencilled 1, given back 0, loose 8.
        """,
    )
  })
}

test "a wrongly guessed gap shows its initial, which isn't a right guess itself" {
  with_tool(() => {
    write_file("guesses.txt", "a3 hurricane\nb1 storm\na25 s\n")
    expect_sheet(
      hurricane_year,
      "--ask Tuppence --pencil guesses.txt --initials",
      rows: """
        a | A hurricane s______ the s__ to the r_____ and a s_____ |
        b | b____ came, late and s_____ like plums.                |
        """,
      ending: """
        a3 hurricane: right, eaten by Mungo
        b1 storm: wrong
        a25 s: wrong

        Loose words, by width:
           3: sea
           5: bloom
           6: roots, second sweet,
           7: stirred
        Still to ask: Elsie, Agnes and Posy.

        Eaten 9, pencilled 1, given back 2, loose 6.
        """,
    )
  })
}

test "an initial is capital or small, as it fell" {
  with_tool(() => {
    expect_sheet(
      letter_year,
      "--initials",
      rows: """
        a | Someone on the M_______ r___ a l_____ twice, t___ it   |
        b | s_____ and t____ it after the c_______ it c___ with.   |
        c | A young h_______ mistook a s______ for the way h____   |
        d | The v______ pushed all night, and the e__ took it      |
        """,
      ending: """
        Loose words, by width:
           3: ebb
           4: came read tore
           5: home. threw
           6: letter small,
           7: sandbar village
           8: Marigold cherries humpback
        Still to ask: Mabel, Sorrel, Hob, Pudge, Moll, Basil, Myrtle, Bodkin, Hazel,
        Medlar, Maud, Radish and Tuppence.

        Eaten 13, pencilled 0, given back 0, loose 13.
        """,
    )
  })
}

test "words that are given back are whole, and the rest have initials" {
  with_tool(() => {
    expect_sheet(
      orchard_year,
      "--ask teapot-2 --initials",
      rows: """
        a | A cloud of locusts set out for a warmer country and    |
        b | misjudged the width of the water.                      |
        c | The river broke its banks and sent us an o_______ with |
        d | the b______ still on it and a surprised h___           |
        """,
      ending: """
        Loose words, by width:
           4: hen.
           7: blossom
           8: orchard,
        Still to ask: Pippin-2, Muffin-2 and Tilly-2.

        Eaten 7, pencilled 0, given back 4, loose 3.
        """,
    )
  })
}

test "--initials doesn't give away a word of one letter" {
  with_tool(() => {
    write_file("g", "b29 a\nc38 I\n")
    parts = run_command("--seed 3 --years 3 --sheet 3 --initials --pencil g").stdout
      .split_text("\n\n")
      .list()
    expect parts[1].lines()[1..9] == [
      "Mar Long Ooze      a | A__ t___ w_____ h__ f_____ s___ a_ h__ p____ l______   |",
      "                   b | h__ b_ t____ t_ b_______ O_ a b_____ c___ m______ s__  |",
      "                   c | a____ t___ t_ s____ T___ s_____ i_ _ r___ u____ h__    |",
      "                   d | l___ s____ h__ b____ a___ a_ _ s_____ w___ p______     |",
      "                   e | r_______ and then, slowly, the o_____ w____ a_____     |",
      "                   f | H_______ b____ h__ l______ d____ t_____ w___ h__       |",
      "                   g | n_____ y____ o_ k_____ f____ b______ o_ g_____ o___ _  |",
      "                   h | h____ a_ b__ a_ _ b____ e____ s___ s__ k____           |",
    ]
    expect parts[2].lines() == ["b29 a: right, eaten by Petunia", "c38 I: wrong"]
    expect parts[3].lines()[1] == "   1: a a a a"
    expect parts[4] == "Eaten 74, pencilled 1, given back 0, loose 73.\n"
  })
}

test "--initials changes nothing in a year with no loose words" {
  with_tool(() => {
    whole = "--seed 5 --years 6 " + each("--sheet 5", "--sheet 3 --ask all")
    plain = run_command(whole)
    expect plain.stdout.ends_with("The year is whole.\n")
    expect run_command("{whole} --initials") == plain
  })
}
