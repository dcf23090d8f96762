// These tests run the real main on a simulated machine.
import server/scenarios { CommandResult, read_file, run_command, write_file }

fn with_tool(scene: fn()) { scenarios.run(main, autostart: false, files: [], scene) }

test "--out saves what would have been printed" with scenarios {
  with_tool(() => {
    printed = run_command("--seed 1")
    expect printed.exit_code == 0 and printed.stdout.contains("Long Ooze")
    expect run_command("--seed 1 --out core.txt") == CommandResult {}
    expect read_file("core.txt") == printed.stdout
  })
}

test "a file that can't be saved is reported" with scenarios {
  with_tool(() => {
    expect run_command("--out nowhere/core.txt") == CommandResult {
      exit_code: 1,
      stderr: "uneaten: \"nowhere/core.txt\": no such file or folder\n",
    }
  })
}

test "the newest year is on top" with scenarios {
  with_tool(() => {
    headings = run_command("--years 3").stdout.lines().filter(line => line.starts_with("YEAR "))
    expect headings.map(line => line[..6]) == ["YEAR 3", "YEAR 2", "YEAR 1"]
  })
}

test "a history that was made with no seed can be made again from its title" with scenarios {
  with_tool(() => {
    first = run_command("--years 5").stdout
    (_, some(after)) = first.cut_text("Core no. ") else panic("the title has no seed")
    expect run_command("--years 5 --seed {after.cut(',').0}").stdout == first
    expect run_command("--years 5 --seed -1").stdout != first
  })
}

test "a bad number is refused" with scenarios {
  with_tool(() => {
    result = run_command(each("--years 0", "--years -3", "--years many", "--seed 1.5"))
    expect result.exit_code == 2 and result.stdout == "" and result.stderr.starts_with("uneaten: ")
  })
}

fn printing(page: Str) -> CommandResult { CommandResult { stdout: page + "\n" } }

// A refusal gives its reason, prints no sheet and saves nothing.
fn expect_refusal(arguments: Str, exit_code: u8, reason: Str) {
  write_file("old.txt", "as it was")
  for out in ["", " --out old.txt", " --out new.txt"] {
    expect run_command(arguments + out)
      == CommandResult { exit_code, stderr: "uneaten: {reason}\n" }
  }

  expect read_file("old.txt") == "as it was" and read_file("new.txt") is none
}

test "a fresh sheet has underscores in every gap, and lists the loose words" with scenarios {
  with_tool(() => {
    expect run_command("--seed 5 --years 6 --sheet 2") == printing("""
      Core no. 5, being 6 years of the deep seabed

      YEAR 2               +-....:....1....:....2....:....3....:....4....:....5....-+
      Jul Clinker Bank   a | The _____ ______ their ________ to _____ and the       |
                         b | ________ _______ ____ of the _______                   |
      Apr Cold Saucer    c | The salmon smelled home from a thousand miles off, and |
                         d | some were so glad that they forgot about the seals.    |
      Jan Great Dimple   e | The ___ ______ with _____ the _______ ______ and they  |
                         f | roasted an __ on the ___ until the ___ objected.       |
                           +--------------------------------------------------------+
        Current from the north. Of 55 words, 39 remain. I measured each gap, which is
        a way of listening.
        - The Mitten herd, four of them, kept to Great Dimple. It ate eight words at
          Great Dimple.
        - The Footstool herd, five strong, tiptoed from Flour Reach by way of Long
          Ooze to Clinker Bank. It ate five words at Clinker Bank.
        - The Candle herd, five strong, walked from Flour Reach by way of Long Ooze
          to Clinker Bank. It ate three words at Clinker Bank.

      Loose words, by width:
         2: ox
         3: ice ice sea
         4: most
         5: cold, hunt, orcas
         6: froze, smoked taught
         7: dropped harbour lesson.
         8: children children
      Still to ask: Mabel, Elsie, Hester, Sorrel, Una, Hob, Pudge, Damson, Ned, Wick
      and Myrtle.

      Eaten 16, pencilled 0, given back 0, loose 16.
      """)
  })
}

test "a lean year is whole from the start" with scenarios {
  with_tool(() => {
    expect run_command("--seed 5 --years 6 --sheet 5") == printing("""
      Core no. 5, being 6 years of the deep seabed

      YEAR 5               +-....:....1....:....2....:....3....:....4....:....5....-+
      Aug Sea Pen Row    a | A cloud went over that did not resemble anything. It   |
                         b | was followed at an interval by a similar cloud.        |
                           +--------------------------------------------------------+
        Current from the north-east. We know more about this year than anyone could
        wish.
        - The Mitten herd, four in all, trudged from Pale Furrow to Widow's Apron. It
          dozed among the great bones. Elsie died, being old.
        - The Footstool herd, four strong, stayed at Pale Furrow.
        - The Candle herd, three in all, did not stir from Cable Crossing. Wick died,
          being old.
        - The Inkwell herd, three strong, stayed at Pale Furrow.
        - The Doorknob herd, three of them, stood facing the current at Pale Furrow.
        - The Bolster herd, four strong, trudged from Pale Furrow to Great Dimple.

      Eaten 0, pencilled 0, given back 0, loose 0. The year is whole.
      """)
  })
}

test "--out saves a sheet" with scenarios {
  with_tool(() => {
    expect run_command("--seed 5 --sheet 40 --out sheet.txt") == CommandResult {}
    expect read_file("sheet.txt") == run_command("--seed 5 --sheet 40").stdout
  })
}

test "a sheet needs a seed, and a year of that core" with scenarios {
  with_tool(() => {
    expect_refusal("--sheet 2", 2, "--sheet needs --seed, to say which core it's from (see --help)")
    for year in [7, 0, -1] {
      expect_refusal(
        "--seed 5 --years 6 --sheet {year}",
        2,
        "--sheet has to be a year of the core, from 1 to --years (see --help)",
      )
    }
  })
}

test "a herd gives back for those who died or left it, and a new herd has nothing" with scenarios {
  with_tool(() => {
    expect run_command("--seed 5 --years 6 --sheet 3 --ask Inkwell,candle") == printing("""
      Core no. 5, being 6 years of the deep seabed

      YEAR 3               +-....:....1....:....2....:....3....:....4....:....5....-+
      Mar Widow's Apron  a | All ____ winter ___ family swam at ___ pace, _______   |
                         b | her __ _____ __ ________ __ _ ______ ____ _______ she  |
                         c | _____ them __ _____ They ______ __ _ ____ _____ ___    |
                         d | last _____ had blown ____ __ _ ______ ____ _______     |
                         e | rainbow, and then, slowly, the oldest whale ______     |
                         f | ___________ began her longest _____ taking ____ her    |
                         g | ______ _____ __ ______ _____ barrels __ golden ____ a  |
                         h | _____ __ big __ a _____ every ____ ___ knew.           |
                           +--------------------------------------------------------+
        Current from the east. Of 78 words, four remain. I have sieved this layer
        three times. It is the greatest feast in the core, and whatever it was, I
        believe they were happy.
        - The Mitten herd, four strong, tiptoed from Great Dimple to Widow's Apron.
          It ate 20 words at Widow's Apron. Jasper was born to Elsie. Nib was born to
          Hester. Bodkin was born to Sorrel. At Widow's Apron the herd divided, very
          politely: Hester took Jasper and Nib, and I have called them the Inkwell
          herd.
        - The Footstool herd, five strong, tiptoed from Clinker Bank by way of Little
          Dimple to Widow's Apron. It ate 26 words at Widow's Apron. Otto was born to
          Enid. Hazel was born to Una. Medlar was born to Pudge. Damson grew old and
          stopped. At Widow's Apron the herd divided: Enid took Una and Otto, and I
          have called them the Doorknob herd.
        - The Candle herd, five in all, ambled from Clinker Bank by way of Little
          Dimple to Widow's Apron. It ate 28 words at Widow's Apron. Ned grew old and
          stopped. Maud was born to Basil. Radish was born to Wick. Tuppence was born
          to Myrtle. At Widow's Apron the herd divided, without ill feeling: Myrtle
          took Maud and Tuppence, and I have called them the Bolster herd.

      Loose words, by width:
         1: a a a
         2: On as as as by in of of to to
         3: her her her she
         4: away cold oil, ring song that wet, with
         5: asked boat, dive, forty heart spout stop. turns until years
         6: alive, bright krill, ninety small, stayed
         7: lifting morning perfect
         8: breathe.
        11: Marguerite,
      Still to ask: Mabel, Elsie, Hester, Sorrel, Enid, Una, Hob, Pudge and Damson.

      Eaten 74, pencilled 0, given back 28, loose 46.
      """)
  })
}

test "only a sea pig or a herd of this core can be asked, and only for a sheet" with scenarios {
  with_tool(() => {
    expect_refusal("--seed 5 --ask Mabel", 2, "--ask needs --sheet (see --help)")
    expect_refusal(
      "--seed 5 --years 6 --sheet 2 --ask Mabel,Moby",
      2,
      "there's no sea pig or herd called \"Moby\" in this core",
    )
    expect_refusal(
      "--seed 11 --sheet 2 --ask staple",
      2,
      "\"staple\" is a crab, and only sea pigs and herds can be asked",
    )
  })
}

test "guesses are marked in order, and only the last in each gap counts" with scenarios {
  with_tool(() => {
    write_file(
      "guesses.txt",
      "a5 orcas\ne9 frozen\ne25 Cold\n\nf12 ax\nc5 salmon\ne31 sandbar\nf13 ox.\nb30 seal\na10 orcas\nz1 whale\n",
    )
    expect run_command(
      "--seed 5 --years 6 --sheet 2 --ask MABEL,footstool,Jasper --pencil guesses.txt"
    )
      == printing("""
        Core no. 5, being 6 years of the deep seabed

        YEAR 2               +-....:....1....:....2....:....3....:....4....:....5....-+
        Jul Clinker Bank   a | The orcas taught their children to _____ and the       |
                           b | children _______ ____ of the lesson.                   |
        Apr Cold Saucer    c | The salmon smelled home from a thousand miles off, and |
                           d | some were so glad that they forgot about the seals.    |
        Jan Great Dimple   e | The sea ______ with cold, the _______ froze, and they  |
                           f | roasted an ox on the ___ until the ___ objected.       |
                             +--------------------------------------------------------+
          Current from the north. Of 55 words, 39 remain. I measured each gap, which is
          a way of listening.
          - The Mitten herd, four of them, kept to Great Dimple. It ate eight words at
            Great Dimple.
          - The Footstool herd, five strong, tiptoed from Flour Reach by way of Long
            Ooze to Clinker Bank. It ate five words at Clinker Bank.
          - The Candle herd, five strong, walked from Flour Reach by way of Long Ooze
            to Clinker Bank. It ate three words at Clinker Bank.

        a5 orcas: right, eaten by Pudge
        e9 frozen: wrong
        e21 Cold: right, eaten by Hester
        c5 salmon: no gap there
        e31 sandbar: wrong
        f12 ox.: right, eaten by Sorrel
        b30 seal: wrong
        a10 orcas: no gap there
        z1 whale: no gap there

        Loose words, by width:
           3: ice ice
           4: most
           5: hunt,
           6: smoked
           7: dropped harbour
        Still to ask: Elsie, Hester, Sorrel, Ned, Wick and Myrtle.

        Eaten 16, pencilled 3, given back 6, loose 7.
        """)
  })
}

test "all gives back everything, and a word that was guessed too counts as pencilled"
    with scenarios {
  with_tool(() => {
    write_file("guesses.txt", "a16 marigold\nd39 tide\n")
    expect run_command("--seed 5 --years 6 --sheet 4 --ask all --pencil guesses.txt")
      == printing("""
        Core no. 5, being 6 years of the deep seabed

        YEAR 4               +-....:....1....:....2....:....3....:....4....:....5....-+
        Jun Pale Furrow    a | Someone on the Marigold read a letter twice, tore it   |
                           b | small, and threw it after the cherries it came with.   |
        May Second Thought c | A young humpback mistook a sandbar for the way home.   |
                           d | The village pushed all night, and the ebb took it      |
                           e | anyway.                                                |
                             +--------------------------------------------------------+
          Current from the south-west. Of 41 words, 28 remain.
          - The Mitten herd, four of them, tiptoed from Widow's Apron by way of Second
            Thought to Pale Furrow. It ate three words at Second Thought.
          - The Footstool herd, four of them, plodded from Widow's Apron to Pale
            Furrow. It ate four words at Pale Furrow. Hob died, full of years. Gruel
            was born to Pudge.
          - The Candle herd, four strong, toiled from Widow's Apron by way of Second
            Thought and Pale Furrow to Cable Crossing. It ate one word at Second
            Thought and two words at Pale Furrow. Basil died quietly of age.
          - The Inkwell herd, three in all, ambled from Widow's Apron to Pale Furrow.
          - The Doorknob herd, three in all, plodded from Widow's Apron by way of Great
            Dimple to Pale Furrow.
          - The Bolster herd, three strong, trudged from Widow's Apron by way of Second
            Thought to Pale Furrow. It ate one word at Second Thought and two words at
            Pale Furrow. Tansy was born to Myrtle.

        a16 marigold: right, eaten by Pudge
        d39 tide: wrong

        Eaten 13, pencilled 1, given back 12, loose 0. The year is whole.
        """)
  })
}

test "a wrong guess rubs out an earlier right one, and every stray guess is marked" with scenarios {
  with_tool(() => {
    write_file("guesses.txt", "a5 orcas\na04 The\na04 The\na99999999999999999999 ox\na9 seals\n")
    parts = run_command("--seed 5 --years 6 --sheet 2 --pencil guesses.txt").stdout
      .split_text("\n\n")
      .list()
    expect parts[1].contains("a | The _____ ______ their")
    expect parts[2].lines() == [
      "a04 The: no gap there",
      "a04 The: no gap there",
      "a99999999999999999999 ox: no gap there",
      "a5 seals: wrong",
    ]
    expect parts[4] == "Eaten 16, pencilled 0, given back 0, loose 16.\n"
  })
}

test "guesses that are malformed, unreadable or for no sheet are refused" with scenarios {
  with_tool(() => {
    sheet_with = "--seed 5 --years 6 --sheet 2 --pencil"
    write_file("guesses.txt", "a5 orcas\n\ne5 the sea\n")
    write_file("binary.txt", [0xff])
    expect_refusal("--seed 5 --pencil guesses.txt", 2, "--pencil needs --sheet (see --help)")
    expect_refusal(
      "{sheet_with} guesses.txt",
      2,
      "line 3 of the guesses has to be an address and a word, as in: b14 krill",
    )
    expect_refusal("{sheet_with} lost.txt", 1, "\"lost.txt\": no such file or folder")
    expect_refusal("{sheet_with} binary.txt", 1, "\"binary.txt\": it isn't UTF-8 text")
  })
}
