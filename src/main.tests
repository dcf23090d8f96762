// These tests run the real main on a simulated machine.
import server/scenarios { CommandResult, read_file, run_command, write_file }

fn with_tool(scene: fn()) { scenarios.run(main, autostart: false, files: [], scene) }

test "--out saves what would have been printed" with scenarios {
  with_tool(() => {
    printed = run_command("--seed 1")
    expect printed.exit_code == 0 and printed.stdout.contains("Long Ooze")
    expect run_command("--seed 1 --out core.txt") == CommandResult {}
    expect read_file("core.txt") == printed.stdout
  })
}

test "a file that can't be saved is reported" with scenarios {
  with_tool(() => {
    expect run_command("--out nowhere/core.txt") == CommandResult {
      exit_code: 1,
      stderr: "uneaten: \"nowhere/core.txt\": no such file or folder\n",
    }
  })
}

test "the newest year is on top" with scenarios {
  with_tool(() => {
    headings = run_command("--years 3").stdout.lines().filter(line => line.starts_with("YEAR "))
    expect headings.map(line => line[..6]) == ["YEAR 3", "YEAR 2", "YEAR 1"]
  })
}

test "a history that was made with no seed can be made again from its title" with scenarios {
  with_tool(() => {
    first = run_command("--years 5").stdout
    (_, some(after)) = first.cut_text("Core no. ") else panic("the title has no seed")
    expect run_command("--years 5 --seed {after.cut(',').0}").stdout == first
    expect run_command("--years 5 --seed -1").stdout != first
  })
}

test "a bad number is refused" with scenarios {
  with_tool(() => {
    result = run_command(each("--years 0", "--years -3", "--years many", "--seed 1.5"))
    expect result.exit_code == 2 and result.stdout == "" and result.stderr.starts_with("uneaten: ")
  })
}

fn printing(page: Str) -> CommandResult { CommandResult { stdout: page + "\n" } }

// A refusal gives its reason, prints no sheet and saves nothing.
fn expect_refusal(arguments: Str, exit_code: u8, reason: Str) {
  write_file("old.txt", "as it was")
  for out in ["", " --out old.txt", " --out new.txt"] {
    expect run_command(arguments + out)
      == CommandResult { exit_code, stderr: "uneaten: {reason}\n" }
  }

  expect read_file("old.txt") == "as it was" and read_file("new.txt") is none
}

test "a fresh sheet has underscores in every gap, and lists the loose words" with scenarios {
  with_tool(() => {
    expect run_command("--seed 5 --years 6 --sheet 2") == printing("""
      Core no. 5, being 6 years of the deep seabed

      YEAR 2               +-....:....1....:....2....:....3....:....4....:....5....-+
      Jul Clinker Bank   a | The _____ ______ their ________ to _____ and the       |
                         b | ________ _______ ____ of the _______                   |
      Apr Cold Saucer    c | The salmon smelled home from a thousand miles off, and |
                         d | some were so glad that they forgot about the seals.    |
      Jan Great Dimple   e | The ___ ______ with _____ the _______ ______ and they  |
                         f | roasted an __ on the ___ until the ___ objected.       |
                           +--------------------------------------------------------+
        Current from the north. Of 55 words, 39 remain. I measured each gap, which is
        a way of listening.
        - The Mitten herd, four of them, kept to Great Dimple. It ate eight words at
          Great Dimple.
        - The Footstool herd, five strong, tiptoed from Flour Reach by way of Long
          Ooze to Clinker Bank. It ate five words at Clinker Bank.
        - The Candle herd, five strong, walked from Flour Reach by way of Long Ooze
          to Clinker Bank. It ate three words at Clinker Bank.

      Loose words, by width:
         2: ox
         3: ice ice sea
         4: most
         5: cold, hunt, orcas
         6: froze, smoked taught
         7: dropped harbour lesson.
         8: children children
      Still to ask: Mabel, Elsie, Hester, Sorrel, Una, Hob, Pudge, Damson, Ned, Wick
      and Myrtle.

      Eaten 16, pencilled 0, given back 0, loose 16.
      """)
  })
}

test "a lean year is whole from the start" with scenarios {
  with_tool(() => {
    expect run_command("--seed 5 --years 6 --sheet 5") == printing("""
      Core no. 5, being 6 years of the deep seabed

      YEAR 5               +-....:....1....:....2....:....3....:....4....:....5....-+
      Aug Sea Pen Row    a | A cloud went over that did not resemble anything. It   |
                         b | was followed at an interval by a similar cloud.        |
                           +--------------------------------------------------------+
        Current from the north-east. We know more about this year than anyone could
        wish.
        - The Mitten herd, four in all, trudged from Pale Furrow to Widow's Apron. It
          dozed among the great bones. Elsie died, being old.
        - The Footstool herd, four strong, stayed at Pale Furrow.
        - The Candle herd, three in all, did not stir from Cable Crossing. Wick died,
          being old.
        - The Inkwell herd, three strong, stayed at Pale Furrow.
        - The Doorknob herd, three of them, stood facing the current at Pale Furrow.
        - The Bolster herd, four strong, trudged from Pale Furrow to Great Dimple.

      Eaten 0, pencilled 0, given back 0, loose 0. The year is whole.
      """)
  })
}

test "--out saves a sheet" with scenarios {
  with_tool(() => {
    expect run_command("--seed 5 --sheet 40 --out sheet.txt") == CommandResult {}
    expect read_file("sheet.txt") == run_command("--seed 5 --sheet 40").stdout
  })
}

test "a sheet needs a seed, and a year of that core" with scenarios {
  with_tool(() => {
    expect_refusal("--sheet 2", 2, "--sheet needs --seed, to say which core it's from (see --help)")
    for year in [7, 0, -1] {
      expect_refusal(
        "--seed 5 --years 6 --sheet {year}",
        2,
        "--sheet has to be a year of the core, from 1 to --years (see --help)",
      )
    }
  })
}

test "a herd gives back for those who died or left it, and a new herd has nothing" with scenarios {
  with_tool(() => {
    expect run_command("--seed 5 --years 6 --sheet 3 --ask Inkwell,candle") == printing("""
      Core no. 5, being 6 years of the deep seabed

      YEAR 3               +-....:....1....:....2....:....3....:....4....:....5....-+
      Mar Widow's Apron  a | All ____ winter ___ family swam at ___ pace, _______   |
                         b | her __ _____ __ ________ __ _ ______ ____ _______ she  |
                         c | _____ them __ _____ They ______ __ _ ____ _____ ___    |
                         d | last _____ had blown ____ __ _ ______ ____ _______     |
                         e | rainbow, and then, slowly, the oldest whale ______     |
                         f | ___________ began her longest _____ taking ____ her    |
                         g | ______ _____ __ ______ _____ barrels __ golden ____ a  |
                         h | _____ __ big __ a _____ every ____ ___ knew.           |
                           +--------------------------------------------------------+
        Current from the east. Of 78 words, four remain. I have sieved this layer
        three times. It is the greatest feast in the core, and whatever it was, I
        believe they were happy.
        - The Mitten herd, four strong, tiptoed from Great Dimple to Widow's Apron.
          It ate 20 words at Widow's Apron. Jasper was born to Elsie. Nib was born to
          Hester. Bodkin was born to Sorrel. At Widow's Apron the herd divided, very
          politely: Hester took Jasper and Nib, and I have called them the Inkwell
          herd.
        - The Footstool herd, five strong, tiptoed from Clinker Bank by way of Little
          Dimple to Widow's Apron. It ate 26 words at Widow's Apron. Otto was born to
          Enid. Hazel was born to Una. Medlar was born to Pudge. Damson grew old and
          stopped. At Widow's Apron the herd divided: Enid took Una and Otto, and I
          have called them the Doorknob herd.
        - The Candle herd, five in all, ambled from Clinker Bank by way of Little
          Dimple to Widow's Apron. It ate 28 words at Widow's Apron. Ned grew old and
          stopped. Maud was born to Basil. Radish was born to Wick. Tuppence was born
          to Myrtle. At Widow's Apron the herd divided, without ill feeling: Myrtle
          took Maud and Tuppence, and I have called them the Bolster herd.

      Loose words, by width:
         1: a a a
         2: On as as as by in of of to to
         3: her her her she
         4: away cold oil, ring song that wet, with
         5: asked boat, dive, forty heart spout stop. turns until years
         6: alive, bright krill, ninety small, stayed
         7: lifting morning perfect
         8: breathe.
        11: Marguerite,
      Still to ask: Mabel, Elsie, Hester, Sorrel, Enid, Una, Hob, Pudge and Damson.

      Eaten 74, pencilled 0, given back 28, loose 46.
      """)
  })
}

test "only a sea pig or a herd of this core can be asked, and only for a sheet" with scenarios {
  with_tool(() => {
    expect_refusal("--seed 5 --ask Mabel", 2, "--ask needs --sheet (see --help)")
    expect_refusal(
      "--seed 5 --years 6 --sheet 2 --ask Mabel,Moby",
      2,
      "there's no sea pig or herd called \"Moby\" in this core",
    )
    expect_refusal(
      "--seed 11 --sheet 2 --ask staple",
      2,
      "\"staple\" is a crab, and only sea pigs and herds can be asked",
    )
  })
}
