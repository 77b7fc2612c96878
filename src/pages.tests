import ./genes { Genome, Trait }
import ./helpers { around, ask, last_reply, on_one_line, type_lines }
import ./samples { purple_game, seed_2 }

// Returns the word that the page of rules puts beside a pair.
fn printed_meaning(letters: Str) -> Text {
  for line in rules.lines() {
    words = line.words().filter(word => word is not "Hue" | "Dye" | "or")
    count = words.find_where(word => word != word.upper_ascii()) else continue
    if line.starts_with("  ") and words[..count].has(letters) { return words[count] }
  }

  panic("the rules leave out {letters}")
}

test "the rules that the player reads give every plant its color" {
  genome = Genome { hue: each(Trait.hue.pairs()), dye: each(Trait.dye.pairs()) }
  (hue, dye) = (printed_meaning(genome.hue.letters()), printed_meaning(genome.dye.letters()))
  expect "{genome.color()}" == if dye == "white" { dye } else { "{dye} {hue}" }
}

test "show draws a plant's ancestors, and lists its children" {
  expect last_reply(purple_game(), ["note a rb dd", "show 1"]) == """
    bulb 1 (unflowered)
    |- Cato deep red
    |  |- Anna deep purple [RB DD]
    |  `- Bram (record for sale)
    `- Dirk (record for sale)
       |- Anna deep purple [RB DD]
       `- Bram (record for sale)
    """
  expect last_reply(purple_game(), ["show bram"]) == """
    Bram (record for sale)

    Children
      Cato deep red, with Anna deep purple
      Dirk (record for sale), with Anna deep purple
      bulb 2 (unflowered), with Anna deep purple
    """
}

test "show breaks a child's long line after its comma" {
  var session = seed_2()
  type_lines(edit session, ["note Griet RR/RB/RY/BB/BY D?", "note Bram RR/RY D?"])
  page = ask(edit session, "show Cato")
  expect "Children{around(page, "Children").1}" == """
    Children
      Griet (record for sale) [RR/RB/RY/BB/BY D?],
        with Bram (record for sale) [RR/RY D?]
      Hugo (record lost), with Bram (record for sale) [RR/RY D?]
      Ida deep red, with Bram (record for sale) [RR/RY D?]
    """
}

test "a child's line of exactly 80 columns is left whole" {
  var session = seed_2()
  type_lines(edit session, ["note Hugo RR/RB/RY/BB/BY D?", "note Bram RR/RY D?"])
  whole = "  Hugo (record lost) [RR/RB/RY/BB/BY D?], with Bram (record for sale) [RR/RY D?]"
  expect whole.size == 80 and ask(edit session, "show Cato").lines().has(whole)

  _ = ask(edit session, "note Hugo DD/WW")
  expect ask(edit session, "show Cato").contains(
    "\n  Hugo (record lost) [RR/RB/RY/BB/BY DD/WW],\n    with Bram (record for sale) [RR/RY D?]\n"
  )
}

test "check goes by the records held, and not by the real genes" {
  expect last_reply(purple_game(), ["note d bb", "note c rr", "note a yy", "check"]) == """
    Anna YY: your records rule that out.
    Cato RR: possible, but not certain. By your records it could be RY.
    Dirk BB: possible, but not certain. By your records it could be RR.
    """
  expect last_reply(purple_game(), ["note c rr", "buy b", "check"]) == "Cato RR: certain."
  expect on_one_line(last_reply(purple_game(), ["note c rr", "check", "choose 1"]))
    .contains("You took 1 hint ")
}

test "check wraps a long line" {
  var session = seed_2()
  _ = session.reply("note 1 RR/RB/RY/BB/BY")
  expect session.reply("check") == """
    bulb 1 RR/RB/RY/BB/BY: possible, but not certain. By your records it could be
    YY.
    """
}
