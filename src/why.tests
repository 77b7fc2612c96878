import ./dealer { Level }
import ./helpers { ask, ask_on_one_line, on_one_line, subsets, type_lines }
import ./model
import ./samples { seed_32 }
import ./session { Session }
import ./skeptic

test "a mark that needs no steps gets a sentence" {
  var session = seed_32()
  expect ask(edit session, "why Floris YY") == "Floris YY: certain.\nFloris bloomed deep yellow."
  expect ask(edit session, "why Floris R")
    == "Floris R?: your records rule that out.\nFloris bloomed deep yellow."
  expect ask(edit session, "why Floris DD/DW/WW")
    == "Floris DD/DW/WW: certain.\nThat's true of every tulip."
}

test "steps explain each pair, hue first, and leave the marks and the purse alone" {
  var session = seed_32()
  before = ask(edit session, "ledger")
  expect ask(edit session, "why dirk d y") == """
    Dirk Y?: certain.
      * Floris (deep yellow, YY) took one hue gene from Dirk. So Dirk must carry
        Y.

    Dirk D?: certain.
      * Floris (deep yellow, DD) took one dye gene from Dirk. So Dirk must carry
        D.
    """
  expect ask(edit session, "why Ida Y?") == """
    Ida Y?: your records rule that out.
      * Bram (pale purple, RB) can pass on only R or B, and Anna (pale purple, RB)
        can pass on only R or B. So their child Ida (white) must lack Y.
    """
  expect ask(edit session, "ledger") == before and before.contains("Purse: 370 guilders.")
}

const dirk_yy = """
  Dirk YY: possible, but not certain. By your records it could be RY.
  One way that it could be, which may not be the real one:
  PLANT   PARENTS      BLOOM              GENES
  Anna    -            pale purple        RB
  Bram    -            pale purple        RB
  Cato    -            pale yellow        YY
  Dirk    -            (record lost)      RY

  Elsje   Cato x Dirk  (record for sale)  RY
  Floris  Cato x Dirk  deep yellow        YY
  Griet   Bram x Anna  (record for sale)  RR
  Hugo    Bram x Anna  (record for sale)  RR
  Ida     Bram x Anna  white              RR
  """

test "a mark that's only possible gets a garden in which it fails" {
  var session = seed_32()
  expect ask(edit session, "why Dirk Y Y") == dirk_yy
}

test "a name alone asks about its marks, a repeat counts once, and a refusal doesn't count" {
  var session = seed_32()
  for line in ["why", "why Dirk"] {
    expect ask(edit session, line) == "Name a plant and its genes, as in: why Anna RB D?"
  }

  for line in ["why Zed RR", "why Zed", "why 4", "why bulb"] {
    expect ask(edit session, line) == "The ledger has no such plant."
  }

  expect ask(edit session, "why Dirk Y Y Y") == "No pair of genes fits all those marks."
  expect ask(edit session, "why Dirk red") == "A mark looks like RB, DW, RR/RY, R? or -Y."
  expect session == seed_32()

  _ = ask(edit session, "note Dirk YY")
  expect ask(edit session, "why Dirk") == dirk_yy
  expect ask(edit session, "why d yy") == dirk_yy
  expect ask_on_one_line(edit session, "choose 1").contains("You took 1 hint and")
}

test "what simple steps can't reach is said to be so" {
  reason = "No simple steps show it, but every garden that fits your records agrees."
  var apprentice = Session(dealer.deal(:apprentice, 3)), master = Session(dealer.deal(:master, 5))
  expect ask(edit apprentice, "why 1 RB") == "bulb 1 RB: your records rule that out.\n{reason}"
  expect ask(edit master, "why Cato RR") == "Cato RR: your records rule that out.\n{reason}"
}

const bulb_1_blue = """
  PLANT   PARENTS         BLOOM              GENES
  Anna    -               pale purple        RB DW
  Bram    -               pale purple        RB DW
  Cato    -               pale yellow        YY DW
  Dirk    -               (record lost)      RY DD

  Elsje   Cato x Dirk     (record for sale)  RY DD
  Floris  Cato x Dirk     deep yellow        YY DD
  Griet   Bram x Anna     (record for sale)  RB DD
  Hugo    Bram x Anna     (record for sale)  RR DD
  Ida     Bram x Anna     white              RR WW

  bulb 1  Floris x Griet  (unflowered)       BY DD
  """

test "a bulb alone asks about the prize, whatever is penciled" {
  var session = seed_32()
  type_lines(edit session, ["note Griet RR DD", "note 1 RY DD"])
  expect ask(edit session, "why 1") == """
    Your records allow bulb 1 to bloom deep red, but leave room for deep blue.
    One way that it could be, which may not be the real one:
    {bulb_1_blue}
    """

  _ = ask(edit session, "buy Griet")
  expect ask(edit session, "why bulb 1") == """
    Your records prove that bulb 1 will bloom deep red.
      * Bram (pale purple, RB) can pass on only R or B, and Anna (pale purple, RB)
        can pass on only R or B. So their child Griet (deep red, RR/RY) must be
        RR.
      * Floris (deep yellow, YY) can pass on only Y, and Griet (deep red, RR) can
        pass on only R. So their child bulb 1 must be RY.
      * Floris (deep yellow, DD) can pass on only D, and Griet (deep red, DD) can
        pass on only D. So their child bulb 1 must be DD.
    """

  spring = ask_on_one_line(edit session, "choose 1")
  expect spring.contains("Well reasoned! The clerk's records read:")
  expect spring.contains("go home with 1,150 guilders. You took 2 hints and")
}

const bulb_3_steps = """
    * Floris (deep yellow, YY) can pass on only Y, and Hugo (deep blue, BB/BY)
      can pass on only B or Y. So their child bulb 3 must be BY or YY.
  """

test "a bulb is ruled out by one pair, and the ending gives the same reason" {
  var session = seed_32()
  _ = ask(edit session, "buy Hugo")
  expect ask(edit session, "why 3")
    == "Your records prove that bulb 3 won't bloom deep red.\n{bulb_3_steps}"

  spring = ask(edit session, "choose 3")
  expect spring.contains("onion.\n\nYour records had ruled it out:\n{bulb_3_steps}\n\nThe clerk's")
  expect on_one_line(spring).contains("go home with 151 guilders. You took 1 hint and")
}

test "an unproved bulb that blooms prized is shown the garden in which it doesn't" {
  var session = seed_32()
  expect ask(edit session, "choose 1")
    .contains("room for deep blue.\n\nIt could have been like this:\n{bulb_1_blue}\n\nThe clerk's")
}

// Asks about each mark for every plant, before and after buying all the records.
fn ask_of_every_plant(level: Level, seed: Int, words: [Text]) {
  puzzle = dealer.deal(level, seed)
  for held in [puzzle.opening, puzzle.complete] {
    var session = Session(copy puzzle)
    for plant, entry in held.entries {
      if entry != puzzle.opening.entries[plant] { _ = ask(edit session, "buy {held.name(plant)}") }
    }

    for plant in 0..held.entries.size {
      for word in words {
        reply = ask(edit session, "why {held.name(plant)} {word}")
        skeptic.read_about_mark(held, plant, model.pairs_meant(word), reply)
      }
    }
  }
}

test "every mark that can be made gets a sound reason" {
  choices = subsets(each(model.hue_pairs, model.dye_pairs))
  ask_of_every_plant(:apprentice, each(3, 32), choices[1..].map(pairs => pairs.join("/")))
}

test "and so do the usual marks at each level" {
  set_time_limit(120s)
  others: List<Text> = ["R?", "B?", "Y?", "RR/RY", "BB/BY"]
  ask_of_every_plant(each(Level.all), each(4..7), model.hue_pairs + model.dye_pairs + others)
}

test "whichever records are held, every bulb gets a sound reason" {
  set_time_limit(120s)
  puzzle = dealer.deal(each(Level.all), each(3..6))
  for records in subsets(puzzle.opening.plants_marked(:withheld)) {
    held = puzzle.with_records(copy puzzle.opening, records)
    for bulb in held.bulbs() {
      skeptic.read_about_bulb(held, bulb, "{puzzle.prize}", about_bulb(held, bulb, puzzle.prize))
    }
  }
}

test "the opening and the help tell of why" {
  var session = seed_32()
  expect session.opening().ends_with("hint, why, choose NUMBER or help.")
  help = ask(edit session, "help")
  expect help.lines().any(line => line.starts_with("why ") and line.ends_with("(counts as a hint)"))
  expect "{session.opening()}\n{help}".lines().all(line => line.size <= 80)
}
