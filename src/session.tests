import ./dealer { Level }
import ./helpers { ask, last_reply }
import ./samples { purple_game, seed_2 }

test "a bought record goes into the ledger" {
  expect last_reply(purple_game(), [each("buy Dirk", "  BUY d ", "buy di"), "ledger"]) == """
    PLANT   PARENTS      BLOOM              PENCIL
    Anna    -            deep purple
    Bram    -            (record for sale)

    Cato    Anna x Bram  deep red
    Dirk    Anna x Bram  deep blue

    bulb 1  Cato x Dirk  (unflowered)
    bulb 2  Anna x Bram  (unflowered)

    Prized: deep purple. Purse: 290 guilders. Next record: 40.
    """
}

test "the rules come with the opening, and can be read again" {
  expect purple_game().opening().contains(pages.rules)
  expect last_reply(purple_game(), ["rules"]) == pages.rules
  expect last_reply(purple_game(), [each("help", "?")]) == commands.help
}

test "a command's short or other name does as the command does" {
  var session = seed_2()
  expect ask(edit session, "n a ry") == "Anna: RY"
  expect ask(edit session, "pencil Anna D W") == "Anna: RY DW"
  expect ask(edit session, "s Anna").starts_with("Anna pale red [RY DW]\n")
  for (short, long) in [("s Anna", "show Anna"), ("l", "ledger"), ("help why", "help")] {
    expect ask(edit session, short) == ask(edit session, long)
  }

  expect ask(edit session, "exit") == "You leave the market without a bulb." and session.is_over
}

test "a mistake is explained, and changes nothing" {
  (line, reply) = each(
    ("dance", "That isn't a command. Type help for the list."),
    ("buy", "Name one plant, as in: buy Anna"),
    ("buy bram dirk", "Name one plant, as in: buy Anna"),
    ("buy zeger", "The ledger has no such plant."),
    ("buy bulb b", "Name one plant, as in: buy Anna"),
    ("note bulb d w", "The ledger has no such plant."),
    ("bulb", "That isn't a command. Type help for the list."),
    ("buy anna", "You already know that Anna bloomed deep purple."),
    ("buy bulb 1", "Nobody has seen bulb 1 in flower. To stake all on it, type: choose bulb 1"),
    ("choose anna", "Choose a bulb by its number, from 1 to 2."),
    ("choose 0", "Choose a bulb by its number, from 1 to 2."),
    ("choose 3", "Choose a bulb by its number, from 1 to 2."),
    ("note anna", "Name a plant and its genes, as in: note Anna RB D?"),
    ("note anna dd red", "A mark looks like RB, DW, RR/RY, R? or -Y."),
    ("note anna r b y", "No pair of genes fits all those marks."),
    ("check", "You haven't penciled anything in yet."),
    ("quit it", "Type quit by itself."),
    ("exit now", "Type exit by itself."),
    ("l all", "Type l by itself."),
    ("s", "Name one plant, as in: s Anna"),
  )
  var session = purple_game()
  expect session.reply(line) == reply
  expect session == purple_game()
}

test "each level has its own starting purse" {
  (level, purse) = each((Level.apprentice, 370), (Level.journeyman, 450), (Level.master, 670))
  expect Session(dealer.deal(level, 32))
    .opening()
    .contains("Purse: {purse} guilders. Next record: 20.")
}

test "no line causes a panic" (text: Text) {
  start = each("", "note ", "note a ", "why ", "why a ", "buy ", "choose ")
  _ = last_reply(purple_game(), [start + text])
}
