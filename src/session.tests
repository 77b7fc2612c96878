import ./samples { purple_puzzle }

// Returns the reply to the last line, with its line breaks as spaces.
fn said(lines: [Str]) -> Text { last_reply(lines).replace("\n", " ") }

fn last_reply(lines: [Str]) -> Text {
  var session = Session(purple_puzzle()), reply = ""
  for line in lines { reply = session.reply(line) else "" }
  reply
}

test "a bought record goes into the ledger" {
  expect last_reply([each("buy Dirk", "  BUY d ", "buy di"), "ledger"]) == """
    PLANT   PARENTS      BLOOM
    Anna    -            deep purple
    Bram    -            (record for sale)

    Cato    Anna x Bram  deep red
    Dirk    Anna x Bram  deep blue

    bulb 1  Cato x Dirk  (unflowered)
    bulb 2  Anna x Bram  (unflowered)

    Prized: deep purple. Purse: 240 guilders. Next record: 40.
    """
}

test "a mistake is explained, and changes nothing" {
  (line, reply) = each(
    ("dance", "That isn't a command. Type help for the list."),
    ("buy", "Name one plant, as in: buy Anna"),
    ("buy bram dirk", "Name one plant, as in: buy Anna"),
    ("buy zeger", "The ledger has no such plant."),
    ("buy anna", "You already know that Anna bloomed deep purple."),
    ("buy bulb 1", "Nobody has seen bulb 1 in flower. To stake all on it, type: choose bulb 1"),
    ("choose anna", "Choose a bulb by its number, from 1 to 2."),
    ("choose 0", "Choose a bulb by its number, from 1 to 2."),
    ("choose 3", "Choose a bulb by its number, from 1 to 2."),
    ("quit it", "Type quit by itself."),
  )
  var session = Session(purple_puzzle())
  expect session.reply(line) == reply
  expect session == Session(purple_puzzle())
}

test "the ending tells proof from guesswork, and settles the accounts" {
  proved = said(["buy b", "buy d", "choose bulb 1"])
  expect proved.contains("as your records proved")
    and proved.contains("go home with 1,000 guilders")
  guessed = said(["choose 1"])
  expect guessed.contains("could still have been")
    and guessed.contains("go home with 1,060 guilders")
  wrong = said(["choose 2"])
  expect wrong.contains("Yours is deep blue, not deep purple")
    and wrong.contains("go home with 61 guilders")
  expect wrong.contains("With them, bulb 1 was certain")
}
