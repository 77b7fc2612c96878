import ./samples { purple_puzzle }

// Returns the reply to the last line, with its line breaks as spaces.
fn said(lines: [Str]) -> Text { last_reply(lines).replace("\n", " ") }

fn last_reply(lines: [Str]) -> Text {
  var session = Session(purple_puzzle()), reply = ""
  for line in lines { reply = session.reply(line) else "" }
  reply
}

test "a bought record goes into the ledger" {
  expect last_reply([each("buy Dirk", "  BUY d ", "buy di"), "ledger"]) == """
    PLANT   PARENTS      BLOOM              PENCIL
    Anna    -            deep purple
    Bram    -            (record for sale)

    Cato    Anna x Bram  deep red
    Dirk    Anna x Bram  deep blue

    bulb 1  Cato x Dirk  (unflowered)
    bulb 2  Anna x Bram  (unflowered)

    Prized: deep purple. Purse: 240 guilders. Next record: 40.
    """
}

test "a mistake is explained, and changes nothing" {
  (line, reply) = each(
    ("dance", "That isn't a command. Type help for the list."),
    ("buy", "Name one plant, as in: buy Anna"),
    ("buy bram dirk", "Name one plant, as in: buy Anna"),
    ("buy zeger", "The ledger has no such plant."),
    ("buy anna", "You already know that Anna bloomed deep purple."),
    ("buy bulb 1", "Nobody has seen bulb 1 in flower. To stake all on it, type: choose bulb 1"),
    ("choose anna", "Choose a bulb by its number, from 1 to 2."),
    ("choose 0", "Choose a bulb by its number, from 1 to 2."),
    ("choose 3", "Choose a bulb by its number, from 1 to 2."),
    ("note anna", "Name a plant and its genes, as in: note Anna RB D?"),
    ("note anna dd red", "A mark looks like RB, DW, RR/RY, R? or -Y."),
    ("note anna r b y", "No pair of genes fits all those marks."),
    ("check", "You haven't penciled anything in yet."),
    ("quit it", "Type quit by itself."),
  )
  var session = Session(purple_puzzle())
  expect session.reply(line) == reply
  expect session == Session(purple_puzzle())
}

test "the ending tells proof from guesswork, and settles the accounts" {
  proved = said(["buy b", "buy d", "choose bulb 1"])
  expect proved.contains("as your records proved")
    and proved.contains("go home with 1,000 guilders")
  guessed = said(["choose 1"])
  expect guessed.contains("could still have been")
    and guessed.contains("go home with 1,060 guilders")
  wrong = said(["choose 2"])
  expect wrong.contains("Yours is deep blue, not deep purple")
    and wrong.contains("go home with 61 guilders")
  expect wrong.contains("With them, bulb 1 was certain")
}

test "a mark replaces the last one for its trait, and stays until it's erased" {
  expect said(["note c dd", "note cato ry", "note c rr"]) == "Cato: RR DD"
  expect said(["note bulb 1 r -y"]) == "bulb 1: RR/RB"
  expect said(["note c dd r", "ledger"]).contains("deep red           R? DD")
  expect not said(["note c dd r", "erase c", "ledger"]).contains("DD")
}

test "check goes by the records held, and not by the real genes" {
  expect last_reply(["note d bb", "note c rr", "note a yy", "check"]) == """
    Anna YY: your records rule that out.
    Cato RR: possible, but not certain. By your records it could be RY.
    Dirk BB: possible, but not certain. By your records it could be RR.
    """
  expect said(["note c rr", "buy b", "check"]) == "Cato RR: certain."
  expect said(["note c rr", "check", "choose 1"]).contains("You took 1 hint ")
}
