import ./dealer { Level }
import ./helpers { around, ask, ask_on_one_line, on_one_line, type_lines }
import ./samples { purple_game, seed_2, seed_32 }

// Returns the reply to the last line, with its line breaks as spaces.
fn said(lines: [Str]) -> Text { last_reply(lines).replace("\n", " ") }

fn last_reply(lines: [Str]) -> Text {
  var session = purple_game(), reply = ""
  for line in lines { reply = session.reply(line) else "" }
  reply
}

test "a bought record goes into the ledger" {
  expect last_reply([each("buy Dirk", "  BUY d ", "buy di"), "ledger"]) == """
    PLANT   PARENTS      BLOOM              PENCIL
    Anna    -            deep purple
    Bram    -            (record for sale)

    Cato    Anna x Bram  deep red
    Dirk    Anna x Bram  deep blue

    bulb 1  Cato x Dirk  (unflowered)
    bulb 2  Anna x Bram  (unflowered)

    Prized: deep purple. Purse: 290 guilders. Next record: 40.
    """
}

test "the rules come with the opening, and can be read again" {
  expect purple_game().opening().contains(pages.rules)
  expect last_reply(["rules"]) == pages.rules
  expect last_reply([each("help", "?")]) == commands.help
}

test "a mistake is explained, and changes nothing" {
  (line, reply) = each(
    ("dance", "That isn't a command. Type help for the list."),
    ("buy", "Name one plant, as in: buy Anna"),
    ("buy bram dirk", "Name one plant, as in: buy Anna"),
    ("buy zeger", "The ledger has no such plant."),
    ("buy bulb b", "Name one plant, as in: buy Anna"),
    ("note bulb d w", "The ledger has no such plant."),
    ("bulb", "That isn't a command. Type help for the list."),
    ("buy anna", "You already know that Anna bloomed deep purple."),
    ("buy bulb 1", "Nobody has seen bulb 1 in flower. To stake all on it, type: choose bulb 1"),
    ("choose anna", "Choose a bulb by its number, from 1 to 2."),
    ("choose 0", "Choose a bulb by its number, from 1 to 2."),
    ("choose 3", "Choose a bulb by its number, from 1 to 2."),
    ("note anna", "Name a plant and its genes, as in: note Anna RB D?"),
    ("note anna dd red", "A mark looks like RB, DW, RR/RY, R? or -Y."),
    ("note anna r b y", "No pair of genes fits all those marks."),
    ("check", "You haven't penciled anything in yet."),
    ("quit it", "Type quit by itself."),
  )
  var session = purple_game()
  expect session.reply(line) == reply
  expect session == purple_game()
}

test "the ending tells proof from guesswork, and settles the accounts" {
  proved = said(["buy b", "buy d", "choose bulb 1"])
  expect proved.contains("as your records proved")
    and proved.contains("go home with 1,050 guilders")
  guessed = said(["choose 1"])
  expect guessed.contains("yours left room for") and guessed.contains("go home with 610 guilders")
  wrong = said(["choose 2"])
  expect wrong.contains("Yours is deep blue, not deep purple")
    and wrong.contains("go home with 111 guilders")
  expect wrong.contains("With them, bulb 1 was certain")
}

test "a mark replaces the last one for its trait, and stays until it's erased" {
  expect said(["note c dd", "note cato ry", "note c rr"]) == "Cato: RR DD"
  expect said(["note bulb 1 r -y"]) == "bulb 1: RR/RB"
  expect said(["note c dd r", "ledger"]).contains("deep red           R? DD")
  expect not said(["note c dd r", "erase c", "ledger"]).contains("DD")
}

test "each level has its own starting purse" {
  (level, purse) = each((Level.apprentice, 370), (Level.journeyman, 450), (Level.master, 670))
  expect Session(dealer.deal(level, 32))
    .opening()
    .contains("Purse: {purse} guilders. Next record: 20.")
}

test "a bare letter given twice is a pair" {
  var session = seed_32()
  expect ask_on_one_line(edit session, "note Dirk Y Y") == "Dirk: YY"
  expect ask_on_one_line(edit session, "check")
    == "Dirk YY: possible, but not certain. By your records it could be RY."
  expect ask_on_one_line(edit session, "note dirk y d y d") == "Dirk: YY DD"
  expect ask_on_one_line(edit session, "note bulb 1 R R") == "bulb 1: RR"
  expect ask_on_one_line(edit session, "note Elsje RY/YY Y Y") == "Elsje: YY"
}

test "other repeats of a letter don't add up" {
  var session = seed_32()
  for words in ["Y? Y?", "Y Y?", "Y", "Y", "Y?/Y? Y"] {
    expect ask_on_one_line(edit session, "note Dirk {words}") == "Dirk: Y?"
  }

  expect ask_on_one_line(edit session, "note Dirk Y R") == "Dirk: RY"
  expect ask_on_one_line(edit session, "note Dirk RY Y") == "Dirk: RY"
}

test "a note with too many genes for a pair is refused, and changes no mark" {
  var session = seed_32()
  _ = ask_on_one_line(edit session, "note Dirk RY DW")
  for words in ["Y Y Y", "D D Y Y R", "RY Y Y"] {
    expect ask_on_one_line(edit session, "note Dirk {words}")
      == "No pair of genes fits all those marks."
    expect ask_on_one_line(edit session, "ledger").contains("Dirk - (record lost) RY DW Elsje")
  }
}

test "a bare letter beside a slash is refused, changes no mark, and doesn't count as a hint" {
  line = each(
    "why Cato R R/B B",
    "why Anna R/B",
    "why Anna d/w",
    "note Anna R R/R Y",
    "note Anna RR/R Y",
    "note Anna D D/D W",
    "note Anna DW RR/Y",
  )
  var session = seed_2()
  expect session.reply(line) == "A mark looks like RB, DW, RR/RY, R? or -Y."
  expect session.reply("check") == "You haven't penciled anything in yet."
  expect session == seed_2()
}

test "a pair may have a space outside a mark with a slash, and a slash may join any other marks" {
  var session = seed_2()
  expect session.reply("note Anna R Y") == "Anna: RY"
  expect session.reply("note Anna R?/B?") == "Anna: RR/RB/RY/BB/BY"
  expect session.reply("note Anna RR/RY D W") == "Anna: RR/RY DW"
}

test "ruling out the other bulbs pays half, as a guess does, and the opening says so" {
  var session = seed_32()
  expect on_one_line(session.opening())
    .contains("A lucky guess gets half, and so does a bulb found only by ruling out the others.")

  (buys_hugo, purse) = each((true, 650), (false, 670))
  if buys_hugo { _ = ask_on_one_line(edit session, "buy Hugo") }
  spring = ask_on_one_line(edit session, "choose 1")
  expect spring.contains(
    "Yours is deep red! It was the certain bulb, but the buyer pays in full only for records that "
      + "prove its color, and yours left room for deep blue."
  )
  expect spring.contains("You sell your tulip for 500 guilders, and go home with {purse} guilders.")
  expect spring.ends_with("The proof can be made with 1 (Griet).")
}

test "a record that proves the bulb's own color pays in full" {
  var session = seed_32()
  _ = ask_on_one_line(edit session, "buy Griet")
  spring = ask_on_one_line(edit session, "choose 1")
  expect spring.contains(
    "Yours is deep red, as your records proved that it had to be. Well reasoned!"
  )
  expect spring.contains("You sell your tulip for 1,000 guilders, and go home with 1,150 guilders.")
}

test "show draws a plant's ancestors, and lists its children" {
  expect last_reply(["note a rb dd", "show 1"]) == """
    bulb 1 (unflowered)
    |- Cato deep red
    |  |- Anna deep purple [RB DD]
    |  `- Bram (record for sale)
    `- Dirk (record for sale)
       |- Anna deep purple [RB DD]
       `- Bram (record for sale)
    """
  expect last_reply(["show bram"]) == """
    Bram (record for sale)

    Children
      Cato deep red, with Anna deep purple
      Dirk (record for sale), with Anna deep purple
      bulb 2 (unflowered), with Anna deep purple
    """
}

test "check goes by the records held, and not by the real genes" {
  expect last_reply(["note d bb", "note c rr", "note a yy", "check"]) == """
    Anna YY: your records rule that out.
    Cato RR: possible, but not certain. By your records it could be RY.
    Dirk BB: possible, but not certain. By your records it could be RR.
    """
  expect said(["note c rr", "buy b", "check"]) == "Cato RR: certain."
  expect said(["note c rr", "check", "choose 1"]).contains("You took 1 hint ")
}

test "check wraps a long line" {
  var session = seed_2()
  _ = session.reply("note 1 RR/RB/RY/BB/BY")
  expect session.reply("check") == """
    bulb 1 RR/RB/RY/BB/BY: possible, but not certain. By your records it could be
    YY.
    """
}

test "show breaks a child's long line after its comma" {
  var session = seed_2()
  type_lines(edit session, ["note Griet RR/RB/RY/BB/BY D?", "note Bram RR/RY D?"])
  page = ask(edit session, "show Cato")
  expect "Children{around(page, "Children").1}" == """
    Children
      Griet (record for sale) [RR/RB/RY/BB/BY D?],
        with Bram (record for sale) [RR/RY D?]
      Hugo (record lost), with Bram (record for sale) [RR/RY D?]
      Ida deep red, with Bram (record for sale) [RR/RY D?]
    """
}

test "a hint says nothing that depends on an unpaid record" {
  expect said(["hint"])
    == "The clerk whispers that Bram's record is worth its fee. "
      + "You pay 10 guilders. Purse: 300 guilders."
  expect said(["buy b", "hint"]).ends_with(
    "Cato (deep red, RR/RY) must be RR. (Penciled in.) You pay 10 guilders. Purse: 280 guilders."
  )
  expect said(["buy b", "hint", "hint"])
    == "The clerk whispers that Dirk's record is worth its fee. "
      + "You pay 10 guilders. Purse: 270 guilders."
}

test "a hint skips what the player has worked out, and corrects what they got wrong" {
  expect said(["buy b", "note c rr", "hint"]).contains("Dirk's record")
  expect said(["buy b", "note c ry", "hint"])
    .ends_with("over your RY, which wasn't certain.) You pay 10 guilders. Purse: 280 guilders.")
}

test "a hint that is only repeated counts once" {
  expect said(["hint", "hint", "buy b", "hint", "choose 1"]).contains("You took 2 hints")
}

test "a step counts once, whatever it was penciled in over" {
  expect said(["buy b", "note c ry", "hint", "erase c", "hint", "note c bb", "hint", "choose 1"])
    .contains("You took 1 hint ")
}

// Does as the hints say, and returns the ending.
fn follow_hints(edit session: Session) -> Text {
  for _ in 0..100 {
    hint = hints.next(session.game, session.notebook)
    _ = session.reply("hint")
    match hint {
      :step(step) => expect session.notebook.knows(session.game.ledger, step.after)
      :record(plant) => expect session.obey(:buy(plant)).starts_with("You pay")
      :bulb(bulb) => return session.obey(:choose(bulb))
    }
  }

  panic("the hints go around in circles")
}

test "hints lead to a proved bulb, through just the records that are needed" {
  puzzle = dealer.deal(each(Level.all), each(10..14))
  var session = Session(puzzle)
  expect follow_hints(edit session).contains("as your records proved")
  expect session.game.records_bought() == puzzle.records_needed(puzzle.opening).size
}

type Verb = note | erase | buy | check | hint | ledger
type Subject = a | b | c | d | e | f | g | h | i
type Scribble = rr | rb | by | yy | r | y | dd | w

test "hints still get there after any marks and purchases" (
  seed: u8,
  moves: List<(Verb, Subject, Scribble)>,
) {
  var session = Session(dealer.deal(:apprentice, seed))
  for (verb, subject, scribble) in moves {
    _ = session.reply(match verb {
      :note => "note {subject.name} {scribble.name}"
      :erase | :buy => "{verb.name} {subject.name}"
      :check | :hint | :ledger => "{verb.name}"
    })
  }

  expect follow_hints(edit session).contains("as your records proved")
}

test "no line causes a panic" (text: Text) {
  _ = said([each("", "note ", "note a ", "why ", "why a ", "buy ", "choose ") + text])
}
