// What hints cost, and how many the ending counts, as the player reads it.
import ./dealer { Level }
import ./helpers { around, ask, ask_on_one_line, last_reply, on_one_line, type_lines }
import ./samples { purple_game, seed_32 }
import ./session { Session }

fn receipt(purse: Int) -> Text { "You pay 10 guilders. Purse: {purse} guilders." }

test "a hint is paid for once, and doesn't raise the next record's fee" {
  var session = seed_32()
  whisper = "The clerk whispers that Griet's record is worth its fee."
  expect ask(edit session, "hint") == "{whisper}\n{receipt(360)}"
  expect ask(edit session, "hint") == whisper

  bought = ask(edit session, "buy Griet")
  expect bought.starts_with("You pay 20 guilders.")
  expect bought.ends_with("Purse: 340 guilders. Next record: 40.")
}

test "each step is paid for, and so is the bulb's name" {
  var session = seed_32()
  type_lines(edit session, ["hint", "buy Griet"])
  for purse in [330, 320, 310] {
    expect ask(edit session, "hint").ends_with("\n(Penciled in.)\n{receipt(purse)}")
  }

  expect ask(edit session, "hint")
    == "Your records prove that bulb 1 will bloom deep red.\n{receipt(300)}"

  spring = ask_on_one_line(edit session, "choose 1")
  expect spring.contains("go home with 1,100 guilders. You took 5 hints and")
  expect spring.ends_with("The proof can be made with 1 (Griet). Hints cost you 50 guilders.")
}

test "check and why are free, and count as hints" {
  var session = seed_32()
  type_lines(edit session, ["buy Griet", "note Griet RR", "check", "why 1"])
  expect ask(edit session, "ledger").contains("Purse: 350 guilders.")

  spring = ask_on_one_line(edit session, "choose 1")
  expect spring.contains("go home with 1,150 guilders. You took 2 hints and")
  expect spring.ends_with("The proof can be made with 1 (Griet).")
}

test "the same answer from check or why counts once, however it was asked for" {
  var session = seed_32()
  type_lines(edit session, ["why Dirk Y D", "why Dirk D Y", "why Dirk Y", "note Dirk Y", "check"])
  type_lines(edit session, ["why Dirk", "buy Griet", "check"])

  spring = ask_on_one_line(edit session, "choose 1")
  expect spring.contains("go home with 1,150 guilders. You took 3 hints and bought 1 record.")
  expect not spring.contains("Hints cost")
}

test "the bulb's name is paid for once, even if the player worked out every step" {
  var session = seed_32()
  type_lines(edit session, ["buy Griet", "note Griet RR", "note 1 RY DD"])
  proved = "Your records prove that bulb 1 will bloom deep red."
  expect ask(edit session, "hint") == "{proved}\n{receipt(340)}"
  expect ask(edit session, "hint") == proved
}

test "a step is paid for and counted once, whatever it was penciled in over" {
  var session = seed_32()
  type_lines(edit session, ["buy Griet", "note Griet BB"])
  first = ask(edit session, "hint")
  step = first.cut_text("\n(").0
  expect first == "{step}\n(Penciled in over your BB, which wasn't certain.)\n{receipt(340)}"

  _ = ask(edit session, "erase Griet")
  expect ask(edit session, "hint") == "{step}\n(Penciled in.)"
  expect ask(edit session, "show Griet").starts_with("Griet deep red [RR]")

  _ = ask(edit session, "note Griet RY")
  expect ask(edit session, "hint") == "{step}\n(Penciled in over your RY, which wasn't certain.)"

  spring = ask_on_one_line(edit session, "choose 2")
  expect spring.contains("go home with 141 guilders. You took 1 hint and")
  expect spring.ends_with("Hints cost you 10 guilders.")
}

test "a step is paid for once, though a record changes its words" {
  var session = Session(dealer.deal(:apprentice, 1322))
  expect ask_on_one_line(edit session, "hint").contains("So their child Griet must be YY.")
  expect ask(edit session, "buy Griet").contains("Purse: 340 guilders.")

  _ = ask(edit session, "erase Griet")
  again = ask(edit session, "hint")
  expect on_one_line(again).ends_with("So their child Griet (white) must be YY. (Penciled in.)")

  _ = ask(edit session, "note Griet BB")
  expect ask(edit session, "hint")
    == again.replace("(Penciled in.)", "(Penciled in over your BB, which wasn't certain.)")

  spring = ask_on_one_line(edit session, "choose 1")
  expect spring.contains("go home with 1,140 guilders. You took 1 hint and")
  expect spring.ends_with("Hints cost you 10 guilders.")
}

test "a step that narrows a plant further is new" {
  var session = Session(dealer.deal(:journeyman, 4))
  for (conclusion, purse) in [("carry R", 440), ("be RB", 430)] {
    expect ask_on_one_line(edit session, "hint")
      .ends_with("So Anna must {conclusion}. (Penciled in.) {receipt(purse)}")
  }
}

test "a step that says less than an earlier hint did isn't new" {
  var session = Session(dealer.deal(:journeyman, 4))
  _ = ask(edit session, "note Anna R?")
  expect ask_on_one_line(edit session, "hint")
    .ends_with("So Anna must be RB. (Penciled in.) {receipt(440)}")

  _ = ask(edit session, "erase Anna")
  expect ask_on_one_line(edit session, "hint").ends_with("So Anna must carry R. (Penciled in.)")
  expect ask_on_one_line(edit session, "choose 1").contains("You took 1 hint and")
}

test "a refused hint is free" {
  var session = seed_32()
  expect ask(edit session, "hint Griet") == "Type hint by itself."
  expect ask(edit session, "ledger").contains("Purse: 370 guilders.")
}

test "a hint is still new after why has said as much" {
  var session = seed_32()
  type_lines(edit session, ["buy Griet", "why Griet RR", "why 1"])
  for purse in [340, 330, 320, 310] { expect ask(edit session, "hint").ends_with(receipt(purse)) }
}

test "after five fees, new hints are free, and every record and a bulb can still be bought" {
  puzzle = dealer.deal(:master, 32)
  var session = Session(puzzle)
  for plant in puzzle.opening.plants_marked(:withheld) {
    _ = ask(edit session, "buy {puzzle.opening.name(plant)}")
  }

  for purse in [240, 230, 220, 210, 200] {
    expect ask(edit session, "hint").ends_with(receipt(purse))
  }

  for _ in 0..5 { expect ask(edit session, "hint").ends_with("(Penciled in.)") }
  bulb = puzzle.opening.name(puzzle.answer)
  expect ask(edit session, "hint") == "Your records prove that {bulb} will bloom {puzzle.prize}."

  spring = ask_on_one_line(edit session, "choose {bulb}")
  expect spring.contains("go home with 1,000 guilders. You took 11 hints and")
  expect spring.ends_with("Hints cost you 50 guilders.")
}

test "the story ends with the fee, and the help gives it too" {
  var session = Session(dealer.deal(:master, 32))
  fee = "Your first five new hints cost 10 guilders each, and the rest are free."
  story = on_one_line(session.opening().cut_text("\n\n").0)
  expect story.ends_with("ruling out the others. {fee}")
  expect ask_on_one_line(edit session, "help")
    .ends_with("by its number. {fee} Asking check or why is always free.")

  for name in ["Bram", "Cato", "Maarten"] { _ = ask(edit session, "buy {name}") }
  for purse in [540, 530, 520, 510, 500] {
    expect ask(edit session, "hint").ends_with(receipt(purse))
  }

  expect ask(edit session, "hint").ends_with("(Penciled in.)")
}

const number_words: List<Text> = ["no", "one", "two", "three", "four", "five", "six", "seven"]

// Returns what a page says that the player's nth new hint costs, counting from 0.
fn advertised_fee(page: Str, nth: Int) -> Int {
  (before, after) = around(on_one_line(page), " new hint")
  fee = after.words().filter_map(word => word.to_int())[0]
  word = around(before, "Your first ").1
  count = number_words.find(word) else panic("not a number: {word}")
  if nth < count { fee } else { 0 }
}

test "each new hint costs what the opening and the help say, whichever records are bought" {
  puzzle = dealer.deal(each(Level.all), each(30..33))
  var session = Session(puzzle), heard = Set<Text>()
  pages = [session.opening(), ask(edit session, "help")]
  for plant in puzzle.opening.plants_marked(:withheld) {
    _ = ask(edit session, "buy {puzzle.opening.name(plant)}")
    for _ in 0..4 {
      (hint, paid) = ask(edit session, "hint").cut_text("\nYou pay ")
      if not heard.add(hint) { continue }
      fee = paid?.cut(' ').0.to_int() else 0
      for page in pages { expect fee == advertised_fee(page, heard.size - 1) }
    }
  }
}

test "a hint that is only repeated counts once" {
  expect on_one_line(last_reply(purple_game(), ["hint", "hint", "buy b", "hint", "choose 1"]))
    .contains("You took 2 hints")
}
