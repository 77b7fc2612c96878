import ./helpers { around, ask, ask_on_one_line, last_reply, on_one_line }
import ./samples { purple_game, seed_32 }

test "the ending tells proof from guesswork, and settles the accounts" {
  proved = on_one_line(last_reply(purple_game(), ["buy b", "buy d", "choose bulb 1"]))
  expect proved.contains("as your records proved")
    and proved.contains("go home with 1,050 guilders")
  guessed = on_one_line(last_reply(purple_game(), ["choose 1"]))
  expect guessed.contains("yours left room for") and guessed.contains("go home with 610 guilders")
  wrong = on_one_line(last_reply(purple_game(), ["choose 2"]))
  expect wrong.contains("Yours is deep blue, not deep purple")
    and wrong.contains("go home with 111 guilders")
  expect wrong.contains("With them, bulb 1 was certain")
}

test "a record that proves the bulb's own color pays in full" {
  var session = seed_32()
  _ = ask_on_one_line(edit session, "buy Griet")
  spring = ask_on_one_line(edit session, "choose 1")
  expect spring.contains(
    "Yours is deep red, as your records proved that it had to be. Well reasoned!"
  )
  expect spring.contains("You sell your tulip for 1,000 guilders, and go home with 1,150 guilders.")
}

test "ruling out the other bulbs pays half, as a guess does, and the opening says so" {
  var session = seed_32()
  expect on_one_line(session.opening())
    .contains("A lucky guess gets half, and so does a bulb found only by ruling out the others.")

  (buys_hugo, purse) = each((true, 650), (false, 670))
  if buys_hugo { _ = ask_on_one_line(edit session, "buy Hugo") }
  spring = ask_on_one_line(edit session, "choose 1")
  expect spring.contains(
    "Yours is deep red! It was the certain bulb, but the buyer pays in full only for records that "
      + "prove its color, and yours left room for deep blue."
  )
  expect spring.contains("You sell your tulip for 500 guilders, and go home with {purse} guilders.")
  expect spring.ends_with("The proof can be made with 1 (Griet).")
}

test "a wrong bulb that the records allowed is shown the real genes" {
  var session = seed_32()
  spring = ask(edit session, "choose 2")
  expect on_one_line(spring).contains("You took 0 hints and")
  table = around(around(spring, "onion.\n\nThis is how it really was:\n").1, "\n\nThe clerk's").0
  rows = table.lines().map(row => on_one_line(row))
  expect rows.count(row => not row.is_empty()) == 11
  expect rows.has("Elsje Cato x Dirk (record for sale) YY DW")
  expect rows.has("Griet Bram x Anna (record for sale) RR DD")
  expect rows.has("Hugo Bram x Anna (record for sale) BB DD")
  expect rows.last_items(2) == ["", "bulb 2 Elsje x Hugo (unflowered) BY DW"]
}
