import ./dealer { Level }
import ./genes { Genome }
import ./samples { bed_with, purple_family, purple_puzzle }

test "fees rise, and all the records leave the price of a bulb and 50 guilders" {
  var game = Game(purple_puzzle())
  expect game.purse() == 310
  expect game.buy(3) == :deep(:blue)
  expect game.purse() == 290
  expect game.buy(1) == :pale(:purple)
  expect game.purse() == 250
  expect game.ledger == game.puzzle.complete
}

test "a record is paid for once, and one that can't be had is free" {
  var game = Game(purple_puzzle())
  _ = game.buy(3)
  expect game.buy(3) fails :already_known(_)
  expect game.buy(4) fails :unflowered
  expect game.purse() == 290
}

test "hints are paid for only while that leaves enough for every record and a bulb" {
  var game = Game(purple_puzzle())
  for _ in 0..5 { expect game.pay_for_hint() }
  expect not game.pay_for_hint()
  _ = game.buy(3)
  _ = game.buy(1)
  expect not game.pay_for_hint()
  expect game.purse() == 200
}

test "a choice is judged by the records that the player holds" {
  var game = Game(purple_puzzle())
  expect game.verdict(4) is :unproved_answer(_)
  expect game.verdict(5) == :wrong
  _ = game.buy(1)
  _ = game.buy(3)
  expect game.verdict(4) == :proved
}

test "another bulb that happens to have the prized color is luck" {
  var bed = bed_with(:bb, :rb)
  bed[5] = Genome { hue: :rb, dye: :dd }
  puzzle = Puzzle.checked(purple_family(:withheld), bed, :deep(:purple)) else panic("refused")
  expect Game(puzzle).verdict(5) == :lucky(:deep(:red))
}

test "a proof with every record and hint earns more than a guess with none" {
  expect proved_value - total_fees(each(Level.all).records) - hint_allowance > unproved_value
}
