import ./dealer
import ./genes { Trait }
import ./marks
import ./samples { cross, founder, hard_family, purple_family }

fn ask(ledger: Ledger, plant: Size, mark: Str) -> Answer {
  for_mark(ledger, marks.parse(mark, plant) else panic("not a mark"))
}

test "a mark gets the plainest reason that applies" {
  ledger = purple_family(:withheld)
  expect ask(ledger, 2, "DD/DW/WW") == :certain(:every_tulip)
  expect ask(ledger, 2, "R?") == :certain(:bloomed(2, :deep(:red)))
  expect ask(ledger, 2, "B?") == :ruled_out(:bloomed(2, :deep(:red)))
  expect ask(ledger, 2, "RR") is :certain(:steps([step])) and step.after.pairs == [:rr]
  expect ask(ledger, 2, "Y?") is :ruled_out(:steps([step])) and step.after.pairs == [:rr]
  expect ask(ledger, 3, "BB") is :possible(bed) and bed[3].hue == :rr
}

test "a white bloom settles the dye, but not the hue" {
  ledger = Ledger {
    entries: [founder(:white), founder(:deep(:red)), cross(0, 1, :seen(:pale(:yellow)))],
  }

  expect ask(ledger, 0, "WW") == :certain(:bloomed(0, :white))
  expect ask(ledger, 0, "Y?") is :certain(:steps([_]))
}

test "what only the search can see has no steps" {
  ledger = hard_family()
  expect ask(ledger, 4, "RY") == :certain(:every_bed)
  expect ask(ledger, 4, "RR") == :ruled_out(:every_bed)
}

test "a bulb is ruled out by its hue if steps can do that, and otherwise by its dye" {
  ledger = purple_family(:seen(:deep(:blue)))
  (prize, trait) = each((Color.pale(:red), Trait.hue), (Color.pale(:purple), Trait.dye))
  :ruled_out(:steps(steps)) = for_bulb(ledger, 4, prize) else panic("no steps rule it out")
  expect not steps.is_empty() and steps.all(step => step.after.trait == trait)
}

// Only the search shows that this bulb isn't RB. It has a white parent, so it can't be deep.
test "a hue that only the search rules out gives way to steps about the dye" {
  ledger = dealer.deal(:apprentice, 3).opening
  bulb = ledger.bulbs()[0]
  expect for_bulb(ledger, bulb, :pale(:purple)) == :ruled_out(:every_bed)
  expect for_bulb(ledger, bulb, :deep(:purple)) is :ruled_out(:steps([step]))
    and step.after.pairs == [:dw, :ww]
}
