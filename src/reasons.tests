import ./dealer
import ./genes { Trait }
import ./marks
import ./samples { cross, founder, hard_family, purple_family }
import ./standing { Standing }

fn read_mark(plant: Size, word: Str) -> Fact { marks.parse_line([word], plant)[0] }

fn why_certain(ledger: Ledger, plant: Size, word: Str) -> Grounds {
  mark = read_mark(plant, word)
  expect Standing.of_mark(ledger, mark) == :certain
  for_fact(ledger, mark)
}

fn why_ruled_out(ledger: Ledger, plant: Size, word: Str) -> Grounds {
  mark = read_mark(plant, word)
  expect Standing.of_mark(ledger, mark) == :ruled_out
  for_fact(ledger, mark.opposite())
}

fn why_not_prized(ledger: Ledger, bulb: Size, prize: Color) -> Grounds {
  expect Standing.of_bulb(ledger, bulb, prize) == :ruled_out
  against_color(ledger, bulb, prize)
}

test "a mark gets the plainest reason that applies" {
  ledger = purple_family(:withheld)
  expect why_certain(ledger, 2, "DD/DW/WW") == :every_tulip
  expect why_certain(ledger, 2, "R?") == :bloomed(2, :deep(:red))
  expect why_ruled_out(ledger, 2, "B?") == :bloomed(2, :deep(:red))
  expect why_certain(ledger, 2, "RR") is :steps([step]) and step.after.pairs == [:rr]
  expect why_ruled_out(ledger, 2, "Y?") is :steps([step]) and step.after.pairs == [:rr]
  expect Standing.of_mark(ledger, read_mark(3, "BB")) is :possible(bed) and bed[3].hue == :rr
}

test "a white bloom settles the dye, but not the hue" {
  ledger = Ledger {
    entries: [founder(:white), founder(:deep(:red)), cross(0, 1, :seen(:pale(:yellow)))],
  }

  expect why_certain(ledger, 0, "WW") == :bloomed(0, :white)
  expect why_certain(ledger, 0, "Y?") is :steps([_])
}

test "what only the search can see has no steps" {
  ledger = hard_family()
  expect why_certain(ledger, 4, "RY") == :every_bed
  expect why_ruled_out(ledger, 4, "RR") == :every_bed
}

test "a bulb is ruled out by its hue if steps can do that, and otherwise by its dye" {
  ledger = purple_family(:seen(:deep(:blue)))
  (prize, trait) = each((Color.pale(:red), Trait.hue), (Color.pale(:purple), Trait.dye))
  :steps(steps) = why_not_prized(ledger, 4, prize) else panic("no steps rule it out")
  expect not steps.is_empty() and steps.all(step => step.after.trait == trait)
}

// Only the search shows that this bulb isn't RB. It has a white parent, so it can't be deep.
test "a hue that only the search rules out gives way to steps about the dye" {
  ledger = dealer.deal(:apprentice, 3).opening
  bulb = ledger.bulbs()[0]
  expect why_not_prized(ledger, bulb, :pale(:purple)) == :every_bed
  expect why_not_prized(ledger, bulb, :deep(:purple)) is :steps([step])
    and step.after.pairs == [:dw, :ww]
}
