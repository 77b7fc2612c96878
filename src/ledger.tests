import ./samples { bed_with, purple_family }

test "a bed has to match the colors that were seen, and no others" {
  expect purple_family(:seen(:deep(:blue))).agrees_with(bed_with(:bb, :rb))
  expect not purple_family(:seen(:deep(:blue))).agrees_with(bed_with(:rb, :rb))
  expect purple_family(each(:withheld, :lost)).agrees_with(bed_with(:rb, :rb))
}

test "a bed has to take a gene from each parent" {
  expect not purple_family(:lost).agrees_with(bed_with(:bb, :rr))
  expect not purple_family(:lost).agrees_with(bed_with(:by, :rb))
  expect not purple_family(:lost).agrees_with([])
}

test "plants have names, and bulbs have numbers" {
  ledger = purple_family(:lost)
  expect ledger.name(3) == "Dirk"
  expect ledger.bulbs().map(bulb => ledger.name(bulb)) == ["bulb 1", "bulb 2"]
}

test "no two names have the same initial, or a purchase could go to the wrong plant" {
  expect Set.of(names.map(name => name.lower_ascii()[0])).size == names.size
}
