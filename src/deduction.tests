import ./samples { cross, founder, purple_family }

fn hues(ledger: Ledger, plant: Size) -> List<Pair> { Findings(ledger).hue.facts[plant].pairs }

test "a red child of two purples hides no yellow" {
  expect hues(purple_family(:lost), 2) == [:rr]
  expect hues(purple_family(:lost), 3) == [:rr, :rb, :bb]
}

test "children unmask a white parent" {
  ledger = Ledger {
    entries: [
      founder(:white),
      founder(:deep(:yellow)),
      cross(0, 1, :seen(:pale(:red))),
      cross(1, 0, :seen(:pale(:blue))),
    ],
  }

  expect hues(ledger, 0) == [:rb]
}

test "twenty red children by a yellow mate make RR likely, but not certain" {
  entries = List.filled_by(22, plant => match plant {
    0 => founder(:deep(:red))
    1 => founder(:deep(:yellow))
    else => cross(0, 1, :seen(:deep(:red)))
  })

  expect hues(Ledger { entries }, 0) == [:rr, :ry]
}

test "a bulb is proved only once the record that it depends on is in" {
  expect not proves(purple_family(:withheld), 4, :deep(:purple))
  expect proves(purple_family(:seen(:deep(:blue))), 4, :deep(:purple))
  expect not proves(purple_family(:seen(:pale(:blue))), 4, :deep(:purple))
  expect not proves(purple_family(:seen(:deep(:blue))), 5, :deep(:purple))
}
