import ./samples { bed_with, cross, purple_family }

const purple: Color = :deep(:purple)

test "a fair puzzle knows its answer, and which records that needs" {
  puzzle =
    Puzzle.checked(purple_family(:withheld), bed_with(:bb, :rb), purple) else panic("refused")
  expect puzzle.answer == 4
  expect puzzle.complete == purple_family(:seen(:deep(:blue)))
  expect puzzle.records_needed(puzzle.opening) == [3]
  expect puzzle.records_needed(puzzle.complete).is_empty()
}

test "a puzzle is refused if no bulb is guaranteed, even though one has the color" {
  expect Puzzle.checked(purple_family(:withheld), bed_with(:rb, :rb), purple) is none
  expect Puzzle.checked(purple_family(:lost), bed_with(:bb, :rb), purple) is none
}

test "a puzzle is refused if two bulbs are guaranteed" {
  twins = Ledger { entries: purple_family(:withheld).entries + [cross(2, 3, :unflowered)] }
  expect Puzzle.checked(twins, bed_with(:bb, :rb) + [Genome { hue: :rb, dye: :dd }], purple) is none
}

test "a puzzle is refused if a gene came from nowhere" {
  expect Puzzle.checked(purple_family(:withheld), bed_with(:by, :rb), purple) is none
}

test "a puzzle is refused if no record has to be bought" {
  expect Puzzle.checked(purple_family(:seen(:deep(:blue))), bed_with(:bb, :rb), purple) is none
}
