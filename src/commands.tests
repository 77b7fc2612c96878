import ./samples { purple_family }

// Every way to name a plant in the sample, with the words that the test below draws.
table plant_meant(words: Str) -> Size? {
  "a" or "anna"   => 0
  "b" or "bram"   => 1
  "d"             => 3
  "1" or "bulb 1" => 4
  "2" or "bulb 2" => 5
  else            => none
}

fn any_word() -> Text {
  each("", "bulb", "1", "2", "3", "a", "anna", "b", "bram", "d", "zeger")
}

test "a command is obeyed just when it names one plant, and is about that plant" {
  ledger = purple_family(:withheld)
  subject = [any_word(), any_word(), any_word()].filter(word => word != "").join(" ")
  plant = plant_meant(subject) else {
    for verb in ["show", "erase", "buy", "choose"] {
      expect parse("{verb} {subject}", ledger) fails Mistake { .. }
    }

    return
  }

  expect parse("show {subject}", ledger) == :show(plant)
  expect parse("erase {subject}", ledger) == :erase(plant)
  expect parse("buy {subject}", ledger) == :buy(plant)
  expect parse("note {subject} dd", ledger)
    == :note(plant, [Fact { plant, trait: :dye, pairs: [:dd] }])
  expect parse("why {subject} dd", ledger)
    == :why_marks([Fact { plant, trait: :dye, pairs: [:dd] }])
  if plant >= 4 {
    expect parse("why {subject}", ledger) == :why_bulb(plant)
    expect parse("choose {subject}", ledger) == :choose(plant)
  } else {
    expect parse("why {subject}", ledger) == :why_penciled(plant)
    expect parse("choose {subject}", ledger) fails Mistake { .. }
  }
}

test "a line that doesn't begin with a command is a mistake, unless it's blank" {
  ledger = purple_family(:withheld)
  first = any_word()
  if first == "" {
    expect parse(each("", " \t"), ledger) is none
  } else {
    expect parse("{first} {each("", "quit", "choose 1")}", ledger) fails Mistake { .. }
  }
}
