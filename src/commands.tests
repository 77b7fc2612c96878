import ./genes { Pair }
import ./model
import ./samples { purple_family }

// Every way to name a plant in the sample, with the words that the test below draws.
table plant_meant(words: Str) -> Size? {
  "a" or "anna"   => 0
  "b" or "bram"   => 1
  "d"             => 3
  "1" or "bulb 1" => 4
  "2" or "bulb 2" => 5
  else            => none
}

fn any_word() -> Text {
  each("", "bulb", "1", "2", "3", "a", "anna", "b", "bram", "d", "zeger")
}

test "a command is obeyed just when it names one plant, and is about that plant" {
  ledger = purple_family(:withheld)
  subject = [any_word(), any_word(), any_word()].filter(word => word != "").join(" ")
  plant = plant_meant(subject) else {
    for verb in ["show", "erase", "buy", "choose"] {
      expect parse("{verb} {subject}", ledger) fails Mistake { .. }
    }

    return
  }

  expect parse("show {subject}", ledger) == :show(plant)
  expect parse("erase {subject}", ledger) == :erase(plant)
  expect parse("buy {subject}", ledger) == :buy(plant)
  expect parse("note {subject} dd", ledger)
    == :note(plant, [Fact { plant, trait: :dye, pairs: [:dd] }])
  expect parse("why {subject} dd", ledger)
    == :why_marks([Fact { plant, trait: :dye, pairs: [:dd] }])
  if plant >= 4 {
    expect parse("why {subject}", ledger) == :why_bulb(plant)
    expect parse("choose {subject}", ledger) == :choose(plant)
  } else {
    expect parse("why {subject}", ledger) == :why_penciled(plant)
    expect parse("choose {subject}", ledger) fails Mistake { .. }
  }
}

test "a line that doesn't begin with a command is a mistake, unless it's blank" {
  ledger = purple_family(:withheld)
  first = any_word()
  if first == "" {
    expect parse(each("", " \t"), ledger) is none
  } else {
    expect parse("{first} {each("", "quit", "choose 1")}", ledger) fails Mistake { .. }
  }
}

// Returns the pairs that a note leaves for each trait that it marks, or none if no pair fits. The
// note is about Dirk, whose initial is also a gene's letter.
fn noted(words: Str) -> List<List<Text>>? {
  command = parse("note d {words}", purple_family(:withheld)) catch mistake {
    expect mistake.message == "No pair of genes fits all those marks."
    return none
  }

  some(:note(3, facts)) = command else panic("not a note about Dirk")
  facts.map(fact => fact.pairs.map(pair => pair.letters())).sorted()
}

fn any_mark() -> Text {
  each("", "R", "B", "Y", "D", "W", "Y?", "D?", "-R", "RY/YY", "DW")
}

test "two genes mean the same apart as together, wherever they stand" {
  pair = each(Pair.all)
  (one, other) = each((pair.first, pair.second), (pair.second, pair.first))
  (first, second) = (one.letter, each(copy other.letter, other.letter.lower_ascii()))
  expect noted("{first} {second}") is some(only) and only == [[pair.letters()]]

  // A third bare letter for the same pair is refused, which the next test covers.
  mark = any_mark()
  if pair.trait().genes().any(gene => gene.letter == mark) { return }
  together = noted("{first}{second} {mark}")
  expect noted("{mark} {first} {second}") == together
  expect noted("{first} {mark} {second}") == together
  expect noted("{first} {second} {mark}") == together
}

test "any four marks leave just the pairs that fit them all, with a gene for each bare letter" {
  words = [any_mark(), any_mark(), any_mark(), any_mark()].filter(word => word != "")
  if words.is_empty() { return }
  traits = Set.of(words.map(word => model.pairs_like(word.trim_prefix("-")))).keys()
  left = traits.map(pairs => model.pairs_noted(pairs, words)).sorted()
  expect noted(words.join(" ")) == if left.any(pairs => pairs.is_empty()) { none } else { left }
}

// Returns a mark, and a way that it might be typed.
fn any_spelling() -> (Text, Text) {
  mark = each("RR", "yb", "DW", "B", "R?", "-Y")
  is_pair = mark.size == 2 and mark.bytes.all(byte => byte.is_letter())
  (mark, if is_pair { "{mark[..1]}{each("", " ", "/")}{mark[1..]}" } else { mark })
}

test "wherever a pair stands, parting its letters changes nothing, or else the line is refused" {
  var meant = "", typed = ""
  for joint in [" ", each(" ", "/"), each(" ", "/")] {
    (mark, spelling) = any_spelling()
    meant.add("{joint}{mark}")
    typed.add("{joint}{spelling}")
  }

  ledger = purple_family(:withheld)
  for verb in ["note", "why"] {
    command = parse("{verb} anna{typed}", ledger) catch _ { continue }
    expect parse("{verb} anna{meant}", ledger) == command
  }
}
