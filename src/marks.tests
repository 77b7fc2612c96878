import ./commands
import ./genes { Trait }
import ./helpers { ask_on_one_line }
import ./model
import ./samples { purple_family, seed_2, seed_32 }

// Returns none if the word isn't a mark.
fn pairs_of(word: Str) -> List<Pair>? {
  facts = parse_line([word], 0) catch :not_a_mark { return none }
  [fact] = facts else panic("a word marks one trait")
  fact.pairs
}

test "each form of mark" {
  expect pairs_of(each("RB", "br")) is some([:rb])
  expect pairs_of("ry/RR") is some([:rr, :ry])
  expect pairs_of(each("R", "r?")) is some([:rr, :rb, :ry])
  expect pairs_of("-Y") is some([:rr, :rb, :bb])
  expect pairs_of("-w") is some([:dd])
  expect pairs_of(each("", "/", "RR/", "RD", "RR/DD", "RBY", "X", "-", "??", "é")) is none
}

fn any_part() -> Text {
  each("RR", "RB", "BY", "DW", "WW", "R?", "Y?", "D?", "-B", "-W", "R", "B", "Y", "D", "W")
}

test "a slash joins any marks for one trait, but no bare letters" {
  parts = List.filled_by(each(2, 3), _ => any_part())
  all_pairs = model.pairs_like(parts[0].trim_prefix("-"))
  read_as = pairs_of(parts.join("/"))?.map(pair => pair.letters())
  if parts.all(part => part.size == 2 and model.pairs_like(part.trim_prefix("-")) == all_pairs) {
    expect read_as == all_pairs.filter(pair => parts.any(part => model.pairs_meant(part).has(pair)))
  } else {
    expect read_as is none
  }
}

test "every set of pairs is written and worded exactly" {
  trait = each(Trait.all)
  pairs = trait.pairs().filter(_ => each(true, false))
  if pairs.is_empty() { return }
  fact = Fact { plant: 0, trait, pairs }
  expect parse_line([write(fact)], 0) == [fact]
  for words in [write(fact), describe(fact), phrase(fact)] {
    expect model.pairs_meant(words) == pairs.map(pair => pair.letters())
  }
}

// Returns the pairs that a note leaves for each trait that it marks, or none if no pair fits. The
// note is about Dirk, whose initial is also a gene's letter.
fn noted(words: Str) -> List<List<Text>>? {
  command = commands.parse("note d {words}", purple_family(:withheld)) catch mistake {
    expect mistake.message == "No pair of genes fits all those marks."
    return none
  }

  some(:note(3, facts)) = command else panic("not a note about Dirk")
  facts.map(fact => fact.pairs.map(pair => pair.letters())).sorted()
}

fn any_mark() -> Text {
  each("", "R", "B", "Y", "D", "W", "Y?", "D?", "-R", "RY/YY", "DW")
}

test "two genes mean the same apart as together, wherever they stand" {
  pair = each(Pair.all)
  (one, other) = each((pair.first, pair.second), (pair.second, pair.first))
  (first, second) = (one.letter, each(copy other.letter, other.letter.lower_ascii()))
  expect noted("{first} {second}") is some(only) and only == [[pair.letters()]]

  // A third bare letter for the same pair is refused, which the next test covers.
  mark = any_mark()
  if pair.trait().genes().any(gene => gene.letter == mark) { return }
  together = noted("{first}{second} {mark}")
  expect noted("{mark} {first} {second}") == together
  expect noted("{first} {mark} {second}") == together
  expect noted("{first} {second} {mark}") == together
}

test "any four marks leave just the pairs that fit them all, with a gene for each bare letter" {
  words = [any_mark(), any_mark(), any_mark(), any_mark()].filter(word => word != "")
  if words.is_empty() { return }
  traits = Set.of(words.map(word => model.pairs_like(word.trim_prefix("-")))).keys()
  left = traits.map(pairs => model.pairs_noted(pairs, words)).sorted()
  expect noted(words.join(" ")) == if left.any(pairs => pairs.is_empty()) { none } else { left }
}

// Returns a mark, and a way that it might be typed.
fn any_spelling() -> (Text, Text) {
  mark = each("RR", "yb", "DW", "B", "R?", "-Y")
  is_pair = mark.size == 2 and mark.bytes.all(byte => byte.is_letter())
  (mark, if is_pair { "{mark[..1]}{each("", " ", "/")}{mark[1..]}" } else { mark })
}

test "wherever a pair stands, parting its letters changes nothing, or else the line is refused" {
  var meant = "", typed = ""
  for joint in [" ", each(" ", "/"), each(" ", "/")] {
    (mark, spelling) = any_spelling()
    meant.add("{joint}{mark}")
    typed.add("{joint}{spelling}")
  }

  ledger = purple_family(:withheld)
  for verb in ["note", "why"] {
    command = commands.parse("{verb} anna{typed}", ledger) catch _ { continue }
    expect commands.parse("{verb} anna{meant}", ledger) == command
  }
}

test "a bare letter given twice is a pair" {
  var session = seed_32()
  expect ask_on_one_line(edit session, "note Dirk Y Y") == "Dirk: YY"
  expect ask_on_one_line(edit session, "check")
    == "Dirk YY: possible, but not certain. By your records it could be RY."
  expect ask_on_one_line(edit session, "note dirk y d y d") == "Dirk: YY DD"
  expect ask_on_one_line(edit session, "note bulb 1 R R") == "bulb 1: RR"
  expect ask_on_one_line(edit session, "note Elsje RY/YY Y Y") == "Elsje: YY"
}

test "other repeats of a letter don't add up" {
  var session = seed_32()
  for words in ["Y? Y?", "Y Y?", "Y", "Y", "Y?/Y? Y"] {
    expect ask_on_one_line(edit session, "note Dirk {words}") == "Dirk: Y?"
  }

  expect ask_on_one_line(edit session, "note Dirk Y R") == "Dirk: RY"
  expect ask_on_one_line(edit session, "note Dirk RY Y") == "Dirk: RY"
}

test "a note with too many genes for a pair is refused, and changes no mark" {
  var session = seed_32()
  _ = ask_on_one_line(edit session, "note Dirk RY DW")
  for words in ["Y Y Y", "D D Y Y R", "RY Y Y"] {
    expect ask_on_one_line(edit session, "note Dirk {words}")
      == "No pair of genes fits all those marks."
    expect ask_on_one_line(edit session, "ledger").contains("Dirk - (record lost) RY DW Elsje")
  }
}

test "a bare letter beside a slash is refused, changes no mark, and doesn't count as a hint" {
  line = each(
    "why Cato R R/B B",
    "why Anna R/B",
    "why Anna d/w",
    "note Anna R R/R Y",
    "note Anna RR/R Y",
    "note Anna D D/D W",
    "note Anna DW RR/Y",
  )
  var session = seed_2()
  expect session.reply(line) == "A mark looks like RB, DW, RR/RY, R? or -Y."
  expect session.reply("check") == "You haven't penciled anything in yet."
  expect session == seed_2()
}

test "a pair may have a space outside a mark with a slash, and a slash may join any other marks" {
  var session = seed_2()
  expect session.reply("note Anna R Y") == "Anna: RY"
  expect session.reply("note Anna R?/B?") == "Anna: RR/RB/RY/BB/BY"
  expect session.reply("note Anna RR/RY D W") == "Anna: RR/RY DW"
}
