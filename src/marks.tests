import ./genes { Trait }
import ./model

fn pairs_of(word: Str) -> List<Pair>? { parse(word, 0)?.pairs }

test "each form of mark" {
  expect pairs_of(each("RB", "br")) is some([:rb])
  expect pairs_of("ry/RR") is some([:rr, :ry])
  expect pairs_of(each("R", "r?")) is some([:rr, :rb, :ry])
  expect pairs_of("-Y") is some([:rr, :rb, :bb])
  expect pairs_of("-w") is some([:dd])
  expect pairs_of(each("", "/", "RR/", "RD", "RR/DD", "RBY", "X", "-", "??", "é")) is none
}

fn any_part() -> Text {
  each("RR", "RB", "BY", "DW", "WW", "R?", "Y?", "D?", "-B", "-W", "R", "B", "Y", "D", "W")
}

test "a slash joins any marks for one trait, but no bare letters" {
  parts = List.filled_by(each(2, 3), _ => any_part())
  all_pairs = model.pairs_like(parts[0].trim_prefix("-"))
  read_as = pairs_of(parts.join("/"))?.map(pair => pair.letters())
  if parts.all(part => part.size == 2 and model.pairs_like(part.trim_prefix("-")) == all_pairs) {
    expect read_as == all_pairs.filter(pair => parts.any(part => model.pairs_meant(part).has(pair)))
  } else {
    expect read_as is none
  }
}

test "every set of pairs is written and worded exactly" {
  trait = each(Trait.all)
  pairs = trait.pairs().filter(_ => each(true, false))
  if pairs.is_empty() { return }
  fact = Fact { plant: 0, trait, pairs }
  expect parse(write(fact), 0) == fact
  for words in [write(fact), describe(fact), phrase(fact)] {
    expect model.pairs_meant(words) == pairs.map(pair => pair.letters())
  }
}
