import ./genes { Trait }
import ./model

fn pairs_of(word: Str) -> List<Pair>? { parse(word, 0)?.pairs }

test "each form of mark" {
  expect pairs_of(each("RB", "br")) is some([:rb])
  expect pairs_of("ry/RR") is some([:rr, :ry])
  expect pairs_of(each("R", "r?")) is some([:rr, :rb, :ry])
  expect pairs_of("-Y") is some([:rr, :rb, :bb])
  expect pairs_of("-w") is some([:dd])
  expect pairs_of(each("", "/", "RR/", "RD", "RR/DD", "RBY", "X", "-", "??", "é")) is none
}

test "every set of pairs is written and worded exactly" {
  trait = each(Trait.all)
  pairs = trait.pairs().filter(_ => each(true, false))
  if pairs.is_empty() { return }
  fact = Fact { plant: 0, trait, pairs }
  expect parse(write(fact), 0) == fact
  for words in [write(fact), describe(fact), phrase(fact)] {
    expect model.pairs_meant(words) == pairs.map(pair => pair.letters())
  }
}
