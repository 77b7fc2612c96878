// Reads an explanation as a doubting player would, and holds each thing that it says against the
// records in hand. What is certain is decided by the search, which is proved exact.
import ./genes { Pair }
import ./helpers { around }
import ./ledger { Fact, Ledger }
import ./model
import ./search

// A plant as a sentence presents it, with the pairs that the sentence leaves it.
pub data Mention { plant: Size, pairs: List<Text> }

pub fn Mention.admits(self, pairs: [Text]) -> Bool { pairs.all(pair => @pairs.has(pair)) }

pub data Reasoning { premises: List<Mention>, conclusion: Mention }

pub fn plant_named(ledger: Ledger, name: Str) -> Size {
  for plant in 0..ledger.entries.size {
    if ledger.name(plant) == name { return plant }
  }

  panic("no plant is named {name}")
}

pub fn is_certain(held: Ledger, plant: Size, letters: [Text]) -> Bool {
  pairs = Pair.all.filter(pair => letters.has(pair.letters()))
  search.exception_to(held, Fact { plant, trait: pairs[0].trait(), pairs }) is none
}

pub fn is_open(held: Ledger, plant: Size, pair: Str) -> Bool {
  not is_certain(held, plant, model.pairs_like(pair).filter(other => other != pair))
}

// Reads "Cato", "Cato (deep red)", "Cato (RR/RY)" or "Cato (deep red, RR/RY)".
fn mention(held: Ledger, words: Str, all_pairs: [Text]) -> Mention {
  (name, details) = words.trim_suffix(")").cut_text(" (")
  plant = plant_named(held, name)
  var pairs = copy all_pairs
  for detail in details?.split_text(", ") else [] {
    if detail.words().first() is some("deep" | "pale" | "white") {
      expect held.entries[plant].bloom is :seen(color) and "{color}" == detail
    } else {
      pairs = model.pairs_meant(detail)
    }
  }

  expect is_certain(held, plant, pairs)
  Mention { plant, pairs }
}

// Reads "Anna (RB) can pass on only R or B".
fn giver(held: Ledger, words: Str, all_pairs: [Text]) -> Mention {
  (who, genes) = around(words, " can pass on only ")
  parent = mention(held, who, all_pairs)
  expect Set.of(parent.pairs.join("").bytes) == Set.of(genes.replace(" or ", "").bytes)
  parent
}

fn are_parents(held: Ledger, child: Size, named: [Size]) -> Bool {
  parents = held.entries[child].parents else return false
  named.all(plant => parents.has(plant)) and Set.of(named).size == named.size
}

// Each of these two returns the facts that the argument cites, and what follows from them.
fn read_from_parents(held: Ledger, grounds: Str, subject: Str, all_pairs: [Text]) -> Reasoning {
  parents = grounds.split_text(", and ").map(words => giver(held, words, all_pairs))
  (whose, who) = around(subject, " child ")
  child = mention(held, who, all_pairs)
  expect whose == if parents.size == 1 { "its" } else { "their" }
  expect are_parents(held, child.plant, parents.map(parent => parent.plant))

  others = parents.get(1)?.pairs else all_pairs
  pairs = child.pairs.filter(own => {
    parents[0].pairs.any(one => others.any(other => model.is_child(own, one, other)))
  })

  Reasoning { premises: parents + [child], conclusion: Mention { plant: child.plant, pairs } }
}

fn read_from_child(held: Ledger, grounds: Str, subject: Str, all_pairs: [Text]) -> Reasoning {
  trait = if all_pairs == model.hue_pairs { "hue" } else { "dye" }
  (who, sources) = around(grounds, " took one {trait} gene from ")
  child = mention(held, who, all_pairs)
  parents =
    sources.split_text(", and the other from ").map(words => mention(held, words, all_pairs))
  expect plant_named(held, subject) == parents[0].plant
  expect are_parents(held, child.plant, parents.map(parent => parent.plant))

  mates = parents.get(1)?.pairs else all_pairs
  pairs = parents[0].pairs.filter(own => {
    child.pairs.any(childs => mates.any(other => model.is_child(childs, own, other)))
  })

  Reasoning { premises: parents + [child], conclusion: Mention { plant: parents[0].plant, pairs } }
}

// Expects that every color in the explanation is on record, that every fact is certain, and that
// the conclusion is just what follows from those.
pub fn read_step(held: Ledger, words: Str) -> Reasoning {
  (grounds, sentence) = around(words, ". So ")
  (subject, conclusion) = around(sentence.trim_suffix("."), " must ")
  pairs = model.pairs_meant(conclusion)
  all_pairs = model.pairs_like(pairs[0])
  step = if grounds.contains(" took one ") {
    read_from_child(held, grounds, subject, all_pairs)
  } else {
    read_from_parents(held, grounds, subject, all_pairs)
  }

  expect step.conclusion.pairs == pairs
  expect is_certain(held, step.conclusion.plant, pairs)
  step
}

// Reads a step, and returns just its conclusion's plant and pairs.
pub fn read_explanation(held: Ledger, words: Str) -> (Size, List<Text>) {
  step = read_step(held, words)
  (step.conclusion.plant, step.conclusion.pairs)
}
