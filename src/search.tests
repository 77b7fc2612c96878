import random
import ./deduction { Findings }
import ./genes { Hue }
import ./ledger { Bloom, Entry }
import ./model
import ./samples { cross, hard_family, purple_family }

// These are inbred, and many contradict themselves.
fn random_ledger(seed: Int) -> Ledger {
  var rng = random.new(seed), entries = List<Entry>()
  for plant in 0..6 {
    hue = Hue.all[rng.below(4)]
    blooms: List<Bloom> = [:seen(:deep(hue)), :seen(:pale(hue)), :seen(:white), :lost]
    bloom = blooms[rng.below(4)]
    entries.push(
      if plant < 2 {
        Entry { parents: none, bloom }
      } else {
        cross(rng.below(plant), rng.below(plant), bloom)
      }
    )
  }

  Ledger { entries }
}

test "the search finds just the pairs that the model does, and deduction drops none of them" {
  ledger = random_ledger(each(0..200))
  for trait in Trait.all {
    ways = model.assignments(ledger, if trait == :hue { model.hue_pairs } else { model.dye_pairs })
    other_ways =
      model.assignments(ledger, if trait == :hue { model.dye_pairs } else { model.hue_pairs })
    var sheet = Sheet(ledger, trait)
    _ = sheet.infer_all(ledger)
    for plant in 0..6 {
      for pair in trait.pairs() {
        is_possible = other_ways.size > 0 and ways.any(way => way[plant] == pair.letters())
        expect (find_bed(ledger, Fact { plant, trait, pairs: [pair] }) is not none) == is_possible
        if is_possible { expect sheet.facts[plant].pairs.has(pair) }
      }
    }
  }
}

test "a bulb that isn't guaranteed has another color that it could be" {
  expect other_color(purple_family(:seen(:deep(:blue))), 4, :deep(:purple)) is none
  expect other_color(purple_family(:seen(:pale(:blue))), 4, :deep(:purple)) == :pale(:purple)
  expect other_color(purple_family(:withheld), 4, :deep(:purple)) == :deep(:red)
}

test "an exception is a whole bed that fits the records" {
  ledger = purple_family(:withheld)
  bed = exception_to_color(ledger, 4, :deep(:purple)) else panic("the bulb isn't guaranteed")
  expect ledger.agrees_with(bed) and bed[4].color() == :deep(:red)
}

test "the search sees what simple steps miss" {
  ledger = hard_family()
  expect Findings(ledger).hue.facts[4].pairs == [:rr, :ry]
  expect exception_to(ledger, Fact { plant: 4, trait: :hue, pairs: [:ry] }) is none
}
