// Finds the reasons that `why` gives. They come from the ledger and never from the puzzle or the
// pencil, so not even the choice of a step can give away what's hidden.
import ./argument
import ./deduction { Step }
import ./genes { Color, Genome }
import ./ledger { Fact, Ledger, facts_for_color }

// Why a fact is certain.
pub type Grounds =
  | every_tulip
  | bloomed(plant: Size, color: Color)
  | steps(List<Step>)
  | every_bed  // Only the search shows it.

// Each color that they cite is on record, and each step is certain.
pub spec fn Grounds.is_certain(self, ledger: Ledger) -> Bool {
  match self {
    :bloomed(plant, color) =>
      plant < ledger.entries.size and ledger.entries[plant].bloom == :seen(color)
    :steps(steps) => every step in steps { step.is_certain(ledger) }
    :every_tulip | :every_bed => true
  }
}

pub fn for_fact(ledger: Ledger, fact: Fact) -> Grounds {
  proved require ledger.forces(fact)

  claim result.is_certain(ledger)
  claim if result is :every_tulip {
    every genome: Genome { fact.pairs.has(genome.pair(fact.trait)) }
  }

  // A color is given as the reason only if every tulip of that color bears the fact out.
  claim if result is :bloomed(plant, color) {
    plant == fact.plant and every genome: Genome {
      if genome.color() == color { fact.pairs.has(genome.pair(fact.trait)) }
    }
  }

  if fact.is_unknown() { return :every_tulip }
  if ledger.entries[fact.plant].bloom is :seen(color)
      and color.pairs(fact.trait).all(pair => fact.pairs.has(pair)) {
    return :bloomed(fact.plant, color)
  }

  by_steps(ledger, [fact]) else :every_bed
}

// Says why the bulb will bloom in this color.
pub fn for_color(ledger: Ledger, bulb: Size, color: Color) -> Grounds {
  proved require ledger.guarantees(bulb, color)

  claim result.is_certain(ledger)

  by_steps(ledger, facts_for_color(bulb, color)) else :every_bed
}

// Says why it won't. One pair is enough for that, and hue comes first.
pub fn against_color(ledger: Ledger, bulb: Size, color: Color) -> Grounds {
  proved require not ledger.could_bloom(bulb, color)

  claim result.is_certain(ledger)

  for fact in facts_for_color(bulb, color) {
    if by_steps(ledger, [fact.opposite()]) is some(grounds) { return grounds }
  }

  :every_bed
}

fn by_steps(ledger: Ledger, goals: [Fact]) -> Grounds? {
  claim if result is some(grounds) { grounds is :steps(_) and grounds.is_certain(ledger) }

  :steps(try argument.find(ledger, goals))
}
