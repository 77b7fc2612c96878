// Finds the reasons that `why` gives. They come from the ledger and never from the puzzle or the
// pencil, so not even the choice of a step or a bed can give away what's hidden.
import ./argument
import ./deduction { Step }
import ./genes { Color, Genome }
import ./ledger { Fact, Ledger, facts_for_color, traits_combine }
import ./search

// Why a fact is certain.
pub type Grounds =
  | every_tulip
  | bloomed(plant: Size, color: Color)
  | steps(List<Step>)
  | every_bed  // Only the search shows it.

// Each color that they cite is on record, and each step is certain.
pub spec fn Grounds.is_certain(self, ledger: Ledger) -> Bool {
  match self {
    :bloomed(plant, color) =>
      plant < ledger.entries.size and ledger.entries[plant].bloom == :seen(color)
    :steps(steps) => every step in steps { step.is_certain(ledger) }
    :every_tulip | :every_bed => true
  }
}

// What's only possible comes with a bed in which it's false.
pub type Answer = certain(Grounds) | ruled_out(Grounds) | possible(List<Genome>)

pub fn for_mark(ledger: Ledger, mark: Fact) -> Answer {
  require mark.plant < ledger.entries.size

  claim (result is :certain(_)) == ledger.forces(mark)
  claim (result is :ruled_out(_)) == (ledger.forces(mark.opposite()) and not ledger.forces(mark))
  claim match result {
    :certain(grounds) | :ruled_out(grounds) => grounds.is_certain(ledger)
    :possible(bed) => ledger.allows(bed) and not mark.pairs.has(bed[mark.plant].pair(mark.trait))
  }

  bed = search.exception_to(ledger, mark) else return :certain(grounds_for(ledger, mark))
  if search.exception_to(ledger, mark.opposite()) is none {
    :ruled_out(grounds_for(ledger, mark.opposite()))
  } else {
    :possible(bed)
  }
}

fn grounds_for(ledger: Ledger, fact: Fact) -> Grounds {
  proved require ledger.forces(fact)

  claim result.is_certain(ledger)
  claim if result is :every_tulip {
    every genome: Genome { fact.pairs.has(genome.pair(fact.trait)) }
  }

  // A color is given as the reason only if every tulip of that color bears the fact out.
  claim if result is :bloomed(plant, color) {
    plant == fact.plant and every genome: Genome {
      if genome.color() == color { fact.pairs.has(genome.pair(fact.trait)) }
    }
  }

  if fact.is_unknown() { return :every_tulip }
  if ledger.entries[fact.plant].bloom is :seen(color)
      and color.pairs(fact.trait).all(pair => fact.pairs.has(pair)) {
    return :bloomed(fact.plant, color)
  }

  by_steps(ledger, [fact]) else :every_bed
}

fn by_steps(ledger: Ledger, goals: [Fact]) -> Grounds? {
  claim if result is some(grounds) { grounds is :steps(_) and grounds.is_certain(ledger) }

  :steps(try argument.find(ledger, goals))
}

// Answers whether the bulb will bloom in the prized color.
pub fn for_bulb(ledger: Ledger, bulb: Size, prize: Color) -> Answer {
  require bulb < ledger.entries.size

  claim (result is :certain(_)) == ledger.guarantees(bulb, prize)
  claim if result is :ruled_out(_) { not ledger.could_bloom(bulb, prize) }
  claim if result is :possible(_) { ledger.could_bloom(bulb, prize) }
  claim match result {
    :certain(grounds) | :ruled_out(grounds) => grounds.is_certain(ledger)
    :possible(bed) => ledger.allows(bed) and bed[bulb].color() != prize
  }

  bed = search.exception_to_color(ledger, bulb, prize)
    else return :certain(by_steps(ledger, facts_for_color(bulb, prize)) else :every_bed)

  // The two pairs are inherited apart, so a color is ruled out only if one of its pairs is.
  wrong_hue = Fact { plant: bulb, trait: :hue, pairs: prize.pairs(:hue) }.opposite()
  wrong_dye = Fact { plant: bulb, trait: :dye, pairs: prize.pairs(:dye) }.opposite()
  if search.exception_to(ledger, wrong_hue) is some(hues)
      and search.exception_to(ledger, wrong_dye) is some(dyes) {
    proof traits_combine(ledger, hues, dyes, bulb)
    return :possible(bed)
  }

  :ruled_out(by_steps(ledger, [wrong_hue]) else by_steps(ledger, [wrong_dye]) else :every_bed)
}
