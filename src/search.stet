// Decides exactly what is certain. Where relatives were crossed, simple steps can miss something,
// so this tries each remaining case, looking for a bed in which a fact is false.
import ./deduction { Sheet }
import ./genes { Color, Genome, Pair, Trait }
import ./ledger { Fact, Ledger }

// Returns a pair for each plant, or none if the sheet and the records contradict each other.
fn solve(ledger: Ledger, guesses: Sheet) -> List<Pair>? {
  claim every bed: [Genome] {
    if guesses.admits(ledger, bed) { result is not none }
  }

  var sheet = copy guesses
  _ = sheet.infer_all(ledger)
  if sheet.is_contradicted() { return none }
  open = sheet.facts.find_where(fact => fact.pairs.size > 1)
    else return sheet.facts.map(fact => fact.pairs[0])

  for pair in sheet.facts[open].pairs {
    if solve(ledger, supposing(sheet, open, [pair])) is some(pairs) { return pairs }
  }

  none
}

fn supposing(sheet: Sheet, plant: Size, pairs: [Pair]) -> Sheet {
  require plant < sheet.facts.size

  claim every ledger: Ledger {
    every bed: [Genome] {
      if sheet.admits(ledger, bed) and pairs.has(bed[plant].pair(sheet.trait)) {
        result.admits(ledger, bed)
      }
    }
  }

  var supposed = sheet
  supposed.facts[plant].pairs.retain(pair => pairs.has(pair))
  supposed
}

// Returns a bed that the records allow, in which the plant has one of the fact's pairs.
fn find_bed(ledger: Ledger, fact: Fact) -> List<Genome>? {
  require fact.plant < ledger.entries.size

  claim if result is some(bed) {
    ledger.allows(bed) and fact.pairs.has(bed[fact.plant].pair(fact.trait))
  }

  claim every bed: [Genome] {
    if ledger.allows(bed) and fact.pairs.has(bed[fact.plant].pair(fact.trait)) {
      result is not none
    }
  }

  hues = try solve_trait(ledger, :hue, fact)
  dyes = try solve_trait(ledger, :dye, fact)
  bed = List.filled_by(hues.size, plant => Genome { hue: hues[plant], dye: dyes[plant] })
  if not ledger.agrees_with(bed) or not fact.pairs.has(bed[fact.plant].pair(fact.trait)) {
    panic("the search found a bed that doesn't fit")
  }

  bed
}

fn solve_trait(ledger: Ledger, trait: Trait, fact: Fact) -> List<Pair>? {
  require fact.plant < ledger.entries.size

  claim every bed: [Genome] {
    if ledger.allows(bed) and fact.pairs.has(bed[fact.plant].pair(fact.trait)) {
      result is not none
    }
  }

  sheet = Sheet(ledger, trait)
  solve(ledger, if trait == fact.trait { supposing(sheet, fact.plant, fact.pairs) } else { sheet })
}

// Returns a bed that the records allow in spite of the fact, or none if the fact is certain.
pub fn exception_to(ledger: Ledger, fact: Fact) -> List<Genome>? {
  require fact.plant < ledger.entries.size

  claim (result is none) == ledger.forces(fact)
  claim if result is some(bed) {
    ledger.allows(bed) and not fact.pairs.has(bed[fact.plant].pair(fact.trait))
  }

  find_bed(ledger, fact.opposite())
}

// Returns a bed in which the plant has another color, or none if this one is guaranteed.
pub fn exception_to_color(ledger: Ledger, plant: Size, color: Color) -> List<Genome>? {
  require plant < ledger.entries.size

  claim (result is none) == ledger.guarantees(plant, color)
  claim if result is some(bed) { ledger.allows(bed) and bed[plant].color() != color }

  exception_to(ledger, Fact { plant, trait: :hue, pairs: color.pairs(:hue) })
    else exception_to(ledger, Fact { plant, trait: :dye, pairs: color.pairs(:dye) })
}

// Returns another color that the plant could have, or none if this one is guaranteed.
pub fn other_color(ledger: Ledger, plant: Size, color: Color) -> Color? {
  require plant < ledger.entries.size

  claim (result is none) == ledger.guarantees(plant, color)
  claim if result is some(other) { other != color and ledger.could_bloom(plant, other) }

  bed = try exception_to_color(ledger, plant, color)
  bed[plant].color()
}
