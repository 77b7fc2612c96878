// The grower's records, which are all that the player knows, and what it means for something to be
// certain from them. A plant is known by its position in the ledger, and a *bed* is a list of
// genomes in the same order.
import ./genes { Color, Genome, Pair, Trait }

pub data Parents { mother: Size, father: Size }

pub fn Parents.has(self, plant: Size) -> Bool { @mother == plant or @father == plant }

pub type Bloom =
  | seen(Color)
  | withheld  // The record can be bought.
  | lost
  | unflowered  // A bulb for sale.

pub data Entry { parents: Parents?, bloom: Bloom }

// Parents are listed before their children.
pub data Ledger { entries: List<Entry> }
  where every plant in 0..entries.size {
    if entries[plant].parents is some(parents) { parents.mother < plant and parents.father < plant }
  }

// Says that a plant's pair for a trait is one of `pairs`.
pub data Fact { plant: Size, trait: Trait, pairs: List<Pair> }

pub fn Fact.unknown(plant: Size, trait: Trait) -> Fact {
  Fact { plant, trait, pairs: trait.pairs() }
}

pub fn Fact.is_unknown(self) -> Bool { @opposite().pairs.is_empty() }

pub fn Fact.implies(self, other: Fact) -> Bool {
  @plant == other.plant and @trait == other.trait and @pairs.all(pair => other.pairs.has(pair))
}

// Adds what another fact says about the same plant and trait.
pub fn Fact.narrow(edit self, other: Fact) { @pairs.retain(pair => other.pairs.has(pair)) }

// Returns the facts that together say that the plant has this color.
pub fn facts_for_color(plant: Size, color: Color) -> List<Fact> {
  Trait.all.map(trait => Fact { plant, trait, pairs: color.pairs(trait) })
}

pub fn Fact.opposite(self) -> Fact {
  claim result.plant == @plant and result.trait == @trait
  claim every pair: Pair {
    result.pairs.has(pair) == (pair.trait() == @trait and not @pairs.has(pair))
  }

  Fact { plant: @plant, trait: @trait, pairs: @trait.pairs().filter(pair => not @pairs.has(pair)) }
}

// Every plant has one gene of each pair from each parent.
pub spec fn Ledger.is_inherited(self, bed: [Genome]) -> Bool {
  bed.size == @entries.size and every plant in 0..bed.size {
    if @entries[plant].parents is some(parents) {
      bed[plant].can_come_from(bed[parents.mother], bed[parents.father])
    }
  }
}

// For all that the records say, these could be the plants' genes.
pub spec fn Ledger.allows(self, bed: [Genome]) -> Bool {
  @is_inherited(bed) and every plant in 0..bed.size {
    if @entries[plant].bloom is :seen(color) { bed[plant].color() == color }
  }
}

// The fact is certain, and not just likely: it's true of every bed that the records allow.
pub spec fn Ledger.forces(self, fact: Fact) -> Bool {
  fact.plant < @entries.size and every bed: [Genome] {
    if @allows(bed) { fact.pairs.has(bed[fact.plant].pair(fact.trait)) }
  }
}

pub spec fn Ledger.guarantees(self, plant: Size, color: Color) -> Bool {
  plant < @entries.size and every bed: [Genome] {
    if @allows(bed) { bed[plant].color() == color }
  }
}

pub spec fn Ledger.leaves_open(self, plant: Size, genome: Genome) -> Bool {
  plant < @entries.size and any bed: [Genome] { @allows(bed) and bed[plant] == genome }
}

pub spec fn Ledger.could_bloom(self, plant: Size, color: Color) -> Bool {
  any genome: Genome { @leaves_open(plant, genome) and genome.color() == color }
}

// The hues of one bed that the records allow can go with the dyes of another.
pub proof fn traits_combine(ledger: Ledger, hues: [Genome], dyes: [Genome], plant: Size) {
  require ledger.allows(hues) and ledger.allows(dyes) and plant < hues.size

  claim ledger.leaves_open(plant, Genome { hue: hues[plant].hue, dye: dyes[plant].dye })

  spec bed = List.filled_by(hues.size, at => Genome { hue: hues[at].hue, dye: dyes[at].dye })
  prove ledger.allows(bed)
}

pub fn Ledger.agrees_with(self, bed: [Genome]) -> Bool {
  claim result == @allows(bed)

  if bed.size != @entries.size { return false }
  for plant, entry in @entries {
    if entry.bloom is :seen(color) and bed[plant].color() != color { return false }
    if entry.parents is some(parents) {
      if not bed[plant].can_come_from(bed[parents.mother], bed[parents.father]) { return false }
    }
  }

  true
}

pub fn Ledger.has_record(self, plant: Size) -> Bool { @entries[plant].bloom is :seen(_) }

pub fn Ledger.mark(edit self, plant: Size, bloom: Bloom) { @entries[plant].bloom = bloom }

pub fn Ledger.plants_marked(self, bloom: Bloom) -> List<Size> {
  claim every plant: Size {
    result.has(plant) == (plant < @entries.size and @entries[plant].bloom == bloom)
  }

  var plants = List<Size>()
  for plant, entry in @entries {
    if entry.bloom == bloom { plants.push(plant) }
  }

  plants
}

pub fn Ledger.bulbs(self) -> List<Size> { @plants_marked(:unflowered) }

pub fn Ledger.children(self, plant: Size) -> List<Size> {
  var children = List<Size>()
  for child, entry in @entries {
    if entry.parents is some(parents) and parents.has(plant) { children.push(child) }
  }

  children
}

// No two names have the same initial, so that one letter is enough to type.
const names: List<Text> = [
  "Anna", "Bram", "Cato", "Dirk", "Elsje", "Floris", "Griet", "Hugo", "Ida", "Joost", "Klaas",
  "Lotte", "Maarten", "Neel", "Otto", "Pieter", "Quirijn", "Roos", "Saskia", "Teun", "Ursula",
  "Veerle", "Willem", "Xander", "Ysbrand", "Zeger",
]

pub fn Ledger.name(self, plant: Size) -> Text {
  if @bulbs().find(plant) is some(position) { "bulb {position + 1}" } else { names[plant] }
}
