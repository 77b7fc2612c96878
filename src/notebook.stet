// The player's pencil marks. They may be wrong, so no deduction ever starts from one.
import ./genes { Pair, Trait }
import ./ledger { Fact, Ledger }
import ./search

pub type Notebook { marks: List<Fact> }

pub fn Notebook.new() -> Notebook { Notebook { marks: [] } }

pub fn Notebook.is_empty(self) -> Bool { @marks.is_empty() }

pub fn Notebook.get(self, plant: Size, trait: Trait) -> Fact? {
  @marks.first_where(mark => mark.plant == plant and mark.trait == trait)
}

pub fn Notebook.about(self, plant: Size) -> List<Fact> {
  Trait.all.filter_map(trait => @get(plant, trait))
}

// Replaces any mark for the same plant and trait.
pub fn Notebook.write(edit self, take fact: Fact) {
  @marks.retain(mark => mark.plant != fact.plant or mark.trait != fact.trait)
  @marks.push(fact)
}

pub fn Notebook.erase(edit self, plant: Size) { @marks.retain(mark => mark.plant != plant) }

// A guess comes with a pair that the plant could have instead.
pub type Standing = certain | guess(Pair) | impossible

pub fn standing(ledger: Ledger, mark: Fact) -> Standing {
  require mark.plant < ledger.entries.size

  claim (result == :certain) == ledger.forces(mark)
  claim if result == :impossible { ledger.forces(mark.opposite()) }

  exception = search.exception_to(ledger, mark) else return :certain
  if search.exception_to(ledger, mark.opposite()) is none {
    :impossible
  } else {
    :guess(exception.pair(mark.trait))
  }
}
