// The player's pencil marks. They may be wrong, so no deduction ever starts from one.
import ./genes { Pair, Trait }
import ./ledger { Fact, Ledger }
import ./search

pub type Notebook { marks: List<Fact> }

pub fn Notebook.new() -> Notebook { Notebook { marks: [] } }

pub fn Notebook.is_empty(self) -> Bool { @marks.is_empty() }

pub fn Notebook.get(self, plant: Size, trait: Trait) -> Fact? {
  @marks.first_where(mark => mark.plant == plant and mark.trait == trait)
}

pub fn Notebook.about(self, plant: Size) -> List<Fact> {
  Trait.all.filter_map(trait => @get(plant, trait))
}

// Replaces any mark for the same plant and trait.
pub fn Notebook.write(edit self, take fact: Fact) {
  @marks.retain(mark => mark.plant != fact.plant or mark.trait != fact.trait)
  @marks.push(fact)
}

pub fn Notebook.erase(edit self, plant: Size) { @marks.retain(mark => mark.plant != plant) }

fn Notebook.certain_mark(self, ledger: Ledger, plant: Size, trait: Trait) -> Fact? {
  mark = try @get(plant, trait)
  if standing(ledger, mark) == :certain { mark } else { none }
}

// A guess doesn't count, even if it happens to be right.
pub fn Notebook.knows(self, ledger: Ledger, fact: Fact) -> Bool {
  @certain_mark(ledger, fact.plant, fact.trait) is some(mark) and mark.implies(fact)
}

// Pencils in a hint, adding it to the player's own mark if that was certain. Otherwise it replaces
// their mark, and returns it.
pub fn Notebook.learn(edit self, ledger: Ledger, take fact: Fact) -> Fact? {
  var replaced = @get(fact.plant, fact.trait)
  if @certain_mark(ledger, fact.plant, fact.trait) is some(mark) {
    fact.narrow(mark)
    replaced = none
  }

  @write(fact)
  replaced
}

// A guess comes with a pair that the plant could have instead.
pub type Standing = certain | guess(Pair) | impossible

pub fn standing(ledger: Ledger, mark: Fact) -> Standing {
  require mark.plant < ledger.entries.size

  claim (result == :certain) == ledger.forces(mark)
  claim if result == :impossible { ledger.forces(mark.opposite()) }

  exception = search.exception_to(ledger, mark) else return :certain
  if search.exception_to(ledger, mark.opposite()) is none {
    :impossible
  } else {
    :guess(exception.pair(mark.trait))
  }
}
