// The player's pencil marks. They may be wrong, so no deduction ever starts from one.
import ./genes { Trait }
import ./ledger { Fact, Ledger }
import ./standing { Standing }

pub type Notebook { marks: List<Fact> }

pub fn Notebook.new() -> Notebook { Notebook { marks: [] } }

pub fn Notebook.is_empty(self) -> Bool { @marks.is_empty() }

pub fn Notebook.get(self, plant: Size, trait: Trait) -> Fact? {
  @marks.first_where(mark => mark.plant == plant and mark.trait == trait)
}

pub fn Notebook.about(self, plant: Size) -> List<Fact> {
  Trait.all.filter_map(trait => @get(plant, trait))
}

// Replaces any mark for the same plant and trait.
pub fn Notebook.write(edit self, take fact: Fact) {
  claim every plant: Size {
    every trait: Trait {
      @get(plant, trait)
        == if plant == (old fact).plant and trait == (old fact).trait {
          old fact
        } else {
          (old self).get(plant, trait)
        }
    }
  }

  @marks.retain(mark => mark.plant != fact.plant or mark.trait != fact.trait)
  @marks.push(fact)
}

pub fn Notebook.write_all(edit self, facts: [Fact]) {
  for fact in facts { @write(copy fact) }
}

pub fn Notebook.erase(edit self, plant: Size) { @marks.retain(mark => mark.plant != plant) }

fn Notebook.certain_mark(self, ledger: Ledger, plant: Size, trait: Trait) -> Fact? {
  mark = try @get(plant, trait)
  if Standing.of_mark(ledger, mark) == :certain { mark } else { none }
}

// A guess doesn't count, even if it happens to be right.
pub fn Notebook.knows(self, ledger: Ledger, fact: Fact) -> Bool {
  @certain_mark(ledger, fact.plant, fact.trait) is some(mark) and mark.implies(fact)
}

// Pencils in a hint, adding it to the player's own mark if that was certain. Otherwise it replaces
// their mark, and returns it.
pub fn Notebook.learn(edit self, ledger: Ledger, take fact: Fact) -> Fact? {
  // A mark is reported as overwritten exactly when the records don't prove it.
  claim match (old self).get((old fact).plant, (old fact).trait) {
    some(mark) => if ledger.forces(mark) { result is none } else { result == mark }
    none => result is none
  }

  // What a hint pencils in is never a guess, even where the player's mark was.
  claim if ledger.forces(old fact) {
    @get((old fact).plant, (old fact).trait) is some(mark)
      and ledger.forces(mark)
      and mark.implies(old fact)
  }

  var replaced = @get(fact.plant, fact.trait)
  if @certain_mark(ledger, fact.plant, fact.trait) is some(mark) {
    fact.narrow(mark)
    replaced = none
  }

  @write(fact)
  replaced
}
