// Reasons about one trait as a player would, by looking at a child and its two parents at a time.
import ./genes { Color, Genome, Pair, Trait }
import ./ledger { Fact, Ledger, Parents }

pub type Role = child | mother | father

// An invitation to look at a child and its parents, and learn something about one of the three.
pub data Inference { child: Size, about: Role }

pub type Reason = parents(mother: Fact, father: Fact) | child(child: Fact, mate: Fact)

// What an inference taught about a plant, and the facts that it used.
pub data Step { before: Fact, after: Fact, reason: Reason }

pub spec fn Step.is_certain(self, ledger: Ledger) -> Bool {
  ledger.forces(@before) and ledger.forces(@after) and match @reason {
    :parents(first, second) | :child(first, second) =>
      ledger.forces(first) and ledger.forces(second)
  }
}

// What has been worked out so far, with one fact for each plant.
pub data Sheet { trait: Trait, facts: List<Fact> }

pub spec fn Sheet.is_for(self, ledger: Ledger) -> Bool {
  @facts.size == ledger.entries.size
    and every plant, fact in @facts { fact.plant == plant and fact.trait == @trait }
}

pub spec fn Sheet.is_certain(self, ledger: Ledger) -> Bool {
  @is_for(ledger) and every fact in @facts { ledger.forces(fact) }
}

// Neither the records nor the sheet, which may hold guesses, rule the bed out.
pub spec fn Sheet.admits(self, ledger: Ledger, bed: [Genome]) -> Bool {
  @is_for(ledger)
    and ledger.allows(bed)
    and every plant, fact in @facts { fact.pairs.has(bed[plant].pair(@trait)) }
}

// Returns what a plant's own bloom shows.
fn fact_from_bloom(ledger: Ledger, plant: Size, trait: Trait) -> Fact {
  require plant < ledger.entries.size

  claim result.plant == plant and result.trait == trait and ledger.forces(result)

  :seen(color) = ledger.entries[plant].bloom else return Fact.unknown(plant, trait)
  Fact { plant, trait, pairs: color.pairs(trait) }
}

pub fn Sheet.new(ledger: Ledger, trait: Trait) -> Sheet {
  claim result.trait == trait and result.is_certain(ledger)

  var facts = List<Fact>()
  for plant in 0..ledger.entries.size { facts.push(fact_from_bloom(ledger, plant, trait)) }
  Sheet { trait, facts }
}

// Keeps the child's pairs that its parents could have given it.
fn narrow_child(child: Fact, mother: Fact, father: Fact) -> Fact {
  claim result.plant == child.plant and result.trait == child.trait
  claim every own in child.pairs {
    every hers in mother.pairs {
      every his in father.pairs {
        if own.can_come_from(hers, his) { result.pairs.has(own) }
      }
    }
  }

  pairs = child.pairs.filter(own => {
    mother.pairs.any(hers => father.pairs.any(his => own.can_come_from(hers, his)))
  })

  Fact { plant: child.plant, trait: child.trait, pairs }
}

// Keeps the parent's pairs that could have made this child with this mate.
pub fn narrow_parent(parent: Fact, child: Fact, mate: Fact) -> Fact {
  claim result.plant == parent.plant and result.trait == parent.trait
  claim every own in parent.pairs {
    every childs in child.pairs {
      every mates in mate.pairs {
        if childs.can_come_from(own, mates) { result.pairs.has(own) }
      }
    }
  }

  pairs = parent.pairs.filter(own => {
    child.pairs.any(childs => mate.pairs.any(mates => childs.can_come_from(own, mates)))
  })

  Fact { plant: parent.plant, trait: parent.trait, pairs }
}

// Returns none if the inference teaches nothing new.
fn Sheet.step_for(self, ledger: Ledger, inference: Inference) -> Step? {
  claim if @is_certain(ledger) and result is some(step) {
    step.is_certain(ledger) and step.after.trait == @trait
  }

  claim every bed: [Genome] {
    if @admits(ledger, bed) and result is some(step) {
      step.after.trait == @trait and step.after.pairs.has(bed[step.after.plant].pair(@trait))
    }
  }

  parents = try ledger.entries[inference.child].parents
  child = @facts[inference.child]
  mother = @facts[parents.mother]
  father = @facts[parents.father]
  after = match inference.about {
    :child => narrow_child(child, mother, father)
    :mother => narrow_parent(mother, child, father)
    :father => narrow_parent(father, child, mother)
  }

  before = @facts[after.plant]
  if after == before { return none }
  reason: Reason = match inference.about {
    :child => :parents(mother, father)
    :mother => :child(child, father)
    :father => :child(child, mother)
  }

  Step { before, after, reason }
}

pub fn Sheet.infer(edit self, ledger: Ledger, inference: Inference) -> Step? {
  claim @trait == old @trait
  claim if (old self).is_certain(ledger) { @is_certain(ledger) }
  claim every bed: [Genome] {
    if (old self).admits(ledger, bed) { @admits(ledger, bed) }
  }

  claim if (old self).is_certain(ledger) and result is some(step) { step.is_certain(ledger) }

  step = try @step_for(ledger, inference)
  @facts[step.after.plant] = step.after
  step
}

// Infers until there's nothing more to learn, and returns the inferences that taught something.
pub fn Sheet.infer_all(edit self, ledger: Ledger) -> List<Inference> {
  claim @trait == old @trait
  claim if (old self).is_certain(ledger) { @is_certain(ledger) }
  claim every bed: [Genome] {
    if (old self).admits(ledger, bed) { @admits(ledger, bed) }
  }

  var useful = List<Inference>()
  loop {
    count_before = useful.size
    for child in 0..ledger.entries.size {
      for about in Role.all {
        inference = Inference { child, about }
        if @infer(ledger, inference) is not none { useful.push(inference) }
      }
    }

    if useful.size == count_before { return useful }
  }
}

pub fn Sheet.is_contradicted(self) -> Bool { @facts.any(fact => fact.pairs.is_empty()) }

// Returns the pairs that a new child of these parents might have.
pub fn Sheet.offspring(self, parents: Parents) -> List<Pair> {
  narrow_child(
    Fact.unknown(@facts.size, @trait),
    @facts[parents.mother],
    @facts[parents.father],
  ).pairs
}

// All that can be inferred about both traits.
pub data Findings { hue: Sheet, dye: Sheet }

pub spec fn Findings.is_certain(self, ledger: Ledger) -> Bool {
  @hue.trait == :hue and @hue.is_certain(ledger) and @dye.trait == :dye and @dye.is_certain(ledger)
}

pub fn Findings.new(ledger: Ledger) -> Findings {
  claim result.is_certain(ledger)

  var hue = Sheet(ledger, :hue), dye = Sheet(ledger, :dye)
  _ = hue.infer_all(ledger)
  _ = dye.infer_all(ledger)
  Findings { hue, dye }
}

pub fn Findings.implies(self, fact: Fact) -> Bool {
  @hue.facts[fact.plant].implies(fact) or @dye.facts[fact.plant].implies(fact)
}

// Returns the color that any new child of these parents would have, if there's just one.
pub fn Findings.sure_color(self, cross: Parents) -> Color? {
  [dye] = @dye.offspring(cross) else return none
  hues = @hue.offspring(cross)
  color = Genome { hue: try hues.first(), dye }.color()
  if hues.all(hue => color.allows(hue)) { color } else { none }
}

pub fn Findings.might_give(self, cross: Parents, color: Color) -> Bool {
  @hue.offspring(cross).any(pair => color.allows(pair))
    and @dye.offspring(cross).any(pair => color.allows(pair))
}

fn Findings.shows(self, plant: Size, color: Color) -> Bool {
  @hue.facts[plant].pairs.all(pair => color.allows(pair))
    and @dye.facts[plant].pairs.all(pair => color.allows(pair))
}

// Whether simple steps show that the plant has this color.
pub fn proves(ledger: Ledger, plant: Size, color: Color) -> Bool {
  claim if result { ledger.guarantees(plant, color) }

  Findings(ledger).shows(plant, color)
}
