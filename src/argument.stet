// Trims deduction down to the steps that a conclusion needs, and puts them into words.
import ./deduction { Inference, Sheet, Step }
import ./genes { Trait }
import ./ledger { Fact, Ledger }
import ./marks

// Returns steps that lead to all the goals, or none if simple steps don't get there.
pub fn find(ledger: Ledger, goals: [Fact]) -> List<Step>? {
  claim if result is some(steps) {
    every step in steps { step.is_certain(ledger) }
  }

  var steps = List<Step>()
  for trait in Trait.all {
    var sheet = Sheet(ledger, trait)
    for inference in try needed_inferences(ledger, trait, goals) {
      if sheet.infer(ledger, inference) is some(step) { steps.push(step) }
    }
  }

  steps
}

fn needed_inferences(ledger: Ledger, trait: Trait, goals: [Fact]) -> List<Inference>? {
  var sheet = Sheet(ledger, trait)
  if reaches(sheet, goals) { return [] }
  var needed = sheet.infer_all(ledger)
  if not reaches(sheet, goals) { return none }

  for skipped in reverse 0..needed.size {
    sheet = Sheet(ledger, trait)
    for position, inference in needed {
      if position != skipped { _ = sheet.infer(ledger, inference) }
    }

    if reaches(sheet, goals) { _ = needed.remove(skipped) }
  }

  needed
}

fn reaches(sheet: Sheet, goals: [Fact]) -> Bool {
  goals.all(goal => goal.trait != sheet.trait or sheet.facts[goal.plant].implies(goal))
}

pub fn explain(ledger: Ledger, step: Step) -> Text {
  // The words say "must", so no caller may pass a step that these records leave in doubt.
  proved require step.is_certain(ledger)

  subject = introduce(ledger, step.before)
  conclusion = "must {marks.phrase(step.after)}"
  match step.reason {
    :parents(mother, father) => {
      limits = [mother, father].filter_map(parent => limit(ledger, parent))
      whose = if limits.size == 1 { "its" } else { "their" }
      "{limits.join(", and ")}. So {whose} child {subject} {conclusion}."
    }
    :child(child, mate) => {
      any_mate = Fact.unknown(mate.plant, mate.trait)
      needs_mate = deduction.narrow_parent(step.before, child, any_mate) != step.after
      other = if needs_mate { ", and the other from {introduce(ledger, mate)}" } else { "" }
      "{introduce(ledger, child)} took one {child.trait.name} gene from {subject}{other}. "
        + "So {ledger.name(step.after.plant)} {conclusion}."
    }
  }
}

// Names a plant with what's known of it so far, as in "Cato (deep red, RR/RY)".
fn introduce(ledger: Ledger, fact: Fact) -> Text {
  var known = List<Text>()
  if ledger.entries[fact.plant].bloom is :seen(color) { known.push("{color}") }
  if not fact.is_unknown() { known.push(marks.describe(fact)) }
  name = ledger.name(fact.plant)
  if known.is_empty() { name } else { "{name} ({known.join(", ")})" }
}

// Returns none if the parent might pass on any gene.
fn limit(ledger: Ledger, parent: Fact) -> Text? {
  passed = parent.trait.genes().filter(gene => parent.pairs.any(pair => pair.has(gene)))
  if passed == parent.trait.genes() { return none }
  "{introduce(ledger, parent)} can pass on only {passed.map(gene => gene.letter).join(" or ")}"
}
