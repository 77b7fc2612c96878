// Chooses the next hint. The hidden answer only decides which way to lead the player. Whatever a
// hint says about genes is worked out from the records that they hold.
import ./argument
import ./deduction { Findings, Step }
import ./game { Game }
import ./notebook { Notebook }

pub type Hint = step(Step) | record(Size) | bulb(Size)

// Whether the later hint tells the player nothing that this one didn't. A step goes by its
// conclusion alone, since a new record can change its words and its reasons.
pub fn Hint.covers(self, later: Hint) -> Bool {
  claim if self == later { result }
  claim if self is not :step(_) or later is not :step(_) { result == (self == later) }

  // A step is new if it's about another plant or trait, or rules out a pair that this one left.
  claim if self is :step(had) and later is :step(step) {
    result
      == (had.after.plant == step.after.plant
        and had.after.trait == step.after.trait
        and every pair in had.after.pairs { step.after.pairs.has(pair) })
  }

  if self is :step(had) and later is :step(step) { return had.after.implies(step.after) }
  self == later
}

pub fn next(game: Game, notebook: Notebook) -> Hint {
  // Nothing that's merely likely is presented as certain.
  claim if result is :step(step) { step.is_certain(game.ledger) }
  claim if result is :bulb(bulb) { game.ledger.guarantees(bulb, game.puzzle.prize) }

  // A player who trusts a hint is never contradicted by the real plants.
  claim if result is :step(step) {
    step.after.pairs.has(game.puzzle.bed[step.after.plant].pair(step.after.trait))
  }

  claim if result is :bulb(bulb) { game.puzzle.bed[bulb].color() == game.puzzle.prize }

  // The record that it recommends can be bought, and the bulb that it names is the answer.
  claim if result is :record(plant) { game.ledger.entries[plant].bloom == :withheld }
  claim if result is :bulb(bulb) { bulb == game.puzzle.answer }

  // It never names a bulb that simple steps can't explain.
  claim if result is :bulb(bulb) { deduction.proves(game.ledger, bulb, game.puzzle.prize) }

  // A player is never sent to pay for a record when they already hold the proof.
  claim if result is :record(_) {
    not game.ledger.guarantees(game.puzzle.answer, game.puzzle.prize)
  }

  puzzle = game.puzzle
  needed = puzzle.records_needed(game.ledger)
  for step in steps_within_reach(game, needed) {
    if not notebook.knows(game.ledger, step.after) { return :step(step) }
  }

  if deduction.proves(game.ledger, puzzle.answer, puzzle.prize) {
    :bulb(puzzle.answer)
  } else {
    :record(needed[0])
  }
}

// Returns the part of the solution that can be followed before buying the `needed` records. No
// step names the bulb until they've been bought.
fn steps_within_reach(game: Game, needed: [Size]) -> List<Step> {
  claim every step in result { step.is_certain(game.ledger) }

  puzzle = game.puzzle
  findings = Findings(game.ledger)
  conclusions = puzzle.solution(puzzle.with_records(game.ledger, needed)).map(step => step.after)
  goals = conclusions.filter(
    fact => findings.implies(fact) and (needed.is_empty() or fact.plant != puzzle.answer)
  )
  argument.find(game.ledger, goals) else panic("the findings imply every goal")
}
