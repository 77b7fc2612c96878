// Gives the hint that hints.stet chooses: puts it into words, pencils it in and charges for it.
import ./argument
import ./deduction { Step }
import ./game { Game, hint_fee }
import ./genes { Color }
import ./hints { Hint }
import ./layout { wrap }
import ./ledger { Ledger }
import ./marks
import ./notebook { Notebook }
import ./pages
import ./tally { Tally }

// The hint is new, and its fee would leave enough for the remaining records and a bulb.
spec fn is_owed_for(hint: Hint, game: Game, tally: Tally) -> Bool {
  not tally.has_had(hint) and game.purse() - 10 >= game.cost_of_the_rest()
}

pub fn give_hint(edit game: Game, edit notebook: Notebook, edit tally: Tally) -> Text {
  // The hint is always given, whatever the purse holds, and it's free if it was given before.
  claim if hints.next(old game, old notebook) returns next
      and in_words(next, (old game).ledger, (old game).puzzle.prize) returns given {
    result.starts_with(given)
      and tally.has_had(next)
      and game.purse()
        == (old game).purse() - (if is_owed_for(next, old game, old tally) { 10 } else { 0 })
      and if (old tally).has_had(next) { game == old game }
  }

  hint = hints.next(game, notebook)
  words = in_words(hint, game.ledger, game.puzzle.prize)
  penciled = if hint is :step(step) {
    "\n{pencil_in(edit notebook, game.ledger, step)}"
  } else {
    ""
  }

  receipt = if charge_for(hint, edit game, edit tally) is some(line) { "\n{line}" } else { "" }
  "{words}{penciled}{receipt}"
}

fn in_words(hint: Hint, ledger: Ledger, prize: Color) -> Text {
  proved require if hint is :step(step) { step.is_certain(ledger) }

  wrap(match hint {
    :step(step) => argument.explain(ledger, step)
    :record(plant) => "The clerk whispers that {ledger.name(plant)}'s record is worth its fee."
    :bulb(bulb) => pages.proved_bulb(ledger, bulb, prize)
  })
}

fn pencil_in(edit notebook: Notebook, ledger: Ledger, step: Step) -> Text {
  proved require step.is_certain(ledger)

  claim notebook.get(step.after.plant, step.after.trait) is some(mark) and ledger.forces(mark)

  replaced = notebook.learn(ledger, step.after)
  aside = replaced.map(mark => " over your {marks.write(mark)}, which wasn't certain") else ""
  "(Penciled in{aside}.)"
}

// Counts the hint, and returns its receipt, or none if it's free.
fn charge_for(hint: Hint, edit game: Game, edit tally: Tally) -> Text? {
  // Nothing that a hint tells is paid for, or counted, twice.
  claim tally.has_had(hint)
  claim every later: Hint {
    if hint.covers(later) { tally.has_had(later) }
  }

  claim if (old tally).has_had(hint) { game == old game }
  claim tally.distinct_hints
    == if (old tally).has_had(hint) {
      (old tally).distinct_hints
    } else {
      (old tally).distinct_hints + [hint]
    }

  // A new hint is only free if the purse can't spare the fee.
  claim (result is not none) == is_owed_for(hint, old game, old tally)

  // Money leaves the purse only with a receipt, which is for what's left.
  claim game.purse() == (old game).purse() - if result is none { 0 } else { 10 }
  claim if result is some(line) { line == write_receipt(game.purse()) }

  if not tally.add_hint(hint) { return none }
  if not game.pay_for_hint() { return none }
  write_receipt(game.purse())
}

fn write_receipt(purse: Int) -> Text { "You pay {hint_fee} guilders. Purse: {purse} guilders." }
