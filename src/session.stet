// One game as a conversation, in which each line from the player gets a reply.
part secrets

import colors { ColorSupport }
import ./argument
import ./commands { Command }
import ./deduction { Step }
import ./ending
import ./game { Game, hint_fee }
import ./hints { Hint }
import ./ledger { Fact }
import ./marks
import ./notebook { Notebook }
import ./pages
import ./paint
import ./puzzle { Puzzle }
import ./why

pub type Session {
  game: Game,
  support: ColorSupport,
  notebook: Notebook = Notebook(),
  advice: Set<Text> = Set(),   // What `check` and `why` have said. Hearing it again doesn't count.
  hints_had: List<Hint> = [],  // Each hint that was new when it was given.
  pub readonly is_over: Bool = false,
}

pub fn Session.new(take puzzle: Puzzle, support: ColorSupport = :plain) -> Session {
  Session { game: Game(puzzle), support }
}

pub fn Session.opening(self) -> Text {
  story = pages.story(@game.ledger, @game.puzzle.prize)
  text = "{story}\n\n{pages.rules}\n\n{@ledger_page()}\n\n{commands.reminder}"
  paint.color_names(text, @support)
}

// Returns none if there's nothing to say.
pub fn Session.reply(edit self, line: Str) -> Text? {
  command = commands.parse(line, @game.ledger) catch mistake { return mistake.message }
  text = @obey(try command)
  paint.color_names(text, @support)
}

fn Session.obey(edit self, command: Command) -> Text {
  // Nothing else takes a fee, and no command makes an old hint new again.
  claim if command is not :hint | :buy(_) { @game == old @game }
  claim every words in old @advice { @advice.has(words) }
  claim every had in old @hints_had { @hints_had.has(had) }

  // Nothing else makes a new hint old, not even a `why` that shows the same step.
  claim if command is not :hint { @hints_had == old @hints_had }

  match command {
    :ledger => @ledger_page()
    :show(plant) => pages.family(@game.ledger, @notebook, plant)
    :rules => pages.rules
    :help => commands.help
    :note(plant, facts) => {
      @notebook.write_all(facts)
      "{@game.ledger.name(plant)}: {pages.pencil(@notebook, plant)}"
    }
    :erase(plant) => {
      @notebook.erase(plant)
      "{@game.ledger.name(plant)}: no marks"
    }
    :check => @check()
    :why_marks(facts) => @explain_marks(facts)
    :why_penciled(plant) => @explain_marks(@notebook.about(plant))
    :why_bulb(bulb) => @advise(why.about_bulb(@game.ledger, bulb, @game.puzzle.prize))
    :hint => @hint()
    :buy(plant) => @buy(plant)
    :choose(bulb) => {
      @is_over = true
      ending.tell(@game, bulb, @advice.size + @hints_had.size, @support)
    }
    :quit => {
      @is_over = true
      "You leave the market without a bulb."
    }
  }
}

fn Session.ledger_page(self) -> Text { "{pages.pedigree(@game.ledger, @notebook)}\n\n{@status()}" }

fn Session.status(self) -> Text {
  is_sold_out = @game.ledger.plants_marked(:withheld).is_empty()
  offer = if is_sold_out {
    "No records are left to buy."
  } else {
    "Next record: {@game.next_fee()}."
  }

  "Prized: {@game.puzzle.prize}. Purse: {@game.purse()} guilders. {offer}"
}

fn Session.advise(edit self, take text: Text) -> Text {
  @advice.add(text)
  text
}

fn Session.check(edit self) -> Text {
  if @notebook.is_empty() { return "You haven't penciled anything in yet." }
  @advise(pages.review(@game.ledger, @notebook))
}

fn Session.explain_marks(edit self, facts: [Fact]) -> Text {
  if facts.is_empty() { return commands.why_usage }
  @advise(why.about_marks(@game.ledger, facts))
}

fn Session.has_had(self, hint: Hint) -> Bool { @hints_had.any(earlier => earlier.covers(hint)) }

// The hint is new, and its fee would leave enough for the remaining records and a bulb.
spec fn Session.owes_for(self, hint: Hint) -> Bool {
  not @has_had(hint) and @game.purse() - 10 >= @game.cost_of_the_rest()
}

fn Session.hint(edit self) -> Text {
  // The hint is always given, whatever the purse holds, and it's free if it was given before.
  claim if hints.next(old @game, old @notebook) returns next
      and (old self).hint_words(next) returns given {
    result.starts_with(given)
      and @has_had(next)
      and @game.purse() == (old @game).purse() - (if (old self).owes_for(next) { 10 } else { 0 })
      and if (old self).has_had(next) { @game == old @game }
  }

  hint = hints.next(@game, @notebook)
  words = @hint_words(hint)
  penciled = if hint is :step(step) { "\n{@pencil_in(step)}" } else { "" }
  receipt = if @charge_for(hint) is some(line) { "\n{line}" } else { "" }
  "{words}{penciled}{receipt}"
}

fn Session.hint_words(self, hint: Hint) -> Text {
  proved require if hint is :step(step) { step.is_certain(@game.ledger) }

  pages.wrap(match hint {
    :step(step) => argument.explain(@game.ledger, step)
    :record(plant) =>
      "The clerk whispers that {@game.ledger.name(plant)}'s record is worth its fee."
    :bulb(bulb) =>
      "Your records prove that {@game.ledger.name(bulb)} will bloom {@game.puzzle.prize}."
  })
}

fn Session.pencil_in(edit self, step: Step) -> Text {
  proved require step.is_certain(@game.ledger)

  claim @notebook.get(step.after.plant, step.after.trait) is some(mark)
    and @game.ledger.forces(mark)

  replaced = @notebook.learn(@game.ledger, step.after)
  aside = replaced.map(mark => " over your {marks.write(mark)}, which wasn't certain") else ""
  "(Penciled in{aside}.)"
}

// Counts the hint, and returns its receipt, or none if it's free.
fn Session.charge_for(edit self, hint: Hint) -> Text? {
  // Nothing that a hint tells is paid for, or counted, twice.
  claim @has_had(hint)
  claim every later: Hint {
    if hint.covers(later) { @has_had(later) }
  }

  claim if (old self).has_had(hint) { @game == old @game }
  claim @hints_had
    == if (old self).has_had(hint) { old @hints_had } else { old @hints_had + [hint] }

  // A new hint is only free if the purse can't spare the fee.
  claim (result is not none) == (old self).owes_for(hint)

  // Money leaves the purse only with a receipt, which is for what's left.
  claim @game.purse() == (old @game).purse() - if result is none { 0 } else { 10 }
  claim if result is some(line) { line == hint_receipt(@game.purse()) }

  if @has_had(hint) { return none }
  @hints_had.push(hint)
  if not @game.pay_for_hint() { return none }
  hint_receipt(@game.purse())
}

fn hint_receipt(purse: Int) -> Text { "You pay {hint_fee} guilders. Purse: {purse} guilders." }

fn Session.buy(edit self, plant: Size) -> Text {
  name = @game.ledger.name(plant)
  fee = @game.next_fee()
  color = @game.buy(plant) catch refusal {
    return match refusal {
      :already_known(known) => "You already know that {name} bloomed {known}."
      :lost => "{name}'s record is lost for good. Its relatives may tell you something."
      :unflowered => "Nobody has seen {name} in flower. To stake all on it, type: choose {name}"
    }
  }

  "You pay {fee} guilders. The record says that {name} bloomed {color}.\n{@status()}"
}
