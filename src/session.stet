// One game as a conversation, in which each line from the player gets a reply.
part secrets

import colors { ColorSupport }
import ./adviser
import ./commands { Command }
import ./ending
import ./game { Game }
import ./hints
import ./ledger { Fact }
import ./notebook { Notebook }
import ./pages
import ./paint
import ./puzzle { Puzzle }
import ./tally { Tally }
import ./why

pub type Session {
  game: Game,
  support: ColorSupport,
  notebook: Notebook = Notebook(),
  tally: Tally = Tally(),
  pub readonly is_over: Bool = false,
}

pub fn Session.new(take puzzle: Puzzle, support: ColorSupport = :plain) -> Session {
  Session { game: Game(puzzle), support }
}

pub fn Session.opening(self) -> Text {
  story = pages.story(@game.ledger, @game.puzzle.prize)
  text = "{story}\n\n{pages.rules}\n\n{@ledger_page()}\n\n{commands.reminder}"
  paint.color_names(text, @support)
}

// Returns none if there's nothing to say.
pub fn Session.reply(edit self, line: Str) -> Text? {
  command = commands.parse(line, @game.ledger) catch mistake { return mistake.message }
  text = @obey(try command)
  paint.color_names(text, @support)
}

fn Session.obey(edit self, command: Command) -> Text {
  // Nothing else takes a fee, and no command makes an old hint new again.
  claim if command is not :hint | :buy(_) { @game == old @game }
  claim every answer in old @tally.check_and_why_answers {
    @tally.check_and_why_answers.has(answer)
  }

  claim every had in old @tally.distinct_hints { @tally.distinct_hints.has(had) }

  // Nothing else makes a new hint old, not even a `why` that shows the same step.
  claim if command is not :hint { @tally.distinct_hints == old @tally.distinct_hints }

  match command {
    :ledger => @ledger_page()
    :show(plant) => pages.family(@game.ledger, @notebook, plant)
    :rules => pages.rules
    :help => commands.help
    :note(plant, facts) => {
      @notebook.write_all(facts)
      "{@game.ledger.name(plant)}: {pages.pencil(@notebook, plant)}"
    }
    :erase(plant) => {
      @notebook.erase(plant)
      "{@game.ledger.name(plant)}: no marks"
    }
    :check => @check()
    :why_marks(facts) => @explain_marks(facts)
    :why_penciled(plant) => @explain_marks(@notebook.about(plant))
    :why_bulb(bulb) => @counted(why.about_bulb(@game.ledger, bulb, @game.puzzle.prize))
    :hint => adviser.give_hint(edit @game, edit @notebook, edit @tally)
    :buy(plant) => @buy(plant)
    :choose(bulb) => {
      @is_over = true
      ending.tell(@game, bulb, @tally.total(), @support)
    }
    :quit => {
      @is_over = true
      "You leave the market without a bulb."
    }
  }
}

fn Session.ledger_page(self) -> Text { "{pages.pedigree(@game.ledger, @notebook)}\n\n{@status()}" }

fn Session.status(self) -> Text {
  is_sold_out = @game.ledger.plants_marked(:withheld).is_empty()
  offer = if is_sold_out {
    "No records are left to buy."
  } else {
    "Next record: {@game.next_fee()}."
  }

  "Prized: {@game.puzzle.prize}. Purse: {@game.purse()} guilders. {offer}"
}

fn Session.counted(edit self, take answer: Text) -> Text {
  @tally.add_answer(answer)
  answer
}

fn Session.check(edit self) -> Text {
  if @notebook.is_empty() { return "You haven't penciled anything in yet." }
  @counted(pages.review(@game.ledger, @notebook))
}

fn Session.explain_marks(edit self, facts: [Fact]) -> Text {
  if facts.is_empty() { return commands.why_usage }
  @counted(why.about_marks(@game.ledger, facts))
}

fn Session.buy(edit self, plant: Size) -> Text {
  name = @game.ledger.name(plant)
  fee = @game.next_fee()
  color = @game.buy(plant) catch refusal {
    return match refusal {
      :already_known(known) => "You already know that {name} bloomed {known}."
      :lost => "{name}'s record is lost for good. Its relatives may tell you something."
      :unflowered => "Nobody has seen {name} in flower. To stake all on it, type: choose {name}"
    }
  }

  "You pay {fee} guilders. The record says that {name} bloomed {color}.\n{@status()}"
}
