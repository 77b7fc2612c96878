// Spring, when the whole bed blooms.
import colors { ColorSupport }
import ./argument
import ./game { Game, Verdict, bulb_price }
import ./layout { bullet, wrap }
import ./ledger { Ledger }
import ./paint
import ./reasons
import ./standing { Standing }
import ./why

pub fn tell(game: Game, chosen: Size, hints: Int, support: ColorSupport) -> Text {
  verdict = game.verdict(chosen)
  var parts: List<Text> = [
    "You pay {bulb_price} guilders for {game.ledger.name(chosen)}. April comes, and the whole bed blooms.",
    blooms(game, chosen, support),
    wrap(judgment(game, chosen, verdict)),
  ]
  if lesson(game, chosen) is some(text) { parts.push(text) }
  parts.append([solution(game), wrap(accounts(game, verdict, hints))])
  parts.join("\n\n")
}

fn blooms(game: Game, chosen: Size, support: ColorSupport) -> Text {
  bulbs = game.ledger.bulbs()
  position = bulbs.find(chosen) else panic("only a bulb can be chosen")
  paint.bed(bulbs.map(bulb => game.puzzle.bed[bulb].color()), position, support)
}

fn judgment(game: Game, chosen: Size, verdict: Verdict) -> Text {
  color = game.puzzle.bed[chosen].color()
  match verdict {
    :proved => "Yours is {color}, as your records proved that it had to be. Well reasoned!"
    :unproved_answer(other) =>
      "Yours is {color}! It was the certain bulb, but the buyer pays in full only for records "
        + "that prove its color, and yours left room for {other}."
    :lucky(other) => "Yours is {color}, but that was luck: it could have been {other}."
    :wrong => "Yours is {color}, not {game.puzzle.prize}. It will fetch the price of an onion."
  }
}

// Shows where the choice went wrong, or might have. Returns none if it was proved.
fn lesson(game: Game, chosen: Size) -> Text? {
  claim (result is none) == game.ledger.guarantees(chosen, game.puzzle.prize)

  (held, real, prize) = (game.ledger, game.puzzle.bed, game.puzzle.prize)
  match Standing.of_bulb(held, chosen, prize) {
    :certain => none
    :ruled_out => {
      grounds = reasons.against_color(held, chosen, prize)
      "Your records had ruled it out:\n{why.explain(held, grounds)}"
    }
    :possible(bed) if real[chosen].color() == prize =>
      "It could have been like this:\n{why.failing_garden(held, bed, chosen, prize)}"
    :possible(_) => "This is how it really was:\n{why.failing_garden(held, real, chosen, prize)}"
  }
}

// The judgment never contradicts `why`, and they name the same other color.
pub proof fn judgment_agrees_with_why(game: Game, bulb: Size) {
  require bulb < game.ledger.entries.size

  claim if Standing.of_bulb(game.ledger, bulb, game.puzzle.prize) returns standing
      and game.verdict(bulb) returns verdict {
    match verdict {
      :proved => standing is :certain
      :unproved_answer(other) | :lucky(other) =>
        standing is :possible(bed) and bed[bulb].color() == other
      :wrong => standing is :ruled_out | :possible(_)
    }
  }
}

fn solution(game: Game) -> Text {
  complete = game.puzzle.complete
  records = game.puzzle.opening.plants_marked(:withheld)
    .map(plant => "{complete.name(plant)} {game.puzzle.bed[plant].color()}")
  var text = wrap(
    "The clerk's records read: {records.join(", ")}. "
      + "With them, {complete.name(game.puzzle.answer)} was certain:"
  )
  for step in game.puzzle.solution(complete) {
    text.add("\n{bullet(argument.explain(complete, step))}")
  }

  text
}

fn accounts(game: Game, verdict: Verdict, hints: Int) -> Text {
  enough = game.puzzle.records_needed(game.puzzle.opening)
  purse = game.purse() - bulb_price + verdict.sale_price()
  spent = game.spent_on_hints
  hint_costs = if spent > 0 { " Hints cost you {guilders(spent)}." } else { "" }
  "You sell your tulip for {guilders(verdict.sale_price())}, and go home with {guilders(purse)}. "
    + "You took {hints.with_noun("hint", "hints")} "
    + "and bought {game.records_bought().with_noun("record", "records")}. "
    + "The proof can be made with {enough.size} ({names(game.ledger, enough)}).{hint_costs}"
}

fn guilders(amount: Int) -> Text { amount.with_noun("guilder", "guilders") }

fn names(ledger: Ledger, plants: [Size]) -> Text {
  plants.map(plant => ledger.name(plant)).join(", ")
}
