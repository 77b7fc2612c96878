// Which hint comes. What it costs is tested in adviser.tests.
import ./dealer { Level }
import ./helpers { around, ask, ask_on_one_line, last_reply, on_one_line }
import ./ledger { Ledger }
import ./model
import ./reader { Mention }
import ./samples { purple_game, seed_32 }
import ./session { Session }

test "a hint says nothing that depends on an unpaid record" {
  expect last_reply(purple_game(), ["hint"])
    == "The clerk whispers that Bram's record is worth its fee.\n"
      + "You pay 10 guilders. Purse: 300 guilders."
  expect on_one_line(last_reply(purple_game(), ["buy b", "hint"])).ends_with(
    "Cato (deep red, RR/RY) must be RR. (Penciled in.) You pay 10 guilders. Purse: 280 guilders."
  )
  expect last_reply(purple_game(), ["buy b", "hint", "hint"])
    == "The clerk whispers that Dirk's record is worth its fee.\n"
      + "You pay 10 guilders. Purse: 270 guilders."
}

test "a hint skips what the player has worked out, and corrects what they got wrong" {
  expect last_reply(purple_game(), ["buy b", "note c rr", "hint"]).contains("Dirk's record")
  expect last_reply(purple_game(), ["buy b", "note c ry", "hint"])
    .ends_with("over your RY, which wasn't certain.)\nYou pay 10 guilders. Purse: 280 guilders.")
}

test "a hint skips a guess once a record has made it certain" {
  var session = seed_32()
  _ = ask(edit session, "note Griet RR")
  expect ask(edit session, "hint")
    == "The clerk whispers that Griet's record is worth its fee.\n"
      + "You pay 10 guilders. Purse: 360 guilders."

  _ = ask(edit session, "buy Griet")
  expect ask_on_one_line(edit session, "hint").ends_with(
    "So their child bulb 1 must be RY. (Penciled in.) You pay 10 guilders. Purse: 330 guilders."
  )
}

test "asking why doesn't change which hints come" {
  var asked = seed_32(), plain = seed_32()
  for line in ["hint", "buy Griet", "hint", "hint", "hint", "hint", "check"] {
    for question in ["why Griet RR", "why 1 RY DD", "why 1", "why Griet"] {
      _ = ask(edit asked, question)
    }

    expect ask(edit asked, line) == ask(edit plain, line)
  }
}

// Whether `check` finds a certain mark that says as much as the conclusion.
fn is_penciled(take session: Session, complete: Ledger, conclusion: Mention) -> Bool {
  ask(edit session, "check")
    .lines()
    .filter_map(line => line.strip_prefix("{complete.name(conclusion.plant)} "))
    .filter_map(rest => rest.strip_suffix(": certain."))
    .any(mark => conclusion.admits(model.pairs_meant(mark)))
}

// Does as the hints say, and returns the ending. `complete` is the ledger with every record.
fn follow_hints(take session: Session, complete: Ledger) -> Text {
  for _ in 0..100 {
    hint = ask_on_one_line(edit session, "hint")
    if hint.strip_prefix("The clerk whispers that ") is some(rest) {
      expect ask(edit session, "buy {around(rest, "'s record").0}").starts_with("You pay")
    } else if hint.strip_prefix("Your records prove that ") is some(rest) {
      return ask_on_one_line(edit session, "choose {around(rest, " will bloom").0}")
    } else {
      step = reader.read_step(complete, around(hint, " (Penciled in").0)
      expect is_penciled(copy session, complete, step.conclusion)
    }
  }

  panic("the hints go around in circles")
}

test "hints lead to a proved bulb, through just the records that are needed" {
  puzzle = dealer.deal(each(Level.all), each(10..14))
  spring = follow_hints(Session(puzzle), puzzle.complete)
  expect spring.contains("as your records proved")
  expect spring.contains("and bought {puzzle.records_needed(puzzle.opening).size} record")
}

type Verb = note | erase | buy | check | hint | ledger
type Subject = a | b | c | d | e | f | g | h | i
type Scribble = rr | rb | by | yy | r | y | dd | w

test "hints still get there after any marks and purchases" (
  seed: u8,
  moves: List<(Verb, Subject, Scribble)>,
) {
  puzzle = dealer.deal(:apprentice, seed)
  var session = Session(puzzle)
  for (verb, subject, scribble) in moves {
    _ = session.reply(match verb {
      :note => "note {subject.name} {scribble.name}"
      :erase | :buy => "{verb.name} {subject.name}"
      :check | :hint | :ledger => "{verb.name}"
    })
  }

  expect follow_hints(session, puzzle.complete).contains("as your records proved")
}
