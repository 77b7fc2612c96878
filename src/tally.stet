// Remembers the help that the player has had, so that none of it is counted or paid for twice.
import ./hints { Hint }

pub type Tally {
  pub readonly check_and_why_answers: Set<Text> = Set(),
  pub readonly distinct_hints: List<Hint> = [],  // Each hint that was new when it was given.
}

pub fn Tally.new() -> Tally { Tally {} }

// The ending calls all of these hints.
pub fn Tally.total(self) -> Int { @check_and_why_answers.size + @distinct_hints.size }

pub fn Tally.add_answer(edit self, answer: Str) { @check_and_why_answers.add(answer) }

pub fn Tally.has_had(self, hint: Hint) -> Bool {
  @distinct_hints.any(earlier => earlier.covers(hint))
}

// Returns false, and adds nothing, if an earlier hint told as much.
pub fn Tally.add_hint(edit self, hint: Hint) -> Bool {
  if @has_had(hint) { return false }
  @distinct_hints.push(hint)
  true
}
