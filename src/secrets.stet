// Proves that nothing before the ending gives away an unpaid record or a gene, by comparing two
// games that differ only in what's hidden. The program never calls these functions.
part of session

// The player has seen the same in both games. The plants' genes, the unpaid records and the answer
// may all differ.
spec fn Session.looks_like(self, other: Session) -> Bool {
  @game.ledger == other.game.ledger
    and @game.puzzle.opening == other.game.puzzle.opening
    and @game.puzzle.prize == other.game.puzzle.prize
    and @game.spent_on_hints == other.game.spent_on_hints
    and identical(@tally.check_and_why_answers, other.tally.check_and_why_answers)
    and @tally.distinct_hints == other.tally.distinct_hints
    and @notebook == other.notebook
    and @support == other.support
}

pub proof fn opening_keeps_secrets(one: Session, other: Session) {
  require one.looks_like(other)

  claim one.opening() == other.opening()
}

// Both games give the same reply, and go on looking alike. This covers mistakes too, and any
// command that's added later.
pub fn reply_keeps_secrets(edit one: Session, edit other: Session, line: Str) -> ProofOnly<Bool> {
  proved require one.looks_like(other)

  claim result

  command = commands.parse(line, one.game.ledger) catch _ { none }
  if command is some(:buy(_) | :hint | :choose(_)) { return proof_only(true) }
  ones = one.reply(line)
  others = other.reply(line)
  proof_only(ones == others and one.looks_like(other))
}

// A purchase shows the one record that's paid for, and a refusal shows nothing.
pub fn buy_keeps_secrets(edit one: Session, edit other: Session, line: Str) -> ProofOnly<Bool> {
  proved require one.looks_like(other)

  claim result

  command = commands.parse(line, one.game.ledger) catch _ { none }
  some(:buy(plant)) = command else return proof_only(true)
  is_same = one.game.puzzle.bed[plant].color() == other.game.puzzle.bed[plant].color()
  if one.game.ledger.entries[plant].bloom == :withheld and not is_same { return proof_only(true) }
  ones = one.reply(line)
  others = other.reply(line)
  prove one.game.ledger == other.game.ledger
  prove one.looks_like(other)
  prove one.status() == other.status()
  proof_only(ones == others and one.looks_like(other))
}

// The hidden answer decides which hint is given, but has no part in how it's worded.
pub fn hint_keeps_secrets(edit one: Session, edit other: Session, line: Str) -> ProofOnly<Bool> {
  proved require one.looks_like(other)

  claim result

  command = commands.parse(line, one.game.ledger) catch _ { none }
  is_same = hints.next(one.game, one.notebook) == hints.next(other.game, other.notebook)
  if command is not some(:hint) or not is_same { return proof_only(true) }
  ones = one.reply(line)
  others = other.reply(line)

  // These steps keep the search short.
  prove one.looks_like(other)
  prove one.game.purse() == other.game.purse()
  proof_only(ones == others and one.looks_like(other))
}
