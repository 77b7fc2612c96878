// The player's dealings: paying for records and hints, and choosing a bulb.
import ./genes { Color }
import ./ledger { Ledger }
import ./puzzle { Puzzle }
import ./search

// In guilders. Each record costs `fee_step` more than the one before.
pub const bulb_price = 200
const fee_step = 20
pub const hint_fee = 10

// How many new hints are charged for. `pages.hint_terms` tells the player.
pub const paid_hints = 5

// What the purse starts with, beyond the price of every record and a bulb.
const hint_allowance = paid_hints * hint_fee

// The gap between these is more than all the fees at any level, so a guess never beats a proof.
pub const proved_value = 1000
const unproved_value = 500
const common_value = 1

pub type Game {
  pub readonly puzzle: Puzzle,
  pub readonly ledger: Ledger,
  pub readonly spent_on_hints: Int = 0,
}
  claim @ledger.entries.size == @puzzle.bed.size
  claim every plant, entry in @ledger.entries {
    entry == @puzzle.opening.entries[plant] or entry == @puzzle.complete.entries[plant]
  }
  // No record that the player holds lies, so whatever they force is true of the real plants.
  claim @ledger.allows(@puzzle.bed)
  // Buying them all gives the very ledger that guarantees exactly one bulb.
  claim if records_for_sale(@ledger) == 0 { @ledger == @puzzle.complete }
  claim records_for_sale(@ledger) <= records_for_sale(@puzzle.opening)
  claim 0 <= @spent_on_hints <= hint_allowance

pub fn Game.new(take puzzle: Puzzle) -> Game {
  claim result.ledger == result.puzzle.opening

  Game { ledger: puzzle.opening, puzzle }
}

fn records_for_sale(ledger: Ledger) -> Int {
  ledger.entries.count(entry => entry.bloom == :withheld)
}

fn total_fees(records: Int) -> Int { fee_step / 2 * records * (records + 1) }

pub fn Game.records_bought(self) -> Int {
  records_for_sale(@puzzle.opening) - records_for_sale(@ledger)
}

pub fn Game.next_fee(self) -> Int { fee_step * (@records_bought() + 1) }

// What the next `records` cost, bought one at a time, if the first of them costs `fee`.
spec fn rising_fees(fee: Int, records: Int) -> Int {
  claim if records >= 0 { result == fee * records + 10 * records * (records - 1) }

  if records <= 0 { 0 } else { fee + rising_fees(fee + 20, records - 1) }
}

// The price of every record that's still for sale, and a bulb.
pub spec fn Game.cost_of_the_rest(self) -> Int {
  rising_fees(@next_fee(), records_for_sale(@ledger)) + bulb_price
}

pub fn Game.purse(self) -> Int {
  // However many records and hints are bought, there's enough left for a bulb.
  claim result >= bulb_price

  // Hints never put a record out of reach.
  claim result >= @cost_of_the_rest()

  start = bulb_price + total_fees(records_for_sale(@puzzle.opening)) + hint_allowance
  start - total_fees(@records_bought()) - @spent_on_hints
}

// Takes nothing, and returns false, if the fee would leave too little for every record and a bulb.
pub fn Game.pay_for_hint(edit self) -> Bool {
  claim result == ((old self).purse() - 10 >= (old self).cost_of_the_rest())
  claim @purse() == (old self).purse() - if result { 10 } else { 0 }

  // The total for the ending grows by what left the purse, and records cost what they did.
  claim @spent_on_hints - old @spent_on_hints == (old self).purse() - @purse()
  claim @next_fee() == (old self).next_fee()

  if @spent_on_hints + hint_fee > hint_allowance { return false }
  @spent_on_hints += hint_fee
  true
}

pub type Refusal = already_known(Color) | lost | unflowered

// Returns the color that the record shows.
pub fn Game.buy(edit self, plant: Size) -> Color {
  require plant < @ledger.entries.size

  claim succeeds == (old @ledger.entries[plant].bloom == :withheld)
  claim if fails { self == old self }
  claim if succeeds {
    result == @puzzle.bed[plant].color() and @ledger.entries[plant].bloom == :seen(result)
  }

  claim if succeeds { @purse() == (old self).purse() - (old self).next_fee() }
  claim @puzzle == old @puzzle
  claim @spent_on_hints == old @spent_on_hints
  claim every other, entry in @ledger.entries {
    other == plant or entry == (old @ledger).entries[other]
  }

  match @ledger.entries[plant].bloom {
    :seen(color) => fail Refusal.already_known(color)
    :lost => fail Refusal.lost
    :unflowered => fail Refusal.unflowered
    :withheld => {}
  }

  color = @puzzle.bed[plant].color()
  @ledger.mark(plant, :seen(color))
  color
}

// Where the bulb bloomed well without being proved, the color is one that the records left open.
pub type Verdict = proved | unproved_answer(Color) | lucky(Color) | wrong

pub fn Game.verdict(self, bulb: Size) -> Verdict {
  require bulb < @ledger.entries.size

  claim (result == :proved) == @ledger.guarantees(bulb, @puzzle.prize)
  claim (result == :wrong) == (@puzzle.bed[bulb].color() != @puzzle.prize)
  claim if result is :unproved_answer(other) | :lucky(other) {
    other != @puzzle.prize and @ledger.could_bloom(bulb, other)
  }

  // No set of records proves a second bulb, and the certain one is never put down to luck.
  claim if @ledger.entries[bulb].bloom == :unflowered {
    (result is :proved | :unproved_answer(_)) == @puzzle.complete.guarantees(bulb, @puzzle.prize)
  }

  if @puzzle.bed[bulb].color() != @puzzle.prize { return :wrong }
  other = search.other_color(@ledger, bulb, @puzzle.prize) else return :proved
  if bulb == @puzzle.answer { :unproved_answer(other) } else { :lucky(other) }
}

pub fn Verdict.sale_price(self) -> Int {
  match self {
    :proved => proved_value
    :unproved_answer(_) | :lucky(_) => unproved_value
    :wrong => common_value
  }
}

// Only records that prove the bulb's own color earn the full price. Without them, a prized tulip
// gets half, even if they rule out every other bulb.
pub proof fn full_price_is_for_proof(game: Game, bulb: Size) {
  require bulb < game.ledger.entries.size

  spec is_proved = game.ledger.guarantees(bulb, game.puzzle.prize)
  spec is_prized = game.puzzle.bed[bulb].color() == game.puzzle.prize
  claim if game.verdict(bulb) returns verdict {
    verdict.sale_price() == if is_proved { 1000 } else if is_prized { 500 } else { 1 }
  }
}
