// A puzzle that is known to be fair. Whatever proposes one, it only exists if it passes the check
// here.
import ./argument
import ./deduction { Step }
import ./genes { Color, Genome }
import ./ledger { Entry, Ledger, facts_for_color }
import ./search

pub type Puzzle {
  pub readonly opening: Ledger,    // What the player starts with.
  pub readonly complete: Ledger,   // The same, with every record bought.
  pub readonly bed: List<Genome>,  // The plants' real genes.
  pub readonly prize: Color,
  pub readonly answer: Size,
}
  // Every plant has one gene of each pair from each parent, and no record lies.
  claim @opening.allows(@bed) and @complete.allows(@bed)
  claim is_completed(@opening, @complete, @bed)
  // With all the records, exactly one bulb is guaranteed to have the prized color.
  claim @answer < @bed.size and @complete.entries[@answer].bloom == :unflowered
  claim every plant, entry in @complete.entries {
    if entry.bloom == :unflowered { @complete.guarantees(plant, @prize) == (plant == @answer) }
  }
  // Whoever finds that bulb isn't let down when it blooms.
  claim @bed[@answer].color() == @prize
  // Whichever records are bought, if they prove the answer at all, hints can explain how.
  claim every held: Ledger {
    if is_between(@opening, held, @complete) and held.guarantees(@answer, @prize) {
      deduction.proves(held, @answer, @prize)
    }
  }

// `held` is `opening` with some of the records that `complete` adds.
pub spec fn is_between(opening: Ledger, held: Ledger, complete: Ledger) -> Bool {
  held.entries.size == opening.entries.size
    and held.entries.size == complete.entries.size
    and every plant, entry in held.entries {
      entry == opening.entries[plant] or entry == complete.entries[plant]
    }
}

spec fn is_completed(opening: Ledger, complete: Ledger, bed: [Genome]) -> Bool {
  opening.entries.size == bed.size
    and complete.entries.size == bed.size
    and every plant, entry in opening.entries {
      complete.entries[plant]
        == if entry.bloom == :withheld {
          Entry { ..entry, bloom: :seen(bed[plant].color()) }
        } else {
          entry
        }
    }
}

fn with_all_records(opening: Ledger, bed: [Genome]) -> Ledger {
  require bed.size == opening.entries.size

  claim is_completed(opening, result, bed)

  var complete = opening
  for plant, entry in opening.entries {
    if entry.bloom == :withheld { complete.mark(plant, :seen(bed[plant].color())) }
  }

  complete
}

// Returns `start` with each choice of the records that `complete` has for the first `count` plants.
fn with_any_records(start: Ledger, complete: Ledger, count: Size) -> List<Ledger> {
  require count <= start.entries.size and start.entries.size == complete.entries.size

  claim every held: Ledger {
    if is_between(start, held, complete)
        and (every plant in count..held.entries.size {
          held.entries[plant] == start.entries[plant]
        }) {
      result.has(held)
    }
  }

  if count == 0 { return [copy start] }
  plant = count - 1
  without = with_any_records(start, complete, plant)
  if start.entries[plant] == complete.entries[plant] { return without }
  var bought = copy start
  bought.entries[plant] = complete.entries[plant]
  without + with_any_records(bought, complete, plant)
}

// Returns each ledger that the player could come to hold.
pub fn holdings(opening: Ledger, complete: Ledger) -> List<Ledger> {
  require opening.entries.size == complete.entries.size

  claim every held: Ledger {
    if is_between(opening, held, complete) { result.has(held) }
  }

  with_any_records(opening, complete, opening.entries.size)
}

// Where relatives were crossed, records can prove a color by an argument that simple steps miss.
fn is_beyond_steps(held: Ledger, bulb: Size, color: Color) -> Bool {
  require bulb < held.entries.size

  claim if not result and held.guarantees(bulb, color) { deduction.proves(held, bulb, color) }

  not deduction.proves(held, bulb, color) and search.other_color(held, bulb, color) is none
}

// Returns none unless the puzzle is fair, needs a record bought, and is never beyond simple steps.
pub fn Puzzle.checked(take opening: Ledger, take bed: List<Genome>, prize: Color) -> Puzzle? {
  if not opening.agrees_with(bed) { return none }
  complete = with_all_records(opening, bed)
  bulbs = complete.bulbs()
  answer = try bulbs.first_where(bulb => deduction.proves(complete, bulb, prize))
  for bulb in bulbs {
    if bulb != answer and search.other_color(complete, bulb, prize) is none { return none }
  }

  if search.other_color(opening, answer, prize) is none { return none }
  for held in holdings(opening, complete) {
    if is_beyond_steps(held, answer, prize) { return none }
  }

  Puzzle { opening, complete, bed, prize, answer }
}

pub fn Puzzle.with_records(self, take ledger: Ledger, plants: [Size]) -> Ledger {
  for plant in plants { ledger.mark(plant, @complete.entries[plant].bloom) }
  ledger
}

// Returns a smallest set of records that `ledger` lacks, and that would prove the answer.
pub fn Puzzle.records_needed(self, ledger: Ledger) -> List<Size> {
  claim every plant in result {
    plant < ledger.entries.size and ledger.entries[plant].bloom == :withheld
  }

  for_sale = ledger.plants_marked(:withheld)
  var choices = holdings(ledger, @complete)
  choices.sort_by_int(held => for_sale.count(plant => held.has_record(plant)))
  cheapest = choices.first_where(held => deduction.proves(held, @answer, @prize))
    else panic("all the records together prove the answer")
  for_sale.filter(plant => cheapest.has_record(plant))
}

// Returns the steps that prove the answer, from a ledger that has the records that they need.
pub fn Puzzle.solution(self, ledger: Ledger) -> List<Step> {
  claim every step in result { step.is_certain(ledger) }

  argument.find(ledger, facts_for_color(@answer, @prize)) else panic("the records prove the answer")
}
