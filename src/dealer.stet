// Makes puzzles, by breeding gardens until one has a sure cross that takes some finding. A *cross*
// is two plants that could be a bulb's parents, and the *winner* is the answer's.
//
// Players pass seeds to each other. Any change to what's drawn or refused, or in what order, would
// change the puzzles that those seeds deal.
import random { Rng }
import ./argument
import ./deduction { Findings, Step }
import ./garden { Garden }
import ./genes { Color, Genome }
import ./ledger { Entry, Ledger, Parents, facts_for_color }
import ./puzzle { Puzzle, holdings, is_between }
import ./reasons
import ./stall { Stall }

// `needed` of the `records` for sale are essential. Whichever prove the answer, that takes at least
// `steps`, of which `upward` reason from a child to its parent.
pub table Level | bulbs: Size | records: Size | needed: Size | lost: Size | steps: Size
    | upward: Size {
  apprentice | 3 | 3 | 1 | 1 | 3 | 0
  journeyman | 4 | 4 | 2 | 2 | 6 | 1
  master     | 5 | 6 | 3 | 3 | 9 | 2
}

// The first generation has no parents on record to reason from, so no bulb is bred from it.
const founders = 4

fn Level.generations(self) -> List<Size> {
  match self {
    :apprentice => [founders, 5]
    :journeyman => [founders, 5, 5]
    :master => [founders, 5, 5, 5]
  }
}

fn Level.is_met_by(self, steps: [Step]) -> Bool {
  steps.size >= @steps and steps.count(step => step.reason is :child(_, _)) >= @upward
}

pub fn deal(level: Level, seed: Int) -> Puzzle {
  // Whichever records the player holds, `why`'s proof is as long and as hard as the level says.
  claim every held: Ledger {
    if is_between(result.opening, held, result.complete)
        and held.guarantees(result.answer, result.prize)
        and reasons.for_color(held, result.answer, result.prize) returns grounds
        and grounds is :steps(steps) {
      steps.size >= level.steps and steps.count(step => step.reason is :child(_, _)) >= level.upward
    }
  }

  var rng = random.stream(seed, Int(level))
  loop {
    plot = garden.grow(edit rng, level.generations())
    if has_stray(plot.ledger) { continue }
    findings = Findings(plot.ledger)
    crosses = shuffled_crosses(edit rng, founders, plot.bed.size)

    // Most gardens have no sure cross. One that has many is worth trying in more ways.
    for _ in 0..crosses.count(cross => sure_prize(findings, cross, level) is not none) {
      if attempt(edit rng, copy plot, crosses, level) is some(puzzle) { return puzzle }
    }
  }
}

// What the player would be offered, before the bulbs have genes.
data Market { opening: Ledger, stall: Stall, prize: Color }

// Returns a puzzle that's fair, and hard enough whichever records are held, or else none.
fn attempt(edit rng: Rng, take plot: Garden, crosses: [Parents], level: Level) -> Puzzle? {
  lose_records(edit rng, edit plot.ledger, level.lost)
  market = try first_market(edit rng, plot, crosses, level)
  puzzle = try sow_bulbs(edit rng, plot.bed, market)
  if is_always_hard_enough(puzzle, level) { puzzle } else { none }
}

fn lose_records(edit rng: Rng, edit ledger: Ledger, count: Size) {
  for plant in rng.sample(seen_plants(ledger), count) { ledger.mark(plant, :lost) }
}

// Tries each cross in turn as the winner.
fn first_market(edit rng: Rng, plot: Garden, crosses: [Parents], level: Level) -> Market? {
  findings = Findings(plot.ledger)
  for winner in crosses {
    if sure_prize(findings, winner, level) is some(prize)
        and is_hard_with_all_records(plot.ledger, winner, prize, level) {
      others = crosses.filter(cross => findings.sure_color(cross) != prize)
      market = market_around(edit rng, plot, winner, others, prize, level)
      if market is not none { return market }
    }
  }

  none
}

// The rest of the stall is chosen from `others`, none of which is sure to give the prize.
fn market_around(
  edit rng: Rng,
  plot: Garden,
  winner: Parents,
  others: [Parents],
  prize: Color,
  level: Level,
) -> Market? {
  var stall = Stall(winner)
  has_double = stall.add_double(plot.bed, others)
  if level != :apprentice and not has_double { return none }

  opening = try withhold(edit rng, plot.ledger, winner, prize, level)
  if not stall.fill(edit rng, opening, others, prize, level.bulbs) { return none }
  Market { opening, stall, prize }
}

fn sow_bulbs(edit rng: Rng, take bed: List<Genome>, take market: Market) -> Puzzle? {
  var plot = Garden { ledger: market.opening, bed }
  for cross in market.stall.shuffled(edit rng) {
    plot.sow(edit rng, cross)
    plot.ledger.mark(plot.bed.size - 1, :unflowered)
  }

  Puzzle.checked(plot.ledger, plot.bed, market.prize)
}

// A plant with no relatives would only be clutter.
fn has_stray(ledger: Ledger) -> Bool {
  for plant, entry in ledger.entries {
    if entry.parents is none and ledger.children(plant).is_empty() { return true }
  }

  false
}

fn seen_plants(ledger: Ledger) -> List<Size> {
  List
    .filled_by(ledger.entries.size, plant => Size(plant))
    .filter(plant => ledger.has_record(plant))
}

fn shuffled_crosses(edit rng: Rng, start: Size, end: Size) -> List<Parents> {
  var crosses = List<Parents>()
  for father in start..end {
    for mother in start..father { crosses.push(Parents { mother, father }) }
  }

  rng.shuffle(edit crosses)
  crosses
}

// White is never prized. Nor is yellow where upward steps are wanted, since its proof has none.
fn sure_prize(findings: Findings, cross: Parents, level: Level) -> Color? {
  color = try findings.sure_color(cross)
  is_yellow = color is :deep(:yellow) | :pale(:yellow)
  if color == :white or (is_yellow and level.upward > 0) { none } else { color }
}

fn with_bulb(ledger: Ledger, cross: Parents) -> Ledger {
  Ledger { entries: ledger.entries + [Entry { parents: cross, bloom: :unflowered }] }
}

// `is_always_hard_enough` would refuse an easy winner too, but it needs a finished puzzle, and its
// refusal ends the attempt. This cheap check lets the attempt go on to the next cross.
fn is_hard_with_all_records(ledger: Ledger, winner: Parents, prize: Color, level: Level) -> Bool {
  steps = argument.find(with_bulb(ledger, winner), facts_for_color(ledger.entries.size, prize))
    else panic("the cross is sure")
  level.is_met_by(steps)
}

// A proof from only some of the records can be easier than the one from them all.
fn is_always_hard_enough(puzzle: Puzzle, level: Level) -> Bool {
  goals = facts_for_color(puzzle.answer, puzzle.prize)
  not holdings(puzzle.opening, puzzle.complete)
    .any(held => argument.find(held, goals) is some(steps) and not level.is_met_by(steps))
}

// Puts some records that the winner's proof depends on up for sale, among some that it doesn't.
fn withhold(edit rng: Rng, ledger: Ledger, winner: Parents, prize: Color, level: Level) -> Ledger? {
  var essential = List<Size>(), spare = List<Size>()
  for plant in seen_plants(ledger) {
    var without = with_bulb(ledger, winner)
    without.mark(plant, :withheld)
    if deduction.proves(without, ledger.entries.size, prize) {
      spare.push(plant)
    } else {
      essential.push(plant)
    }
  }

  spare_count = level.records - level.needed
  if essential.size <= level.needed or spare.size < spare_count { return none }
  var opening = ledger
  for plant in rng.sample(essential, level.needed) + rng.sample(spare, spare_count) {
    opening.mark(plant, :withheld)
  }

  opening
}
