// Makes puzzles, by breeding gardens until one has a sure cross that takes some finding.
import random { Rng }
import ./argument
import ./deduction { Findings, Step }
import ./garden { Garden, pick }
import ./genes { Color, Genome }
import ./ledger { Entry, Ledger, Parents, facts_for_color }
import ./puzzle { Puzzle, holdings, is_between }
import ./reasons

// `needed` of the `records` for sale are essential. Whichever prove the answer, that takes at least
// `steps`, of which `upward` reason from a child to its parent.
pub table Level | bulbs: Size | records: Size | needed: Size | lost: Size | steps: Size
    | upward: Size {
  apprentice | 3 | 3 | 1 | 1 | 3 | 0
  journeyman | 4 | 4 | 2 | 2 | 6 | 1
  master     | 5 | 6 | 3 | 3 | 9 | 2
}

fn Level.generations(self) -> List<Size> {
  match self {
    :apprentice => [4, 5]
    :journeyman => [4, 5, 5]
    :master => [4, 5, 5, 5]
  }
}

fn Level.is_met_by(self, steps: [Step]) -> Bool {
  steps.size >= @steps and steps.count(step => step.reason is :child(_, _)) >= @upward
}

pub fn deal(level: Level, seed: Int) -> Puzzle {
  // Whichever records the player holds, `why`'s proof is as long and as hard as the level says.
  claim every held: Ledger {
    if is_between(result.opening, held, result.complete)
        and held.guarantees(result.answer, result.prize)
        and reasons.for_color(held, result.answer, result.prize) returns grounds
        and grounds is :steps(steps) {
      steps.size >= level.steps and steps.count(step => step.reason is :child(_, _)) >= level.upward
    }
  }

  var rng = random.stream(seed, Int(level))
  loop {
    plot = garden.grow(edit rng, level.generations())
    if has_stray(plot.ledger) { continue }
    findings = Findings(plot.ledger)
    crosses = shuffled_crosses(edit rng, level.generations()[0], plot.bed.size)

    // Most gardens have no sure cross. One that has many is worth trying in more ways.
    for _ in 0..crosses.count(cross => sure_prize(findings, cross, level) is not none) {
      puzzle = attempt(edit rng, copy plot, crosses, level) else continue
      if not has_shortcut(puzzle, level) { return puzzle }
    }
  }
}

fn attempt(edit rng: Rng, take plot: Garden, crosses: [Parents], level: Level) -> Puzzle? {
  for plant in rng.sample(seen_plants(plot.ledger), level.lost) { plot.ledger.mark(plant, :lost) }

  findings = Findings(plot.ledger)
  for winner in crosses {
    prize = sure_prize(findings, winner, level) else continue
    if not is_hard_enough(plot.ledger, winner, prize, level) { continue }
    others = crosses.filter(cross => sure_color(findings, cross) != prize)
    var stall: List<Parents> = [winner]
    stock(edit stall, others.filter(cross => look_alike(plot.bed, cross, winner)), 2)
    if stall.size == 1 and level != :apprentice { continue }
    opening = withhold(edit rng, plot.ledger, winner, prize, level) else continue
    if not fill_stall(edit rng, edit stall, opening, others, prize, level) { continue }
    rng.shuffle(edit stall)
    return plant_stall(edit rng, Garden { ledger: opening, bed: plot.bed }, stall, prize)
  }

  none
}

// A plant with no relatives would only be clutter.
fn has_stray(ledger: Ledger) -> Bool {
  for plant, entry in ledger.entries {
    if entry.parents is none and ledger.children(plant).is_empty() { return true }
  }

  false
}

fn seen_plants(ledger: Ledger) -> List<Size> {
  List
    .filled_by(ledger.entries.size, plant => Size(plant))
    .filter(plant => ledger.has_record(plant))
}

fn shuffled_crosses(edit rng: Rng, start: Size, end: Size) -> List<Parents> {
  var crosses = List<Parents>()
  for father in start..end {
    for mother in start..father { crosses.push(Parents { mother, father }) }
  }

  rng.shuffle(edit crosses)
  crosses
}

fn sure_color(findings: Findings, cross: Parents) -> Color? {
  [dye] = findings.dye.offspring(cross) else return none
  hues = findings.hue.offspring(cross)
  color = Genome { hue: try hues.first(), dye }.color()
  if hues.all(hue => color.allows(hue)) { color } else { none }
}

// White is never prized. Nor is yellow where upward steps are wanted, since its proof has none.
fn sure_prize(findings: Findings, cross: Parents, level: Level) -> Color? {
  color = try sure_color(findings, cross)
  is_yellow = color is :deep(:yellow) | :pale(:yellow)
  if color == :white or (is_yellow and level.upward > 0) { none } else { color }
}

fn might_give(findings: Findings, cross: Parents, prize: Color) -> Bool {
  findings.hue.offspring(cross).any(pair => prize.allows(pair))
    and findings.dye.offspring(cross).any(pair => prize.allows(pair))
}

fn with_bulb(ledger: Ledger, cross: Parents) -> Ledger {
  Ledger { entries: ledger.entries + [Entry { parents: cross, bloom: :unflowered }] }
}

fn is_hard_enough(ledger: Ledger, winner: Parents, prize: Color, level: Level) -> Bool {
  steps = argument.find(with_bulb(ledger, winner), facts_for_color(ledger.entries.size, prize))
    else panic("the cross is sure")
  level.is_met_by(steps)
}

// A proof from only some of the records can be easier than the one from them all.
fn has_shortcut(puzzle: Puzzle, level: Level) -> Bool {
  goals = facts_for_color(puzzle.answer, puzzle.prize)
  holdings(puzzle.opening, puzzle.complete)
    .any(held => argument.find(held, goals) is some(steps) and not level.is_met_by(steps))
}

// Puts some records that the winner's proof depends on up for sale, among some that it doesn't.
fn withhold(edit rng: Rng, ledger: Ledger, winner: Parents, prize: Color, level: Level) -> Ledger? {
  var essential = List<Size>(), spare = List<Size>()
  for plant in seen_plants(ledger) {
    var without = with_bulb(ledger, winner)
    without.mark(plant, :withheld)
    if deduction.proves(without, ledger.entries.size, prize) {
      spare.push(plant)
    } else {
      essential.push(plant)
    }
  }

  spare_count = level.records - level.needed
  if essential.size <= level.needed or spare.size < spare_count { return none }
  var opening = ledger
  for plant in rng.sample(essential, level.needed) + rng.sample(spare, spare_count) {
    opening.mark(plant, :withheld)
  }

  opening
}

// Returns the crosses that would be sure if the records for sale read differently. With one of
// those on the stall, the answer isn't simply the only bulb that could ever be proved.
fn rivals(edit rng: Rng, opening: Ledger, crosses: [Parents], prize: Color) -> List<Parents> {
  known = Findings(opening)
  var found = List<Parents>()
  for _ in 0..60 {
    var imagined = copy opening
    for plant in opening.plants_marked(:withheld) {
      hue = pick(edit rng, known.hue.facts[plant].pairs)
      dye = pick(edit rng, known.dye.facts[plant].pairs)
      imagined.mark(plant, :seen(Genome { hue, dye }.color()))
    }

    findings = Findings(imagined)
    if findings.hue.is_contradicted() or findings.dye.is_contradicted() { continue }
    for cross in crosses {
      if sure_color(findings, cross) == prize { found.push_unique(cross) }
    }
  }

  found
}

// Whether two crosses are between the same colors. With the winner's double on the stall, the
// player can't go by the parents' looks alone.
fn look_alike(bed: [Genome], one: Parents, other: Parents) -> Bool {
  first = [bed[one.mother].color(), bed[one.father].color()]
  second = [bed[other.mother].color(), bed[other.father].color()]
  first == second or first == [second[1], second[0]]
}

// Adds rivals, and then any crosses that might give the prize. Returns false if there are too few.
fn fill_stall(
  edit rng: Rng,
  edit stall: List<Parents>,
  opening: Ledger,
  others: [Parents],
  prize: Color,
  level: Level,
) -> Bool {
  contenders = rivals(edit rng, opening, others, prize)
  stock(edit stall, contenders, level.bulbs)
  if not stall.any(cross => contenders.has(cross)) { return false }
  known = Findings(opening)
  stock(edit stall, others.filter(cross => might_give(known, cross, prize)), level.bulbs)
  stall.size == level.bulbs
}

// No plant is the parent of more than two bulbs, or it would give the answer away.
fn stock(edit stall: List<Parents>, crosses: [Parents], size: Int) {
  for cross in crosses {
    is_fresh =
      [cross.mother, cross.father].all(parent => stall.count(other => other.has(parent)) < 2)
    if stall.size < size and is_fresh { stall.push_unique(cross) }
  }
}

fn plant_stall(edit rng: Rng, take plot: Garden, stall: [Parents], prize: Color) -> Puzzle? {
  for cross in stall {
    plot.sow(edit rng, cross)
    plot.ledger.mark(plot.bed.size - 1, :unflowered)
  }

  Puzzle.checked(plot.ledger, plot.bed, prize)
}
