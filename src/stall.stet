// Chooses the bulbs that are sold beside the answer, so that it doesn't stand out.
import random { Rng }
import ./deduction { Findings }
import ./garden { pick }
import ./genes { Color, Genome }
import ./ledger { Ledger, Parents }

// A plant that was the parent of more would give the answer away.
const max_bulbs_per_parent = 2

// The records for sale could read in too many ways to try them all, so this many are drawn. The
// number is a trade of time against finding every rival, and missing one never makes a deal unfair.
const imagined_ledgers = 60

// The winner is the first cross.
pub type Stall { crosses: List<Parents> }

pub fn Stall.new(winner: Parents) -> Stall { Stall { crosses: [winner] } }

// Adds one cross between the same colors as the winner's, so that the player can't go by the
// parents' looks alone. Returns false if there's none.
pub fn Stall.add_double(edit self, bed: [Genome], others: [Parents]) -> Bool {
  winner = @crosses[0]
  @stock(others.filter(cross => look_alike(bed, cross, winner)), size: @crosses.size + 1)
}

// Adds rivals, and then any crosses that might give the prize. Returns false if there are too few.
pub fn Stall.fill(
  edit self,
  edit rng: Rng,
  opening: Ledger,
  others: [Parents],
  prize: Color,
  size: Size,
) -> Bool {
  contenders = rivals(edit rng, opening, others, prize)
  _ = @stock(contenders, size)
  if not @crosses.any(cross => contenders.has(cross)) { return false }
  known = Findings(opening)
  @stock(others.filter(cross => known.might_give(cross, prize)), size)
}

pub fn Stall.shuffled(take self, edit rng: Rng) -> List<Parents> {
  rng.shuffle(edit @crosses)
  @crosses
}

// Adds candidates until the stall has that size. Returns false if they run out first.
fn Stall.stock(edit self, candidates: [Parents], size: Int) -> Bool {
  for cross in candidates {
    is_fresh =
      [cross.mother, cross.father].all(parent => @bulbs_from(parent) < max_bulbs_per_parent)
    if @crosses.size < size and is_fresh { @crosses.push_unique(cross) }
  }

  @crosses.size == size
}

fn Stall.bulbs_from(self, parent: Size) -> Int { @crosses.count(cross => cross.has(parent)) }

// Returns the crosses that would be sure if the records for sale read differently. With one of
// those on the stall, the answer isn't simply the only bulb that could ever be proved.
fn rivals(edit rng: Rng, opening: Ledger, crosses: [Parents], prize: Color) -> List<Parents> {
  known = Findings(opening)
  var found = List<Parents>()
  for _ in 0..imagined_ledgers {
    var imagined = copy opening
    for plant in opening.plants_marked(:withheld) {
      hue = pick(edit rng, known.hue.facts[plant].pairs)
      dye = pick(edit rng, known.dye.facts[plant].pairs)
      imagined.mark(plant, :seen(Genome { hue, dye }.color()))
    }

    findings = Findings(imagined)
    if findings.hue.is_contradicted() or findings.dye.is_contradicted() { continue }
    for cross in crosses {
      if findings.sure_color(cross) == prize { found.push_unique(cross) }
    }
  }

  found
}

// Whether two crosses are between the same colors.
fn look_alike(bed: [Genome], one: Parents, other: Parents) -> Bool {
  first = [bed[one.mother].color(), bed[one.father].color()]
  second = [bed[other.mother].color(), bed[other.father].color()]
  first == second or first == [second[1], second[0]]
}
