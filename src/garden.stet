// Breeds a random pedigree.
import random { Rng }
import ./genes { Genome, Pair }
import ./ledger { Entry, Ledger, Parents }

pub data Garden { ledger: Ledger, bed: List<Genome> }

// Purples are favored, since they're the only blooms but yellow that show both of their hue genes.
const founder_hues: List<Pair> = [:rb, :rb, :rb, :rr, :ry, :bb, :by, :yy, :yy]
const founder_dyes: List<Pair> = [:dd, :dw, :dw, :dw, :ww]

pub fn pick<T: Copy>(edit rng: Rng, items: [T]) -> T { items[rng.below(items.size)] }

// `sizes` has the number of plants in each generation. Every bloom is on record.
pub fn grow(edit rng: Rng, sizes: [Size]) -> Garden {
  var garden = Garden { ledger: Ledger { entries: [] }, bed: [] }
  for _ in 0..sizes[0] {
    garden.add(none, Genome {
      hue: pick(edit rng, founder_hues),
      dye: pick(edit rng, founder_dyes),
    })
  }

  for generation in 1..sizes.size {
    end = garden.bed.size
    start = end - sizes[generation - 1]
    while garden.bed.size < end + sizes[generation] {
      parents = garden.next_couple(edit rng, start, end)
      family_size = min(pick(edit rng, [1, 1, 2]), end + sizes[generation] - garden.bed.size)
      for _ in 0..family_size { garden.sow(edit rng, parents) }
    }
  }

  garden
}

// The mother is from the generation `start..end`, and the father may be older.
fn Garden.next_couple(self, edit rng: Rng, start: Size, end: Size) -> Parents {
  var generation = List.filled_by(end - start, offset => start + offset)
  rng.shuffle(edit generation)
  generation.sort_by(plant => @ledger.children(plant).size)
  father = if start > 0 and rng.chance(0.25) { rng.below(start) } else { generation[1] }
  Parents { mother: generation[0], father }
}

pub fn Garden.sow(edit self, edit rng: Rng, parents: Parents) {
  mother = @bed[parents.mother]
  father = @bed[parents.father]
  hue = inherit(edit rng, mother.hue, father.hue)
  dye = inherit(edit rng, mother.dye, father.dye)
  @add(parents, Genome { hue, dye })
}

fn Garden.add(edit self, parents: Parents?, genome: Genome) {
  require if parents is some(couple) { max(couple.mother, couple.father) < @ledger.entries.size }

  @ledger.entries.push(Entry { parents, bloom: :seen(genome.color()) })
  @bed.push(genome)
}

// Each parent gives either of its genes, with even odds.
fn inherit(edit rng: Rng, mother: Pair, father: Pair) -> Pair {
  claim result.can_come_from(mother, father)

  hers = if rng.chance(0.5) { mother.first } else { mother.second }
  his = if rng.chance(0.5) { father.first } else { father.second }
  Pair.from_genes(hers, his) else panic("both pairs are for the same trait")
}
