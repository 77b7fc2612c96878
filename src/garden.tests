import ./model

test "every plant takes a gene of each pair from each of two parents" (seed: Int) {
  var rng = random.new(seed)
  garden = grow(edit rng, [4, 5, 6])
  expect garden.bed.size == 15
  for plant, entry in garden.ledger.entries {
    expect (entry.parents is none) == (plant < 4)
    parents = entry.parents else continue
    expect parents.mother != parents.father
    for trait in genes.Trait.all {
      family = [plant, parents.mother, parents.father].map(
        member => garden.bed[member].pair(trait).letters()
      )
      expect model.is_child(family[0], family[1], family[2])
    }
  }
}

test "each of a parent's genes is passed on about half the time" {
  var rng = random.new(1), counts = Map<Pair, Int>()
  for _ in 0..4000 { counts.increment(inherit(edit rng, :ry, :by)) }
  expect counts.size == 4 and counts.values().all(count => 900 < count < 1100)
}
