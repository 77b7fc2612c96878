import ./helpers { ask, ask_on_one_line, subsets, type_lines }
import ./model
import ./session { Session }

test "by the model, all the records guarantee the answer and no other bulb" {
  dealt = deal(:apprentice, each(0..30))
  hues = model.assignments(dealt.complete, model.hue_pairs)
  dyes = model.assignments(dealt.complete, model.dye_pairs)
  for bulb in dealt.complete.bulbs() {
    var colors = Set<Text>()
    for hue in Set.of(hues.map(way => way[bulb])) {
      for dye in Set.of(dyes.map(way => way[bulb])) { colors.add(model.color_of(hue, dye)) }
    }

    expect (colors.keys() == ["{dealt.prize}"]) == (bulb == dealt.answer)
  }
}

test "each level deals what it promises" {
  (level, plants, bulbs, lost, for_sale, needed) = each(
    (Level.apprentice, 9, 3, 1, 3, 1),
    (Level.journeyman, 14, 4, 2, 4, 2),
    (Level.master, 19, 5, 3, 6, 3),
  )
  dealt = deal(level, each(0..5))
  expect dealt.opening.entries.size == plants + bulbs
  expect dealt.opening.bulbs().size == bulbs
  expect dealt.opening.plants_marked(:withheld).size == for_sale
  expect dealt.opening.plants_marked(:lost).size == lost
  expect dealt.records_needed(dealt.opening).size >= needed
  expect dealt.opening.bulbs().all(bulb => not deduction.proves(dealt.opening, bulb, dealt.prize))
}

test "a seed always deals the same puzzle" {
  expect deal(:journeyman, 7) == deal(:journeyman, 7)
  expect deal(:journeyman, 7) != deal(:journeyman, 8)
}

fn parents_colors(dealt: Puzzle, bulb: Size) -> List<Text> {
  parents = dealt.opening.entries[bulb].parents else panic("a bulb has parents")
  [parents.mother, parents.father].map(parent => "{dealt.bed[parent].color()}").sorted()
}

test "above apprentice, another bulb's parents look just like the answer's" {
  dealt = deal(each(:journeyman, :master), each(20..23))
  winners = parents_colors(dealt, dealt.answer)
  expect dealt.opening.bulbs().count(bulb => parents_colors(dealt, bulb) == winners) >= 2
}

test "the prize isn't white, and its proof is as long and as hard as the level says" {
  level = each(Level.all)
  dealt = deal(level, each(40..44))
  steps = dealt.solution(dealt.complete)
  expect dealt.prize != :white and steps.size >= level.steps
  expect level == :apprentice or steps.any(step => step.reason is :child(_, _))
}

test "by the model, every plant and bulb has a gene of each pair from each of two parents" {
  dealt = deal(each(Level.all), each(40..44))
  for plant, entry in dealt.opening.entries {
    expect (entry.parents is none) == (plant < 4)
    parents = entry.parents else continue
    expect parents.mother != parents.father
    family = [plant, parents.mother, parents.father].map(member => dealt.bed[member])
    for trait in genes.Trait.all {
      pairs = family.map(genome => genome.pair(trait).letters())
      expect model.is_child(pairs[0], pairs[1], pairs[2])
    }
  }
}

// Expects that whichever records prove the answer, `why` takes at least that many `steps`, of which
// at least `upward` go from a child to its parent.
fn expect_hard_proofs(dealt: Puzzle, steps: Int, upward: Int) {
  var proofs = List<Text>()
  for records in subsets(dealt.opening.plants_marked(:withheld)) {
    var session = Session(dealt)
    for plant in records { _ = ask(edit session, "buy {dealt.opening.name(plant)}") }
    reply = ask_on_one_line(edit session, "why {dealt.opening.name(dealt.answer)}")
    if reply.starts_with("Your records prove") { proofs.push(reply) }
  }

  expect not proofs.is_empty()
  for words in proofs {
    expect words.count(" * ") >= steps and words.count(" took one ") >= upward
  }
}

test "at each level, why's proof is long and hard enough, whichever records are held" {
  (level, steps, upward) =
    each((Level.apprentice, 3, 0), (Level.journeyman, 6, 1), (Level.master, 9, 2))
  expect (level.steps, level.upward) == (steps, upward)
  expect_hard_proofs(deal(level, each(40..44)), steps, upward)
}

// These seeds first come upon a garden in which two records give a shorter proof than all four.
test "a journeyman's proof isn't as easy as an apprentice's, whichever records are held" {
  expect_hard_proofs(deal(:journeyman, each(10199, 10651)), steps: 6, upward: 1)
}

// This seed, too, first comes upon a garden that has too easy a proof.
test "a master's proof from just the records that it needs is still hard enough" {
  var session = Session(deal(:master, 117))
  type_lines(edit session, ["buy Dirk", "buy Floris", "buy Neel"])
  reply = ask_on_one_line(edit session, "why 2")
  expect reply.starts_with("Your records prove that bulb 2 will bloom deep blue.")
  expect (reply.count(" * "), reply.count(" took one ")) == (9, 2)
}

test "a seed whose puzzle is hard enough keeps it" {
  dealt = deal(:journeyman, 10028)
  var session = Session(dealt)
  expect dealt.prize == :deep(:red)
  expect ask_on_one_line(edit session, "hint").contains("So Floris must carry R.")
}
