import ./dealer { Level }
import ./ledger { facts_for_color }
import ./reader
import ./samples { cross, founder, purple_family }

fn words(ledger: Ledger, goals: [Fact]) -> List<Text> {
  steps = find(ledger, goals) else panic("no argument")
  steps.map(step => explain(ledger, step))
}

test "an argument has just the steps that it needs" {
  expect words(purple_family(:seen(:deep(:blue))), facts_for_color(4, :deep(:purple))) == [
    "Anna (deep purple, RB) can pass on only R or B, and Bram (pale purple, RB) can pass on "
      + "only R or B. So their child Cato (deep red, RR/RY) must be RR.",
    "Anna (deep purple, RB) can pass on only R or B, and Bram (pale purple, RB) can pass on "
      + "only R or B. So their child Dirk (deep blue, BB/BY) must be BB.",
    "Cato (deep red, RR) can pass on only R, and Dirk (deep blue, BB) can pass on only B. "
      + "So their child bulb 1 must be RB.",
    "Cato (deep red, DD) can pass on only D, and Dirk (deep blue, DD) can pass on only D. "
      + "So their child bulb 1 must be DD.",
  ]
}

test "there's no argument for what isn't certain" {
  expect find(purple_family(:withheld), facts_for_color(4, :deep(:purple))) is none
}

test "a step from a child names the mate only if that matters" {
  ledger = Ledger {
    entries: [
      founder(:white),
      founder(:deep(:yellow)),
      cross(0, 1, :seen(:pale(:yellow))),
      cross(0, 1, :seen(:pale(:red))),
    ],
  }

  expect words(ledger, [Fact { plant: 0, trait: :hue, pairs: [:ry] }]) == [
    "Cato (pale yellow, YY) took one hue gene from Anna (white). So Anna must carry Y.",
    "Dirk (pale red, RR/RY) took one hue gene from Anna (white, carries Y), and the other from "
      + "Bram (deep yellow, YY). So Anna must be RY.",
  ]
}

test "in dealt puzzles, every step that could be taken reads as a sound argument" {
  puzzle = dealer.deal(each(Level.all), each(0..4))
  for ledger in [puzzle.opening, puzzle.complete] {
    for trait in Trait.all {
      var sheet = Sheet(ledger, trait), ahead = Sheet(ledger, trait)
      for inference in ahead.infer_all(ledger) {
        step = sheet.infer(ledger, inference) else panic("the inference was useful")
        expect reader.read_explanation(ledger, explain(ledger, step))
          == (step.after.plant, step.after.pairs.map(pair => pair.letters()))
      }
    }
  }
}
