// Puts the answers to `why` into words.
import ./argument
import ./ledger { Fact, Ledger }
import ./pages { wrap }
import ./reasons { Grounds }

const one_way = "One way that it could be, which may not be the real one:"

pub fn about_marks(ledger: Ledger, marks: [Fact]) -> Text {
  marks.sorted_by(mark => Int(mark.trait)).map(mark => about_mark(ledger, mark)).join("\n\n")
}

fn about_mark(ledger: Ledger, mark: Fact) -> Text {
  reason = match reasons.for_mark(ledger, mark) {
    :certain(grounds) | :ruled_out(grounds) => explain(ledger, grounds)
    :possible(bed) => "{one_way}\n{pages.garden(ledger, bed, mark.plant, [mark.trait])}"
  }

  "{wrap(pages.review_line(ledger, mark))}\n{reason}"
}

fn explain(ledger: Ledger, grounds: Grounds) -> Text {
  proved require grounds.is_certain(ledger)

  match grounds {
    :every_tulip => "That's true of every tulip."
    :bloomed(plant, color) => "{ledger.name(plant)} bloomed {color}."
    :steps(steps) => steps.map(step => pages.bullet(argument.explain(ledger, step))).join("\n")
    :every_bed => "No simple steps show it, but every garden that fits your records agrees."
  }
}
