// Puts the answers to `why` into words.
import ./argument
import ./genes { Color, Genome, Trait }
import ./layout { bullet, wrap }
import ./ledger { Fact, Ledger }
import ./pages
import ./reasons { Grounds }
import ./standing { Standing }

const one_way = "One way that it could be, which may not be the real one:"

pub fn about_marks(ledger: Ledger, marks: [Fact]) -> Text {
  marks.sorted_by(mark => Int(mark.trait)).map(mark => about_mark(ledger, mark)).join("\n\n")
}

// The line and its reason share one standing, so a garden has the very pair that the line names.
fn about_mark(ledger: Ledger, mark: Fact) -> Text {
  standing = Standing.of_mark(ledger, mark)
  reason = match standing {
    :certain => explain(ledger, reasons.for_fact(ledger, mark))
    :ruled_out => explain(ledger, reasons.for_fact(ledger, mark.opposite()))
    :possible(bed) => "{one_way}\n{pages.garden(ledger, bed, mark.plant, [mark.trait])}"
  }

  "{pages.review_line(ledger, mark, standing)}\n{reason}"
}

pub fn about_bulb(ledger: Ledger, bulb: Size, prize: Color) -> Text {
  name = ledger.name(bulb)
  (line, reason) = match Standing.of_bulb(ledger, bulb, prize) {
    :certain => (
      pages.proved_bulb(ledger, bulb, prize),
      explain(ledger, reasons.for_color(ledger, bulb, prize)),
    )
    :ruled_out => (
      "Your records prove that {name} won't bloom {prize}.",
      explain(ledger, reasons.against_color(ledger, bulb, prize)),
    )
    :possible(bed) => (
      "Your records allow {name} to bloom {prize}, but leave room for {bed[bulb].color()}.",
      "{one_way}\n{failing_garden(ledger, bed, bulb, prize)}",
    )
  }

  "{wrap(line)}\n{reason}"
}

pub fn failing_garden(ledger: Ledger, bed: [Genome], bulb: Size, prize: Color) -> Text {
  proved require bulb < bed.size and ledger.allows(bed) and bed[bulb].color() != prize

  pages.garden(ledger, bed, bulb, Trait.all)
}

pub fn explain(ledger: Ledger, grounds: Grounds) -> Text {
  proved require grounds.is_certain(ledger)

  match grounds {
    :every_tulip => "That's true of every tulip."
    :bloomed(plant, color) => "{ledger.name(plant)} bloomed {color}."
    :steps(steps) => steps.map(step => bullet(argument.explain(ledger, step))).join("\n")
    :every_bed => "No simple steps show it, but every garden that fits your records agrees."
  }
}
