// Decides how a mark, or a bulb's prized color, stands by the records in a ledger.
import ./genes { Color, Genome }
import ./ledger { Fact, Ledger, traits_combine }
import ./search

// What's only possible comes with a bed in which it's false.
pub type Standing = certain | ruled_out | possible(List<Genome>)

pub fn Standing.of_mark(ledger: Ledger, mark: Fact) -> Standing {
  require mark.plant < ledger.entries.size

  claim (result == :certain) == ledger.forces(mark)
  claim (result == :ruled_out) == (ledger.forces(mark.opposite()) and not ledger.forces(mark))
  claim if result is :possible(bed) {
    ledger.allows(bed) and not mark.pairs.has(bed[mark.plant].pair(mark.trait))
  }

  bed = search.exception_to(ledger, mark) else return :certain
  if search.exception_to(ledger, mark.opposite()) is none { :ruled_out } else { :possible(bed) }
}

// Answers whether the bulb will bloom in the prized color.
pub fn Standing.of_bulb(ledger: Ledger, bulb: Size, prize: Color) -> Standing {
  require bulb < ledger.entries.size

  claim (result == :certain) == ledger.guarantees(bulb, prize)
  claim if result == :ruled_out { not ledger.could_bloom(bulb, prize) }
  claim if result is :possible(bed) {
    ledger.could_bloom(bulb, prize) and ledger.allows(bed) and bed[bulb].color() != prize
  }

  bed = search.exception_to_color(ledger, bulb, prize) else return :certain

  // The two pairs are inherited apart, so a color is ruled out only if one of its pairs is.
  wrong_hue = Fact { plant: bulb, trait: :hue, pairs: prize.pairs(:hue) }.opposite()
  wrong_dye = Fact { plant: bulb, trait: :dye, pairs: prize.pairs(:dye) }.opposite()
  hues = search.exception_to(ledger, wrong_hue) else return :ruled_out
  dyes = search.exception_to(ledger, wrong_dye) else return :ruled_out
  proof traits_combine(ledger, hues, dyes, bulb)
  :possible(bed)
}
