// Ledgers, puzzles and games for tests.
import ./dealer
import ./genes { Color, Genome, Pair }
import ./ledger { Bloom, Entry, Ledger, Parents }
import ./puzzle { Puzzle }
import ./session { Session }

pub fn founder(color: Color) -> Entry { Entry { parents: none, bloom: :seen(color) } }

pub fn cross(mother: Size, father: Size, bloom: Bloom) -> Entry {
  Entry { parents: Parents { mother, father }, bloom }
}

// Two purples have a red child, which has to be RR, and another, Dirk. If he is blue he is BB, and
// bulb 1 is sure to be purple. Bulb 2, from the two purples, never is.
pub fn purple_family(dirk: Bloom) -> Ledger {
  Ledger {
    entries: [
      founder(:deep(:purple)),
      founder(:pale(:purple)),
      cross(0, 1, :seen(:deep(:red))),
      cross(0, 1, dirk),
      cross(2, 3, :unflowered),
      cross(0, 1, :unflowered),
    ],
  }
}

// Genes for that family.
pub fn bed_with(dirk: Pair, first_bulb: Pair) -> List<Genome> {
  hues: List<Pair> = [:rb, :rb, :rr, dirk, first_bulb, :bb]
  List.filled_by(6, plant => Genome { hue: hues[plant], dye: if plant == 1 { :dw } else { :dd } })
}

// Dirk's record is needed, and Bram's is too. Bulb 2 blooms blue.
pub fn purple_puzzle() -> Puzzle {
  var opening = purple_family(:withheld)
  opening.mark(1, :withheld)
  Puzzle.checked(opening, bed_with(:bb, :rb), :deep(:purple)) else panic("the sample is fair")
}

// A yellow child takes a Y from both parents, so its purple sibling shows that one is RY and the
// other BY, but no step can say which. Either way, no child of theirs is RR.
pub fn hard_family() -> Ledger {
  unknown = Entry { parents: none, bloom: :lost }
  Ledger {
    entries: [
      unknown,
      unknown,
      cross(0, 1, :seen(:deep(:yellow))),
      cross(0, 1, :seen(:deep(:purple))),
      cross(0, 1, :seen(:deep(:red))),
    ],
  }
}

pub fn purple_game() -> Session { Session(purple_puzzle()) }

// Cato and Bram have three children. Bram's and Griet's records are for sale, and Hugo's is lost.
pub fn seed_2() -> Session { Session(dealer.deal(:apprentice, 2)) }

// Dirk's record is lost. Griet's proves bulb 1 in three steps, and Hugo's rules out the others.
pub fn seed_32() -> Session { Session(dealer.deal(:apprentice, 32)) }
