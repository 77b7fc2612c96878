// The shorthand for what a plant carries: "RB" is a pair, "RR/RY" is either of two, "R?" is any
// pair with an R, and "-Y" is any pair without a Y. `parse_line` says what several mean together.
import ./genes { Gene, Pair }
import ./ledger { Fact }

fn pairs_with(gene: Gene) -> List<Pair> { gene.trait.pairs().filter(pair => pair.has(gene)) }
fn pairs_without(gene: Gene) -> List<Pair> { gene.trait.pairs().filter(pair => not pair.has(gene)) }

spec fn must_carry(fact: Fact, gene: Gene) -> Bool {
  every pair in fact.pairs { pair.has(gene) }
}

spec fn must_lack(fact: Fact, gene: Gene) -> Bool {
  every pair in fact.pairs { not pair.has(gene) }
}

type Form = carries(Gene) | lacks(Gene) | listed

fn shortest_form(fact: Fact) -> Form {
  for gene in fact.trait.genes() {
    if fact.pairs == pairs_with(gene) { return :carries(gene) }
    if fact.pairs.size > 1 and fact.pairs == pairs_without(gene) { return :lacks(gene) }
  }

  :listed
}

pub fn write(fact: Fact) -> Text {
  claim every gene: Gene {
    if result == "{gene.letter}?" { must_carry(fact, gene) }
  }

  claim every gene: Gene {
    if result == "-{gene.letter}" { must_lack(fact, gene) }
  }

  match shortest_form(fact) {
    :carries(gene) => "{gene.letter}?"
    :lacks(gene) => "-{gene.letter}"
    :listed => fact.pairs.map(pair => pair.letters()).join("/")
  }
}

// Like `write`, for a reader who hasn't learned the shorthand.
pub fn describe(fact: Fact) -> Text {
  claim every gene: Gene {
    if result == "carries {gene.letter}" { must_carry(fact, gene) }
  }

  claim every gene: Gene {
    if result == "lacks {gene.letter}" { must_lack(fact, gene) }
  }

  match shortest_form(fact) {
    :carries(gene) => "carries {gene.letter}"
    :lacks(gene) => "lacks {gene.letter}"
    :listed => write(fact)
  }
}

// Returns the words that follow "Anna must".
pub fn phrase(fact: Fact) -> Text {
  claim every gene: Gene {
    if result == "carry {gene.letter}" { must_carry(fact, gene) }
  }

  claim every gene: Gene {
    if result == "lack {gene.letter}" { must_lack(fact, gene) }
  }

  match shortest_form(fact) {
    :carries(gene) => "carry {gene.letter}"
    :lacks(gene) => "lack {gene.letter}"
    :listed => "be {fact.pairs.map(pair => pair.letters()).join(" or ")}"
  }
}

pub table BadMarks | message: Str {
  not_a_mark       | "A mark looks like RB, DW, RR/RY, R? or -Y."
  no_pair_fits     | "No pair of genes fits all those marks."
}

// Reads a line of marks, in either case, and returns one fact for each trait that it marks. Every
// word applies, wherever it stands, and each is one of two things:
// - A mark leaves only the pairs that it names. A slash joins marks, and never bare letters, since
//   in "RR/R Y" the R could mean "carries R" or be half of RY.
// - A bare letter is one of the pair's two genes. So "Y" carries Y, "Y Y" is YY, and nothing fits
//   "Y Y Y".
pub fn parse_line(words: [Str], plant: Size) -> List<Fact> {
  var facts = List<Fact>(), letters = List<Gene>()
  for word in words {
    if bare_letter(word) is some(gene) {
      letters.push(gene)
      combine(edit facts, Fact.unknown(plant, gene.trait))
    } else {
      combine(edit facts, parse_mark(word, plant) else fail BadMarks.not_a_mark)
    }
  }

  for edit fact in facts { fact.pairs.retain(pair => fits_letters(pair, letters)) }
  if facts.any(fact => fact.pairs.is_empty()) { fail BadMarks.no_pair_fits }
  facts
}

fn combine(edit facts: List<Fact>, take fact: Fact) {
  if edit facts.first_where(other => other.trait == fact.trait) is some(earlier) {
    earlier.narrow(fact)
  } else {
    facts.push(fact)
  }
}

fn bare_letter(word: Str) -> Gene? {
  [letter] = word.bytes else return none
  parse_gene(letter.upper_ascii())
}

fn fits_letters(pair: Pair, letters: [Gene]) -> Bool {
  match letters.filter(gene => gene.trait == pair.trait()) {
    [] => true
    [one] => pair.has(one)
    [one, other] => Pair.from_genes(one, other) == pair
    else => false
  }
}

fn parse_mark(word: Str, plant: Size) -> Fact? {
  var named = List<Pair>()
  for part in word.upper_ascii().split('/') { named.append(try parse_pairs(part)) }

  trait = (try named.first()).trait()
  if named.any(pair => pair.trait() != trait) { return none }
  Fact { plant, trait, pairs: trait.pairs().filter(pair => named.has(pair)) }
}

fn parse_pairs(part: Str) -> List<Pair>? {
  match part.bytes {
    [letter, '?'] => pairs_with(try parse_gene(letter))
    ['-', letter] => pairs_without(try parse_gene(letter))
    [one, other] => [try Pair.from_genes(try parse_gene(one), try parse_gene(other))]
    else => none
  }
}

fn parse_gene(letter: u8) -> Gene? { Gene.all.first_where(gene => gene.letter.bytes == [letter]) }
