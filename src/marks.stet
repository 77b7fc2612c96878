// The shorthand for what a plant carries: "RB" is a pair, "RR/RY" is either of two, "R?" is any
// pair with an R, and "-Y" is any pair without a Y.
import ./genes { Gene, Pair }
import ./ledger { Fact }

fn pairs_with(gene: Gene) -> List<Pair> { gene.trait.pairs().filter(pair => pair.has(gene)) }
fn pairs_without(gene: Gene) -> List<Pair> { gene.trait.pairs().filter(pair => not pair.has(gene)) }

spec fn must_carry(fact: Fact, gene: Gene) -> Bool {
  every pair in fact.pairs { pair.has(gene) }
}

spec fn must_lack(fact: Fact, gene: Gene) -> Bool {
  every pair in fact.pairs { not pair.has(gene) }
}

type Form = carries(Gene) | lacks(Gene) | listed

fn shortest_form(fact: Fact) -> Form {
  for gene in fact.trait.genes() {
    if fact.pairs == pairs_with(gene) { return :carries(gene) }
    if fact.pairs.size > 1 and fact.pairs == pairs_without(gene) { return :lacks(gene) }
  }

  :listed
}

pub fn write(fact: Fact) -> Text {
  claim every gene: Gene {
    if result == "{gene.letter}?" { must_carry(fact, gene) }
  }

  claim every gene: Gene {
    if result == "-{gene.letter}" { must_lack(fact, gene) }
  }

  match shortest_form(fact) {
    :carries(gene) => "{gene.letter}?"
    :lacks(gene) => "-{gene.letter}"
    :listed => fact.pairs.map(pair => pair.letters()).join("/")
  }
}

// Like `write`, for a reader who hasn't learned the shorthand.
pub fn describe(fact: Fact) -> Text {
  claim every gene: Gene {
    if result == "carries {gene.letter}" { must_carry(fact, gene) }
  }

  claim every gene: Gene {
    if result == "lacks {gene.letter}" { must_lack(fact, gene) }
  }

  match shortest_form(fact) {
    :carries(gene) => "carries {gene.letter}"
    :lacks(gene) => "lacks {gene.letter}"
    :listed => write(fact)
  }
}

// Returns the words that follow "Anna must".
pub fn phrase(fact: Fact) -> Text {
  claim every gene: Gene {
    if result == "carry {gene.letter}" { must_carry(fact, gene) }
  }

  claim every gene: Gene {
    if result == "lack {gene.letter}" { must_lack(fact, gene) }
  }

  match shortest_form(fact) {
    :carries(gene) => "carry {gene.letter}"
    :lacks(gene) => "lack {gene.letter}"
    :listed => "be {fact.pairs.map(pair => pair.letters()).join(" or ")}"
  }
}

// Reads a mark in either case. A gene's letter alone reads as "R?", until `fits_letters` counts it.
pub fn parse(word: Str, plant: Size) -> Fact? {
  var named = List<Pair>()
  for part in word.upper_ascii().split('/') {
    // Beside a slash, a bare letter could mean "carries", or be half of a pair, as in "RR/R Y".
    if word.has('/') and bare_letter(part) is not none { return none }
    named.append(try parse_pairs(part))
  }

  trait = (try named.first()).trait()
  if named.any(pair => pair.trait() != trait) { return none }
  Fact { plant, trait, pairs: trait.pairs().filter(pair => named.has(pair)) }
}

// Returns the gene, if the mark is just its letter.
pub fn bare_letter(word: Str) -> Gene? {
  [letter] = word.bytes else return none
  parse_gene(letter.upper_ascii())
}

// Each bare letter stands for one of a pair's two genes, so "Y Y" is YY, and nothing fits "Y Y Y".
pub fn fits_letters(pair: Pair, letters: [Gene]) -> Bool {
  match letters.filter(gene => gene.trait == pair.trait()) {
    [] => true
    [one] => pair.has(one)
    [one, other] => Pair.from_genes(one, other) == pair
    else => false
  }
}

fn parse_pairs(part: Str) -> List<Pair>? {
  match part.bytes {
    [letter] | [letter, '?'] => pairs_with(try parse_gene(letter))
    ['-', letter] => pairs_without(try parse_gene(letter))
    [one, other] => [try Pair.from_genes(try parse_gene(one), try parse_gene(other))]
    else => none
  }
}

fn parse_gene(letter: u8) -> Gene? { Gene.all.first_where(gene => gene.letter.bytes == [letter]) }
