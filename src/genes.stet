// The invented scheme of inheritance: which genes there are, what color they give, and how they're
// passed on.

// Every plant has one pair of genes for each trait.
pub type Trait = hue | dye

pub table Gene | letter: Str | trait: Trait {
  r            | "R"         | :hue
  b            | "B"         | :hue
  y            | "Y"         | :hue
  d            | "D"         | :dye
  w            | "W"         | :dye
}

// A pair has no order, since it makes no difference which parent gave which gene.
pub table Pair | first: Gene | second: Gene {
  rr           | :r          | :r
  rb           | :r          | :b
  ry           | :r          | :y
  bb           | :b          | :b
  by           | :b          | :y
  yy           | :y          | :y
  dd           | :d          | :d
  dw           | :d          | :w
  ww           | :w          | :w
}

pub fn Pair.trait(self) -> Trait { @first.trait }
pub fn Pair.has(self, gene: Gene) -> Bool { @first == gene or @second == gene }
pub fn Pair.letters(self) -> Text { "{@first.letter}{@second.letter}" }

// Returns none if the genes are for different traits.
pub fn Pair.from_genes(one: Gene, other: Gene) -> Pair? {
  Pair.all.first_where(
    pair => (pair.first, pair.second) == (one, other) or (pair.first, pair.second) == (other, one)
  )
}

pub fn Trait.genes(self) -> List<Gene> { Gene.all.filter(gene => gene.trait == self) }

pub fn Trait.pairs(self) -> List<Pair> {
  claim every pair: Pair { result.has(pair) == (pair.trait() == self) }

  match self {
    :hue => [:rr, :rb, :ry, :bb, :by, :yy]
    :dye => [:dd, :dw, :ww]
  }
}

// Whether one of this pair's genes can be the mother's while the other is the father's.
pub fn Pair.can_come_from(self, mother: Pair, father: Pair) -> Bool {
  claim result == any hers in [mother.first, mother.second] {
    any his in [father.first, father.second] {
      (@first, @second) == (hers, his) or (@first, @second) == (his, hers)
    }
  }

  (mother.has(@first) and father.has(@second)) or (mother.has(@second) and father.has(@first))
}

pub data Genome { hue: Pair, dye: Pair } where hue.trait() == :hue and dye.trait() == :dye

pub fn Genome.pair(self, trait: Trait) -> Pair {
  match trait {
    :hue => @hue
    :dye => @dye
  }
}

pub fn Genome.can_come_from(self, mother: Genome, father: Genome) -> Bool {
  claim result == every trait: Trait {
    @pair(trait).can_come_from(mother.pair(trait), father.pair(trait))
  }

  @hue.can_come_from(mother.hue, father.hue) and @dye.can_come_from(mother.dye, father.dye)
}

pub type Hue = red | purple | blue | yellow
pub type Color = deep(Hue) | pale(Hue) | white

pub Color is Shown {
  fn text(self) -> Text {
    match self {
      :deep(hue) => "deep {hue.name}"
      :pale(hue) => "pale {hue.name}"
      :white => "white"
    }
  }
}

// R and B blend, and either of them masks Y.
table hue_of(has_red: Bool, has_blue: Bool) -> Hue {
  true  | true  => :purple
  true  | false => :red
  false | true  => :blue
  false | false => :yellow
}

fn Pair.hue(self) -> Hue { hue_of(@has(:r), @has(:b)) }

pub fn Genome.color(self) -> Color {
  // These are the rules as the player reads them. Every other claim about a color rests on them.
  claim match result {
    :deep(_) => @dye == :dd
    :pale(_) => @dye == :dw
    :white => @dye == :ww
  }

  claim if result is :deep(hue) | :pale(hue) {
    match hue {
      :red => @hue is :rr | :ry
      :blue => @hue is :bb | :by
      :purple => @hue == :rb
      :yellow => @hue == :yy
    }
  }

  if @dye == :ww { :white } else if @dye == :dw { :pale(@hue.hue()) } else { :deep(@hue.hue()) }
}

// Whether a plant of this color can have the pair.
pub fn Color.allows(self, pair: Pair) -> Bool {
  is_hue = pair.trait() == :hue
  match self {
    :deep(hue) => if is_hue { pair.hue() == hue } else { pair == :dd }
    :pale(hue) => if is_hue { pair.hue() == hue } else { pair == :dw }
    :white => is_hue or pair == :ww
  }
}

pub fn Color.pairs(self, trait: Trait) -> List<Pair> {
  claim every pair: Pair {
    result.has(pair) == (pair.trait() == trait and @allows(pair))
  }

  trait.pairs().filter(pair => @allows(pair))
}

// A color says something about each pair separately, so the two traits can be reasoned about apart.
pub proof fn color_splits_by_trait(genome: Genome, color: Color) {
  claim (genome.color() == color) == (color.allows(genome.hue) and color.allows(genome.dye))
}

// Any two genes for one trait make a pair, so no possible child is left out of the reasoning.
pub proof fn every_pair_exists(one: Gene, other: Gene) {
  claim (Pair.from_genes(one, other) is not none) == (one.trait == other.trait)
}

// No gene comes from nowhere, neither parent is left out, and a doubled gene needs both of them.
pub proof fn both_parents_give(child: Pair, mother: Pair, father: Pair) {
  require child.can_come_from(mother, father)

  claim every gene: Gene {
    if child.has(gene) { mother.has(gene) or father.has(gene) }
  }

  claim child.has(mother.first) or child.has(mother.second)
  claim child.has(father.first) or child.has(father.second)
  claim if child.first == child.second { mother.has(child.first) and father.has(child.first) }
}
