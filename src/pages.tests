import ./genes { Genome, Trait }

// Returns the word that the page of rules puts beside a pair.
fn printed_meaning(letters: Str) -> Text {
  for line in rules.lines() {
    words = line.words().filter(word => word is not "Hue" | "Dye" | "or")
    count = words.find_where(word => word != word.upper_ascii()) else continue
    if line.starts_with("  ") and words[..count].has(letters) { return words[count] }
  }

  panic("the rules leave out {letters}")
}

test "the rules that the player reads give every plant its color" {
  genome = Genome { hue: each(Trait.hue.pairs()), dye: each(Trait.dye.pairs()) }
  (hue, dye) = (printed_meaning(genome.hue.letters()), printed_meaning(genome.dye.letters()))
  expect "{genome.color()}" == if dye == "white" { dye } else { "{dye} {hue}" }
}
