fn color_name(hue: Pair, dye: Pair) -> Text { "{Genome { hue, dye }.color()}" }

fn children(mother: Pair, father: Pair) -> List<Pair> {
  Pair.all.filter(child => child.can_come_from(mother, father))
}

test "red and blue blend, and either masks yellow" {
  expect Trait.hue.pairs().map(hue => "{hue.letters()} {color_name(hue, :dd)}").join(", ")
    == "RR deep red, RB deep purple, RY deep red, BB deep blue, BY deep blue, YY deep yellow"
}

test "one W makes a bloom pale, and two mask its hue" {
  expect color_name(:rb, :dw) == "pale purple"
  expect color_name(each(Trait.hue.pairs()), :ww) == "white"
}

test "a child takes one gene from each parent" {
  expect children(:rr, :bb) == [:rb]
  expect children(:rb, :rb) == [:rr, :rb, :bb]
  expect children(:ry, :by) == [:rb, :ry, :by, :yy]
  expect children(:rb, :yy) == [:ry, :by]
  expect children(:ww, :dd) == [:dw]
}
