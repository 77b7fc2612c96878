import ./helpers { on_one_line }

test "the bed shows every bulb, and points out the player's" {
  expect bed([:deep(:red), :white, :pale(:purple)], 1, :plain).lines() == [
    `    |\/\/|        |\/\/|        |\/\/|`,
    `    |####|        |    |        |::::|`,
    `     \##/          \  /          \::/`,
    `   |\ || /|      |\ || /|      |\ || /|`,
    `    \\||//        \\||//        \\||//`,
    `~~~~~~~~~~~~~~~~~~~~~~~~~~~~~~~~~~~~~~~~~~`,
    `    bulb 1      > bulb 2 <      bulb 3`,
    `   deep red       white      pale purple`,
  ]
}

test "names are tinted only where the terminal has color" {
  expect color_names("a deep red one", :ansi256) == "a \u{1b}[38;5;160mdeep red\u{1b}[0m one"
  expect color_names("a pale blue one", :ansi16) == "a \u{1b}[34mpale blue\u{1b}[0m one"
  expect color_names("a deep red one", each(:plain, :no_color)) == "a deep red one"
}

test "a name is tinted even if a line breaks within it" {
  words = "{"x".repeat(each(65..80))} deep red"
  for text in [layout.wrap(words), layout.bullet(words)] {
    expect tints(color_names(text, :ansi256)) == ["38;5;160"]
  }
}

fn any_color() -> Color {
  each([Color.white] + Hue.all.map(hue => Color.deep(hue)) + Hue.all.map(hue => Color.pale(hue)))
}

// Returns the code of each tint in a row, from left to right.
fn tints(row: Str) -> List<Text> {
  row.split_text("\u{1b}[")[1..].map(piece => copy piece.cut('m').0).filter(code => code != "0")
}

test "each flower's petals have the tint of the name under it" {
  (blooms, support) = ([any_color(), any_color()], each(ColorSupport.all))
  rows = bed(blooms, each(0, 1), support).lines().map(row => copy row)
  expect on_one_line(rows[7]) == "{blooms[0]} {blooms[1]}"

  // White's name is never tinted. Its petals are light gray where the terminal has that.
  expected = blooms.flat_map(color => {
    if color == :white and support is :ansi256 | :true_color { return ["38;5;250"] }
    tints(color_names("{color}", support))
  })

  for row in rows[..3] { expect tints(row) == expected }
  for row in rows[3..] { expect tints(row).is_empty() }
}
