test "the bed shows every bulb, and points out the player's" {
  expect bed([:deep(:red), :white, :pale(:purple)], 1, :plain).lines() == [
    `    |\/\/|        |\/\/|        |\/\/|`,
    `    |####|        |    |        |::::|`,
    `     \##/          \  /          \::/`,
    `   |\ || /|      |\ || /|      |\ || /|`,
    `    \\||//        \\||//        \\||//`,
    `~~~~~~~~~~~~~~~~~~~~~~~~~~~~~~~~~~~~~~~~~~`,
    `    bulb 1      > bulb 2 <      bulb 3`,
    `   deep red       white      pale purple`,
  ]
}

test "names are tinted only where the terminal has color" {
  expect color_names("a deep red one", :ansi256) == "a \u{1b}[38;5;160mdeep red\u{1b}[0m one"
  expect color_names("a pale blue one", :ansi16) == "a \u{1b}[34mpale blue\u{1b}[0m one"
  expect color_names("a deep red one", each(:plain, :no_color)) == "a deep red one"
}
