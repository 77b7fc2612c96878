// Draws the bed in flower, and adds color where the terminal has it.
import colors { ColorSupport }
import ./genes { Color, Hue }
import ./layout

table code_256(color: Color) -> Int {
  :deep(:red)    => 160
  :pale(:red)    => 217
  :deep(:purple) => 129
  :pale(:purple) => 183
  :deep(:blue)   => 27
  :pale(:blue)   => 117
  :deep(:yellow) => 178
  :pale(:yellow) => 186
  :white         => 250
}

table code_16(hue: Hue) -> Int {
  :red    => 31
  :purple => 35
  :blue   => 34
  :yellow => 33
}

fn tint(text: Str, color: Color, support: ColorSupport) -> Text {
  code = match (support, color) {
    (:ansi256 | :true_color, _) => "38;5;{code_256(color)}"
    (:ansi16, :deep(hue)) => "1;{code_16(hue)}"
    (:ansi16, :pale(hue)) => "{code_16(hue)}"
    else => return text
  }

  "\u{1b}[{code}m{text}\u{1b}[0m"
}

// Tints each color's name. White is left as it is, so that it can be read on any background.
pub fn color_names(take text: Text, support: ColorSupport) -> Text {
  for hue in Hue.all {
    for color in [Color.deep(hue), Color.pale(hue)] {
      // A name may have been wrapped onto the next line.
      for gap in layout.word_gaps {
        name = "{color}".replace(" ", gap)
        text = text.replace(name, tint(name, color, support))
      }
    }
  }

  text
}

const plot_width = 14

fn centered(text: Str) -> Text {
  text.pad_start((plot_width + text.size) / 2).pad_end(plot_width)
}

fn tulip(color: Color, label: Str, support: ColorSupport) -> List<Text> {
  fill = match color {
    :deep(_) => "#"
    :pale(_) => ":"
    :white => " "
  }

  petals: List<Text> = [`|\/\/|`, "|{fill.repeat(4)}|", "\\{fill.repeat(2)}/"]
  rest: List<Text> = [`|\ || /|`, `\\||//`, "~".repeat(plot_width), label, "{color}"]
  petals.map(row => centered(row).replace(row, tint(row, color, support)))
    + rest.map(row => centered(row))
}

// `chosen` is a position in `blooms`.
pub fn bed(blooms: [Color], chosen: Int, support: ColorSupport) -> Text {
  tulips = List.filled_by(blooms.size, position => {
    label = if position == chosen { "> bulb {position + 1} <" } else { "bulb {position + 1}" }
    tulip(blooms[position], label, support)
  })

  var rows = List<Text>()
  for row in 0..tulips[0].size {
    rows.push(tulips.map(flower => flower[row]).join("").trim_end())
  }

  rows.join("\n")
}
