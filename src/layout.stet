// How wide the game's lines are, and where they break.
import unicode/wrapping

// No line is wider than this during play.
pub const terminal_width = 80

// Sentences stop a little short of the edge.
const prose_width = terminal_width - 2

const bullet_point = "  * "
const bullet_indent: Text = " ".repeat(bullet_point.size)

// What a space between two words may have become, once they're wrapped or put in a bullet.
pub const word_gaps: List<Text> = [" ", "\n", "\n{bullet_indent}"]

pub fn wrap(text: Str) -> Text { break_lines(text, prose_width).join("\n") }

pub fn bullet(text: Str) -> Text {
  bullet_point + break_lines(text, prose_width - bullet_point.size).join("\n{bullet_indent}")
}

fn break_lines(text: Str, width: Int) -> List<Text> {
  wrapping.at_spaces(text, F64(width), word => F64(word.char_count()))
}
