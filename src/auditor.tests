// Reads the ending, part by part, and holds it against a player's own account of the game.
import ./helpers { around, on_one_line, subsets_of_size }
import ./model
import ./player { Player, key }
import ./reader { is_open, plant_named }
import ./skeptic
import ./why

// The game that ends is a copy, so the caller can play on.
pub fn choose_and_audit(take player: Player, bulb: Size) {
  var parts =
    player.ask("choose {player.held.name(bulb)}").split_text("\n\n").map(part => copy part)
  lesson = parts[3..parts.size - 2].join("\n\n")
  parts.remove_range(3, parts.size - 2)
  [payment, bed, judgment, solution, accounts] = parts else panic("an ending has five other parts")
  expect payment.starts_with("You pay 200 guilders for {player.held.name(bulb)}.")
    and player.session.is_over
  read_bed(player, bed, bulb)
  price = read_judgment(player, on_one_line(judgment), bulb)
  read_lesson(player, lesson, on_one_line(judgment), bulb, price)
  read_solution(player, solution)
  read_accounts(player, on_one_line(accounts), price)
}

fn read_bed(player: Player, picture: Str, chosen: Size) {
  rows = picture.lines()
  for position, bulb in player.held.bulbs() {
    plot = rows.map(row => copy row.pad_end(80)[position * 14..(position + 1) * 14].trim())
    color = player.real_color(bulb)
    fill = if color == "white" { " " } else if color.starts_with("pale") { ":" } else { "#" }
    label = if bulb == chosen { "> {player.held.name(bulb)} <" } else { player.held.name(bulb) }
    expect (plot[1], plot[6], plot[7]) == ("|{fill.repeat(4)}|", label, color)
  }
}

// Returns what the tulip should sell for.
fn read_judgment(player: Player, words: Str, bulb: Size) -> Int {
  (color, prize) = (player.real_color(bulb), player.real_color(player.puzzle.answer))
  if color != prize {
    expect words.starts_with("Yours is {color}, not {prize}.")
    return 1
  }

  hues = model.hue_pairs.filter(pair => is_open(player.held, bulb, pair))
  dyes = model.dye_pairs.filter(pair => is_open(player.held, bulb, pair))
  others =
    hues.flat_map(hue => dyes.map(dye => model.color_of(hue, dye))).filter(other => other != prize)
  if others.is_empty() {
    expect words == "Yours is {color}, as your records proved that it had to be. Well reasoned!"
    return 1000
  }

  start = if bulb == player.puzzle.answer {
    "Yours is {color}! It was the certain bulb, but the buyer pays in full only for records that "
      + "prove its color, and yours left room for"
  } else {
    "Yours is {color}, but that was luck: it could have been"
  }

  expect others.any(other => words == "{start} {other}.")
  500
}

fn read_lesson(player: Player, lesson: Str, judgment: Str, bulb: Size, price: Int) {
  reply = why.about_bulb(player.held, bulb, player.puzzle.prize)
  skeptic.read_about_bulb(player.held, bulb, player.real_color(player.puzzle.answer), reply)
  (verdict, reason) = around(reply, ".\n")
  if price == 1000 {
    expect lesson.is_empty() and verdict.contains("will bloom")
  } else if price == 500 {
    expect lesson == "It could have been like this:\n{around(reason, "\n").1}"
    expect judgment.ends_with(" {around(on_one_line(verdict), "leave room for ").1}.")
  } else if verdict.contains("won't bloom") {
    expect lesson == "Your records had ruled it out:\n{reason}"
  } else {
    (heading, table) = around(lesson, "\n")
    expect heading == "This is how it really was:"
    for plant, pairs in skeptic.read_table(player.held, bulb, table) {
      if player.held.entries[plant].bloom == :unflowered and plant != bulb { continue }
      genome = player.puzzle.bed[plant]
      expect pairs == [genome.hue.letters(), genome.dye.letters()]
    }
  }
}

fn read_solution(player: Player, text: Str) {
  parts = text.split_text("\n  * ").map(part => on_one_line(part))
  for_sale = player.puzzle.opening.plants_marked(:withheld)
  records = for_sale.map(plant => "{player.held.name(plant)} {player.real_color(plant)}").join(", ")
  answer = player.held.name(player.puzzle.answer)
  expect parts[0] == "The clerk's records read: {records}. With them, {answer} was certain:"

  var proved = Map<(Size, Text), List<Text>>()
  for step in parts[1..] {
    (plant, pairs) = reader.read_explanation(player.ledger_with(for_sale), step)
    proved[key(plant, pairs)] = pairs
  }

  player.expect_answer_shown(proved)
}

fn read_accounts(player: Player, words: Str, price: Int) {
  for_sale = player.puzzle.opening.plants_marked(:withheld)
  bought = for_sale.count(plant => player.held.entries[plant].bloom != :withheld)
  (rest, hint_costs) = around(words, ").")
  spent = player.spent_on_hints
  expect hint_costs == if spent == 0 { "" } else { " Hints cost you {spent} guilders." }

  (totals, names) = around(rest, " (")
  enough = names.split_text(", ").map(name => plant_named(player.held, name))
  expect totals
    == "You sell your tulip for {price.with_noun("guilder", "guilders")}, "
      + "and go home with {(player.purse - 200 + price).with_noun("guilder", "guilders")}. "
      + "You took {player.hints_taken().with_noun("hint", "hints")} "
      + "and bought {bought.with_noun("record", "records")}. "
      + "The proof can be made with {enough.size}"

  expect enough.all(plant => for_sale.has(plant)) and player.is_enough(enough)
  expect not subsets_of_size(for_sale, enough.size - 1).any(fewer => player.is_enough(fewer))
}
