// Plays whole games on dealt puzzles, keeping a player's own account of what they hold. Every reply
// is checked against that account, so none can lie, or show a record that wasn't paid for.
import random { Rng }
import ./dealer { Level }
import ./garden { pick }
import ./ledger { Ledger }
import ./model
import ./puzzle { Puzzle }
import ./reader { around, plant_named }
import ./search
import ./session { Session }

type Player {
  puzzle: Puzzle,
  session: Session,
  held: Ledger,
  purse: Int,
  fee: Int = 20,
  marks: Map<(Size, Text), List<Text>> = Map(),  // By plant, and then by "hue" or "dye".
}

fn Player.new(take puzzle: Puzzle) -> Player {
  records = puzzle.opening.plants_marked(:withheld).size
  purse = 200 + List.filled_by(records, bought => 20 * (bought + 1)).sum()
  Player { session: Session(copy puzzle), held: puzzle.opening, purse, puzzle }
}

fn on_one_line(text: Str) -> Text { text.words().list().join(" ") }

fn Player.ask(edit self, line: Str) -> Text { @session.reply(line) else panic("no reply") }

fn Player.real_color(self, plant: Size) -> Text {
  genome = @puzzle.bed[plant]
  model.color_of(genome.hue.letters(), genome.dye.letters())
}

fn Player.bloom(self, plant: Size) -> Text {
  match @held.entries[plant].bloom {
    :seen(_) => @real_color(plant)
    :withheld => "(record for sale)"
    :lost => "(record lost)"
    :unflowered => "(unflowered)"
  }
}

fn Player.status(self) -> Text {
  is_for_sale = @held.entries.any(entry => entry.bloom == :withheld)
  offer = if is_for_sale { "Next record: {@fee}." } else { "No records are left to buy." }
  "Prized: {@real_color(@puzzle.answer)}. Purse: {@purse} guilders. {offer}"
}

fn Player.expect_marks(self, plant: Size, written: Str) {
  own = ["hue", "dye"].filter_map(trait => copy @marks.get((plant, trait)))
  expect written.words().map(mark => model.pairs_meant(mark)) == own
}

fn Player.expect_ledger(self, page: Str) {
  rows = page.lines().map(row => on_one_line(row)).filter(row => not row.is_empty())
  expect rows.size == @held.entries.size + 2
  for plant, entry in @held.entries {
    parents = entry.parents.map(both => "{@held.name(both.mother)} x {@held.name(both.father)}")
    start = "{@held.name(plant)} {parents else "-"} {@bloom(plant)}"
    expect rows[plant + 1].starts_with(start)
    @expect_marks(plant, rows[plant + 1].trim_prefix(start))
  }

  expect rows[rows.size - 1] == @status()
}

// Returns the plant and its ancestors, in the order of a family tree.
fn Player.lineage(self, plant: Size) -> List<Size> {
  parents = @held.entries[plant].parents else return [plant]
  [plant] + @lineage(parents.mother) + @lineage(parents.father)
}

fn Player.show(edit self, plant: Size) {
  var relatives = @lineage(plant)
  for child, entry in @held.entries {
    parents = entry.parents else continue
    if parents.mother == plant { relatives.extend([child, parents.father]) }
    if parents.father == plant { relatives.extend([child, parents.mother]) }
  }

  page = @ask("show {@held.name(plant)}").replace("\n\nChildren", "").replace(", with ", "\n")
  expect page.lines().size == relatives.size
  for position, line in page.lines() {
    relative = relatives[position]
    (start, marks) = line.trim_chars(ascii_set(" |`-]")).cut_text(" [")
    expect start == "{@held.name(relative)} {@bloom(relative)}"
    @expect_marks(relative, marks else "")
  }
}

fn Player.buy(edit self, plant: Size) {
  name = @held.name(plant)
  reply = @ask("buy {name}")
  match @held.entries[plant].bloom {
    :seen(_) => expect reply == "You already know that {name} bloomed {@real_color(plant)}."
    :lost =>
      expect reply == "{name}'s record is lost for good. Its relatives may tell you something."
    :unflowered =>
      expect reply == "Nobody has seen {name} in flower. To stake all on it, type: choose {name}"
    :withheld => {
      receipt = "You pay {@fee} guilders. The record says that {name} bloomed {@real_color(plant)}."
      @held.mark(plant, :seen(@puzzle.bed[plant].color()))
      @purse -= @fee
      @fee += 20
      expect reply == "{receipt}\n{@status()}" and @purse >= 200
    }
  }
}

fn key(plant: Size, pairs: [Text]) -> (Size, Text) {
  (plant, if model.hue_pairs.has(pairs[0]) { "hue" } else { "dye" })
}

fn Player.note(edit self, plant: Size, mark: Str) {
  name = @held.name(plant)
  reply = @ask("note {name} {mark}")
  pairs = model.pairs_meant(mark)
  @marks[key(plant, pairs)] = pairs
  @expect_marks(plant, reply.trim_prefix("{name}: "))
}

fn Player.erase(edit self, plant: Size) {
  expect @ask("erase {@held.name(plant)}") == "{@held.name(plant)}: no marks"
  @marks.retain((marked, _) => marked.0 != plant)
}

fn Player.check(edit self) {
  reply = @ask("check")
  if @marks.is_empty() {
    expect reply == "You haven't penciled anything in yet."
    return
  }

  var reviewed = Set<(Size, Text)>()
  for line in reply.lines() {
    (subject, comment) = around(line, ": ")
    (name, some(mark)) = subject.cut_last(' ') else panic("no mark in: {line}")
    (plant, pairs) = (plant_named(@held, name), model.pairs_meant(mark))
    expect @marks.get(key(plant, pairs)) == pairs
    reviewed.add(key(plant, pairs))

    open = model.pairs_like(mark.trim_prefix("-")).filter(pair => is_open(@held, plant, pair))
    if open.all(pair => pairs.has(pair)) {
      expect comment == "certain."
    } else if open.any(pair => pairs.has(pair)) {
      expect open.any(pair => {
        not pairs.has(pair)
          and comment == "possible, but not certain. By your records it could be {pair}."
      })
    } else {
      expect comment == "your records rule that out."
    }
  }

  expect reviewed.size == @marks.size
}

fn is_open(held: Ledger, plant: Size, pair: Str) -> Bool {
  not reader.is_certain(held, plant, model.pairs_like(pair).filter(other => other != pair))
}

fn Player.hint(edit self) {
  reply = on_one_line(@ask("hint"))
  if reply.strip_prefix("The clerk whispers that ") is some(rest) {
    plant = plant_named(@held, rest.trim_suffix("'s record is worth its fee."))
    expect @held.entries[plant].bloom == :withheld
  } else if reply.strip_prefix("Your records prove that ") is some(rest) {
    expect rest == "{@held.name(@puzzle.answer)} will bloom {@real_color(@puzzle.answer)}."
    expect search.other_color(@held, @puzzle.answer, @puzzle.prize) is none
  } else {
    (explanation, aside) = around(reply, " (Penciled in")
    (plant, pairs) = reader.read_explanation(@held, explanation)
    @learn(plant, pairs, aside)
  }
}

fn Player.learn(edit self, plant: Size, take pairs: List<Text>, aside: Str) {
  earlier = @marks.get(key(plant, pairs)) else model.pairs_like(pairs[0])
  if reader.is_certain(@held, plant, earlier) {
    expect aside == ".)"
    pairs.retain(pair => earlier.has(pair))
  } else {
    mark = aside.trim_prefix(" over your ").trim_suffix(", which wasn't certain.)")
    expect model.pairs_meant(mark) == earlier
  }

  @marks[key(plant, pairs)] = pairs
}

const scribbles: List<Text> = [
  "RR", "RB", "RY", "BB", "BY", "YY", "RR/RY", "BB/BY", "R?", "B?", "Y?", "-R", "-B", "-Y", "DD",
  "DW", "WW", "D?", "W?",
]

fn Player.move(edit self, edit rng: Rng) {
  plant = rng.below(@held.entries.size)
  match rng.below(10) {
    0 => @expect_ledger(@ask("ledger"))
    1 => @show(plant)
    2 => @erase(plant)
    3 => @check()
    4 | 5 => @buy(plant)
    6 | 7 => @note(plant, pick(edit rng, scribbles))
    else => @hint()
  }
}

fn Player.read_opening(self) {
  (introduction, table) = around(@session.opening(), "PLANT")
  @expect_ledger(around(table, "\n\nType show").0)
  story = on_one_line(introduction)
  prize = @real_color(@puzzle.answer)
  expect story.contains("wants a {prize} tulip, and {@held.bulbs().size} bulbs")
  expect story.contains("exactly one bulb is certain to bloom {prize}.")
}

fn play(level: Level, seed: Int) {
  var player = Player(dealer.deal(level, seed)), rng = random.new(seed)
  player.read_opening()
  for _ in 0..60 { player.move(edit rng) }

  // Random purchases seldom get as far as the proof, so buy the rest and hear the hints out.
  for plant in player.held.plants_marked(:withheld) {
    player.buy(plant)
    for _ in 0..5 { player.hint() }
  }

  player.check()
  player.expect_ledger(player.ask("ledger"))
}

test "at each level, every reply is true to the records that the player holds" {
  play(each(Level.all), each(30..34))
}

test "and so it is for any seed" (seed: Int) { play(:apprentice, seed) }
