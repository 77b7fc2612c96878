// Plays whole games on dealt puzzles, keeping a player's own account of what they hold. Every reply
// is checked against that account, so none can lie, or show a record that wasn't paid for.
import random { Rng }
import ./dealer { Level }
import ./garden { pick }
import ./helpers { around, ask, on_one_line, subsets_of_size }
import ./ledger { Ledger }
import ./model
import ./puzzle { Puzzle }
import ./reader { Mention, is_open, plant_named }
import ./search
import ./session { Session }
import ./skeptic
import ./why

type Player {
  puzzle: Puzzle,
  session: Session,
  held: Ledger,
  purse: Int,
  fee: Int = 20,
  spent_on_hints: Int = 0,
  marks: Map<(Size, Text), List<Text>> = Map(),  // By plant, and then by "hue" or "dye".
  advice: Set<Text> = Set(),  // Every answer and hint but the steps.
  learned: List<Mention> = [],  // The conclusion of each hint's step that told something new.
}

fn Player.new(take puzzle: Puzzle) -> Player {
  records = puzzle.opening.plants_marked(:withheld).size
  purse = 200 + List.filled_by(records, bought => 20 * (bought + 1)).sum() + 50
  Player { session: Session(copy puzzle), held: puzzle.opening, purse, puzzle }
}

fn Player.ask(edit self, line: Str) -> Text {
  reply = ask(edit @session, line)
  for row in reply.lines() { expect row.size <= 80 }
  reply
}

fn Player.real_color(self, plant: Size) -> Text {
  genome = @puzzle.bed[plant]
  model.color_of(genome.hue.letters(), genome.dye.letters())
}

fn Player.bloom(self, plant: Size) -> Text {
  match @held.entries[plant].bloom {
    :seen(_) => @real_color(plant)
    :withheld => "(record for sale)"
    :lost => "(record lost)"
    :unflowered => "(unflowered)"
  }
}

fn Player.status(self) -> Text {
  is_for_sale = @held.entries.any(entry => entry.bloom == :withheld)
  offer = if is_for_sale { "Next record: {@fee}." } else { "No records are left to buy." }
  "Prized: {@real_color(@puzzle.answer)}. Purse: {@purse} guilders. {offer}"
}

fn Player.expect_marks(self, plant: Size, written: Str) {
  own = ["hue", "dye"].filter_map(trait => copy @marks.get((plant, trait)))
  expect written.words().map(mark => model.pairs_meant(mark)) == own
}

fn Player.expect_ledger(self, page: Str) {
  rows = page.lines().map(row => on_one_line(row)).filter(row => not row.is_empty())
  expect rows.size == @held.entries.size + 2
  for plant, entry in @held.entries {
    parents = entry.parents.map(both => "{@held.name(both.mother)} x {@held.name(both.father)}")
    start = "{@held.name(plant)} {parents else "-"} {@bloom(plant)}"
    expect rows[plant + 1].starts_with(start)
    @expect_marks(plant, rows[plant + 1].trim_prefix(start))
  }

  expect rows[rows.size - 1] == @status()
}

// Returns the plant and its ancestors, in the order of a family tree.
fn Player.lineage(self, plant: Size) -> List<Size> {
  parents = @held.entries[plant].parents else return [plant]
  [plant] + @lineage(parents.mother) + @lineage(parents.father)
}

fn Player.show(edit self, plant: Size) {
  var relatives = @lineage(plant)
  for child, entry in @held.entries {
    parents = entry.parents else continue
    if parents.mother == plant { relatives.extend([child, parents.father]) }
    if parents.father == plant { relatives.extend([child, parents.mother]) }
  }

  reply = @ask("show {@held.name(plant)}")
  unbroken = reply.replace(",\n    with ", ", with ")
  expect unbroken.lines().count(line => line.size > 80) == reply.count(",\n")

  page = unbroken.replace("\n\nChildren", "").replace(", with ", "\n")
  expect page.lines().size == relatives.size
  for position, line in page.lines() {
    relative = relatives[position]
    (start, marks) = line.trim_chars(ascii_set(" |`-]")).cut_text(" [")
    expect start == "{@held.name(relative)} {@bloom(relative)}"
    @expect_marks(relative, marks else "")
  }
}

fn Player.buy(edit self, plant: Size) {
  name = @held.name(plant)
  reply = @ask("buy {name}")
  match @held.entries[plant].bloom {
    :seen(_) => expect reply == "You already know that {name} bloomed {@real_color(plant)}."
    :lost =>
      expect reply == "{name}'s record is lost for good. Its relatives may tell you something."
    :unflowered =>
      expect reply == "Nobody has seen {name} in flower. To stake all on it, type: choose {name}"
    :withheld => {
      receipt = "You pay {@fee} guilders. The record says that {name} bloomed {@real_color(plant)}."
      @held.mark(plant, :seen(@puzzle.bed[plant].color()))
      @purse -= @fee
      @fee += 20
      expect reply == "{receipt}\n{@status()}" and @purse >= 200
    }
  }
}

fn key(plant: Size, pairs: [Text]) -> (Size, Text) {
  (plant, if model.hue_pairs.has(pairs[0]) { "hue" } else { "dye" })
}

fn Player.note(edit self, plant: Size, mark: Str) {
  name = @held.name(plant)
  reply = @ask("note {name} {mark}")
  pairs = model.pairs_meant(mark)
  @marks[key(plant, pairs)] = pairs
  @expect_marks(plant, reply.trim_prefix("{name}: "))
}

fn Player.erase(edit self, plant: Size) {
  expect @ask("erase {@held.name(plant)}") == "{@held.name(plant)}: no marks"
  @marks.retain((marked, _) => marked.0 != plant)
}

fn Player.check(edit self) {
  reply = @ask("check")
  if @marks.is_empty() {
    expect reply == "You haven't penciled anything in yet."
    return
  }

  @advice.add(reply)
  var reviewed = Set<(Size, Text)>()
  for line in reply.replace(".\n", ".\n\n").split_text("\n\n") {
    (subject, comment) = around(on_one_line(line), ": ")
    (name, some(mark)) = subject.cut_last(' ') else panic("no mark in: {line}")
    (plant, pairs) = (plant_named(@held, name), model.pairs_meant(mark))
    expect @marks.get(key(plant, pairs)) == pairs
    reviewed.add(key(plant, pairs))

    var aside = copy self
    expect aside.ask("why {subject}").starts_with("{line}\n")

    open = model.pairs_like(mark.trim_prefix("-")).filter(pair => is_open(@held, plant, pair))
    if open.all(pair => pairs.has(pair)) {
      expect comment == "certain."
    } else if open.any(pair => pairs.has(pair)) {
      expect open.any(pair => {
        not pairs.has(pair)
          and comment == "possible, but not certain. By your records it could be {pair}."
      })
    } else {
      expect comment == "your records rule that out."
    }
  }

  expect reviewed.size == @marks.size
}

fn Player.why_mark(edit self, plant: Size, mark: Str) {
  reply = @ask("why {@held.name(plant)} {mark}")
  skeptic.read_about_mark(@held, plant, model.pairs_meant(mark), reply)
  @advice.add(reply)
}

fn Player.why_plant(edit self, plant: Size) {
  name = @held.name(plant)
  reply = @ask("why {name}")
  penciled = ["hue", "dye"].filter_map(trait => @marks.get((plant, trait))?.join("/"))
  if @held.bulbs().has(plant) {
    skeptic.read_about_bulb(@held, plant, @real_color(@puzzle.answer), reply)
  } else if penciled.is_empty() {
    expect reply == "Name a plant and its genes, as in: why Anna RB D?"
    return
  } else {
    var aside = copy self
    expect reply == penciled.map(mark => aside.ask("why {name} {mark}")).join("\n\n")
  }

  @advice.add(reply)
}

// Returns the price of the records that are still for sale, and a bulb.
fn Player.cost_of_the_rest(self) -> Int {
  200 + List.filled_by(@held.plants_marked(:withheld).size, later => @fee + 20 * later).sum()
}

// Returns false if an earlier hint told as much.
fn Player.remember(edit self, hint: Str) -> Bool {
  (explanation, some(_)) = hint.cut_text("\n(Penciled in") else return @advice.add(hint)
  told = reader.read_step(@held, on_one_line(explanation)).conclusion
  is_new = not @learned.any(earlier => earlier.plant == told.plant and told.admits(earlier.pairs))
  if is_new { @learned.push(told) }
  is_new
}

// Returns the reply without the receipt, if one was due.
fn Player.pay_for_hint(edit self, reply: Str) -> Text {
  (hint, receipt) = reply.cut_text("\nYou pay ")
  if @remember(hint) and @purse - 10 >= @cost_of_the_rest() {
    @purse -= 10
    @spent_on_hints += 10
    expect receipt == "10 guilders. Purse: {@purse} guilders."
  } else {
    expect receipt is none
  }

  hint
}

fn Player.hint(edit self) {
  reply = on_one_line(@pay_for_hint(@ask("hint")))
  if reply.strip_prefix("The clerk whispers that ") is some(rest) {
    plant = plant_named(@held, rest.trim_suffix("'s record is worth its fee."))
    expect @held.entries[plant].bloom == :withheld
    expect search.other_color(@held, @puzzle.answer, @puzzle.prize) is not none
    expect @cheapest_proofs().any(records => records.has(plant))
  } else if reply.strip_prefix("Your records prove that ") is some(rest) {
    expect rest == "{@held.name(@puzzle.answer)} will bloom {@real_color(@puzzle.answer)}."
    expect search.other_color(@held, @puzzle.answer, @puzzle.prize) is none
    @expect_answer_shown(@marks)
  } else {
    (explanation, aside) = around(reply, " (Penciled in")
    (plant, pairs) = reader.read_explanation(@held, explanation)
    @learn(plant, pairs, aside)

    // A step about a bulb would give the answer away, so it has to wait for the proof.
    if explanation.contains("bulb") {
      expect search.other_color(@held, @puzzle.answer, @puzzle.prize) is none
    }
  }
}

// Returns each smallest set of records that would complete the proof.
fn Player.cheapest_proofs(self) -> List<List<Size>> {
  for_sale = @held.plants_marked(:withheld)
  bought = @puzzle.opening.plants_marked(:withheld).filter(plant => not for_sale.has(plant))
  for count in 0..=for_sale.size {
    proofs = subsets_of_size(for_sale, count).filter(records => @is_enough(bought + records))
    if not proofs.is_empty() { return proofs }
  }

  panic("all the records prove the answer")
}

fn Player.learn(edit self, plant: Size, take pairs: List<Text>, aside: Str) {
  earlier = @marks.get(key(plant, pairs)) else model.pairs_like(pairs[0])
  if reader.is_certain(@held, plant, earlier) {
    expect aside == ".)"
    pairs.retain(pair => earlier.has(pair))
  } else {
    mark = aside.trim_prefix(" over your ").trim_suffix(", which wasn't certain.)")
    expect model.pairs_meant(mark) == earlier
  }

  @marks[key(plant, pairs)] = pairs
}

// The game that ends is a copy, so the caller can play on.
fn Player.choose(take self, bulb: Size) {
  var parts = @ask("choose {@held.name(bulb)}").split_text("\n\n").map(part => copy part)
  lesson = parts[3..parts.size - 2].join("\n\n")
  parts.remove_range(3, parts.size - 2)
  [payment, bed, judgment, solution, accounts] = parts else panic("an ending has five other parts")
  expect payment.starts_with("You pay 200 guilders for {@held.name(bulb)}.") and @session.is_over
  @read_bed(bed, bulb)
  price = @read_judgment(on_one_line(judgment), bulb)
  @read_lesson(lesson, on_one_line(judgment), bulb, price)
  @read_solution(solution)
  @read_accounts(on_one_line(accounts), price)
}

fn Player.read_bed(self, picture: Str, chosen: Size) {
  rows = picture.lines()
  for position, bulb in @held.bulbs() {
    plot = rows.map(row => copy row.pad_end(80)[position * 14..(position + 1) * 14].trim())
    color = @real_color(bulb)
    fill = if color == "white" { " " } else if color.starts_with("pale") { ":" } else { "#" }
    label = if bulb == chosen { "> {@held.name(bulb)} <" } else { @held.name(bulb) }
    expect (plot[1], plot[6], plot[7]) == ("|{fill.repeat(4)}|", label, color)
  }
}

// Returns what the tulip should sell for.
fn Player.read_judgment(self, words: Str, bulb: Size) -> Int {
  (color, prize) = (@real_color(bulb), @real_color(@puzzle.answer))
  if color != prize {
    expect words.starts_with("Yours is {color}, not {prize}.")
    return 1
  }

  hues = model.hue_pairs.filter(pair => is_open(@held, bulb, pair))
  dyes = model.dye_pairs.filter(pair => is_open(@held, bulb, pair))
  others =
    hues.flat_map(hue => dyes.map(dye => model.color_of(hue, dye))).filter(other => other != prize)
  if others.is_empty() {
    expect words == "Yours is {color}, as your records proved that it had to be. Well reasoned!"
    return 1000
  }

  start = if bulb == @puzzle.answer {
    "Yours is {color}! It was the certain bulb, but the buyer pays in full only for records that "
      + "prove its color, and yours left room for"
  } else {
    "Yours is {color}, but that was luck: it could have been"
  }

  expect others.any(other => words == "{start} {other}.")
  500
}

fn Player.read_lesson(self, lesson: Str, judgment: Str, bulb: Size, price: Int) {
  reply = why.about_bulb(@held, bulb, @puzzle.prize)
  skeptic.read_about_bulb(@held, bulb, @real_color(@puzzle.answer), reply)
  (verdict, reason) = around(reply, ".\n")
  if price == 1000 {
    expect lesson.is_empty() and verdict.contains("will bloom")
  } else if price == 500 {
    expect lesson == "It could have been like this:\n{around(reason, "\n").1}"
    expect judgment.ends_with(" {around(on_one_line(verdict), "leave room for ").1}.")
  } else if verdict.contains("won't bloom") {
    expect lesson == "Your records had ruled it out:\n{reason}"
  } else {
    (heading, table) = around(lesson, "\n")
    expect heading == "This is how it really was:"
    for plant, pairs in skeptic.read_table(@held, bulb, table) {
      if @held.entries[plant].bloom == :unflowered and plant != bulb { continue }
      expect pairs == [@puzzle.bed[plant].hue.letters(), @puzzle.bed[plant].dye.letters()]
    }
  }
}

// Returns the opening ledger with these records, as the real plants give them.
fn Player.ledger_with(self, records: [Size]) -> Ledger {
  var ledger = copy @puzzle.opening
  for plant in records { ledger.mark(plant, :seen(@puzzle.bed[plant].color())) }
  ledger
}

fn Player.read_solution(self, text: Str) {
  parts = text.split_text("\n  * ").map(part => on_one_line(part))
  for_sale = @puzzle.opening.plants_marked(:withheld)
  records = for_sale.map(plant => "{@held.name(plant)} {@real_color(plant)}").join(", ")
  expect parts[0]
    == "The clerk's records read: {records}. With them, {@held.name(@puzzle.answer)} was certain:"

  var proved = Map<(Size, Text), List<Text>>()
  for step in parts[1..] {
    (plant, pairs) = reader.read_explanation(@ledger_with(for_sale), step)
    proved[key(plant, pairs)] = pairs
  }

  @expect_answer_shown(proved)
}

// The steps go all the way, and leave the bulb no color but the prized one.
fn Player.expect_answer_shown(self, proved: Map<(Size, Text), List<Text>>) {
  for hue in proved.get((@puzzle.answer, "hue")) else model.hue_pairs {
    for dye in proved.get((@puzzle.answer, "dye")) else model.dye_pairs {
      expect model.color_of(hue, dye) == @real_color(@puzzle.answer)
    }
  }
}

fn Player.is_enough(self, records: [Size]) -> Bool {
  search.other_color(@ledger_with(records), @puzzle.answer, @puzzle.prize) is none
}

fn Player.read_accounts(self, words: Str, price: Int) {
  for_sale = @puzzle.opening.plants_marked(:withheld)
  bought = for_sale.count(plant => @held.entries[plant].bloom != :withheld)
  (rest, hint_costs) = around(words, ").")
  expect hint_costs
    == if @spent_on_hints == 0 { "" } else { " Hints cost you {@spent_on_hints} guilders." }

  (totals, names) = around(rest, " (")
  enough = names.split_text(", ").map(name => plant_named(@held, name))
  expect totals
    == "You sell your tulip for {price.with_noun("guilder", "guilders")}, "
      + "and go home with {(@purse - 200 + price).with_noun("guilder", "guilders")}. "
      + "You took {(@advice.size + @learned.size).with_noun("hint", "hints")} "
      + "and bought {bought.with_noun("record", "records")}. "
      + "The proof can be made with {enough.size}"

  expect enough.all(plant => for_sale.has(plant)) and @is_enough(enough)
  expect not subsets_of_size(for_sale, enough.size - 1).any(fewer => @is_enough(fewer))
}

const scribbles: List<Text> = [
  "RR", "RB", "RY", "BB", "BY", "YY", "RR/RY", "BB/BY", "R?", "B?", "Y?", "-R", "-B", "-Y", "DD",
  "DW", "WW", "D?", "W?",
]

fn Player.move(edit self, edit rng: Rng) {
  plant = rng.below(@held.entries.size)
  match rng.below(10) {
    0 => @expect_ledger(@ask("ledger"))
    1 => @show(plant)
    2 => @erase(plant)
    3 => @check()
    4 | 5 => @buy(plant)
    6 | 7 => @note(plant, pick(edit rng, scribbles))
    else => @hint()
  }
}

fn Player.wonder(edit self, edit rng: Rng) {
  @why_mark(rng.below(@held.entries.size), pick(edit rng, scribbles))
  @why_plant(rng.below(@held.entries.size))
}

fn Player.read_opening(self) {
  (introduction, table) = around(@session.opening(), "PLANT")
  @expect_ledger(around(table, "\n\nType show").0)
  story = on_one_line(introduction)
  prize = @real_color(@puzzle.answer)
  expect story.contains("wants a {prize} tulip, and {@held.bulbs().size} bulbs")
  expect story.contains("exactly one bulb is certain to bloom {prize}.")
  expect story.contains(
    "With records that prove its color, it will fetch 1,000 guilders. A lucky guess gets half, and "
      + "so does a bulb found only by ruling out the others."
  )
}

fn play(level: Level, seed: Int) {
  var player = Player(dealer.deal(level, seed)), rng = random.new(seed)
  var questions = random.stream(seed, 1)
  player.read_opening()
  for turn in 0..60 {
    player.move(edit rng)
    if turn % 4 == 0 { player.wonder(edit questions) }
  }

  for bulb in player.held.bulbs() { player.choose(bulb) }

  // Random purchases seldom get as far as the proof, so buy the rest and hear the hints out.
  for plant in player.held.plants_marked(:withheld) {
    player.buy(plant)
    for _ in 0..5 { player.hint() }
  }

  player.check()
  player.expect_ledger(player.ask("ledger"))
  player.choose(player.puzzle.answer)
}

test "at each level, every reply is true to the records that the player holds" {
  set_time_limit(120s)
  play(each(Level.all), each(30..34))
}

test "and so it is for any seed" (seed: Int) { play(:apprentice, seed) }

// A record can change the words of a step, its reasons, or the way to the same conclusion.
fn play_forgetfully(level: Level, seed: Int) {
  var player = Player(dealer.deal(level, seed)), rng = random.new(seed)
  var for_sale = player.held.plants_marked(:withheld)
  rng.shuffle(edit for_sale)
  for record in for_sale {
    for _ in 0..=rng.below(3) { player.hint() }
    player.buy(record)
    for plant in 0..player.held.entries.size { player.erase(plant) }
  }

  for _ in 0..8 { player.hint() }
  player.choose(player.puzzle.answer)
}

test "a player who keeps erasing their marks pays once for each thing that hints tell them" {
  set_time_limit(120s)
  play_forgetfully(each(:apprentice, :journeyman), each(0..20))
}

// Each of the trait's pairs is in the mark by that chance, though there's always one.
fn long_mark(edit rng: Rng, all_pairs: [Text], chance: F64) -> Text {
  kept = pick(edit rng, all_pairs)
  all_pairs.filter(pair => pair == kept or rng.chance(chance)).join("/")
}

test "whatever is penciled, every page is true, and fits in 80 columns" {
  set_time_limit(120s)
  seed = each(30..32)
  var player = Player(dealer.deal(each(Level.all), seed)), rng = random.new(seed)
  for chance in [0.4, 0.8, 1.0] {
    for plant in 0..player.held.entries.size {
      for all_pairs in [model.hue_pairs, model.dye_pairs] {
        player.note(plant, long_mark(edit rng, all_pairs, chance))
      }
    }

    player.expect_ledger(player.ask("ledger"))
    player.check()
    for plant in 0..player.held.entries.size { player.show(plant) }
    for _ in 0..3 { player.hint() }
  }
}

// These seeds first come upon a garden in which some records prove the bulb by a hard argument.
test "whichever records prove the bulb, hints explain why, and the ending's count is the least" {
  set_time_limit(120s)
  (level, seed) = each((Level.journeyman, 232), (Level.master, 27), (Level.master, 47))
  start = Player(dealer.deal(level, seed))
  for_sale = start.held.plants_marked(:withheld)
  for count in 1..=for_sale.size {
    for records in subsets_of_size(for_sale, count) {
      has_spare = subsets_of_size(records, count - 1).any(fewer => start.is_enough(fewer))
      if has_spare or not start.is_enough(records) { continue }
      var player = copy start
      for plant in records { player.buy(plant) }
      for _ in 0..25 { player.hint() }
      expect player.ask("hint").starts_with("Your records prove")
      player.choose(player.puzzle.answer)
    }
  }
}
