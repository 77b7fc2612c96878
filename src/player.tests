// A player who keeps their own account of what they hold. Every reply is checked against that
// account, so none can lie, or show a record that wasn't paid for. auditor.tests reads the ending.
import ./helpers { around, ask, on_one_line, subsets_of_size }
import ./ledger { Ledger }
import ./model
import ./puzzle { Puzzle }
import ./reader { Mention, is_open, plant_named }
import ./search
import ./session { Session }
import ./skeptic

pub data Player {
  puzzle: Puzzle,
  session: Session,
  held: Ledger,
  purse: Int,
  fee: Int = 20,
  spent_on_hints: Int = 0,
  marks: Map<(Size, Text), List<Text>> = Map(),  // By plant, and then by "hue" or "dye".
  advice: Set<Text> = Set(),  // Every answer and hint but the steps.
  learned: List<Mention> = [],  // The conclusion of each hint's step that told something new.
}

pub fn Player.new(take puzzle: Puzzle) -> Player {
  records = puzzle.opening.plants_marked(:withheld).size
  purse = 200 + List.filled_by(records, bought => 20 * (bought + 1)).sum() + 50
  Player { session: Session(copy puzzle), held: puzzle.opening, purse, puzzle }
}

pub fn Player.ask(edit self, line: Str) -> Text {
  reply = ask(edit @session, line)
  for row in reply.lines() { expect row.size <= 80 }
  reply
}

pub fn Player.real_color(self, plant: Size) -> Text {
  genome = @puzzle.bed[plant]
  model.color_of(genome.hue.letters(), genome.dye.letters())
}

fn Player.bloom(self, plant: Size) -> Text {
  match @held.entries[plant].bloom {
    :seen(_) => @real_color(plant)
    :withheld => "(record for sale)"
    :lost => "(record lost)"
    :unflowered => "(unflowered)"
  }
}

fn Player.status(self) -> Text {
  is_for_sale = @held.entries.any(entry => entry.bloom == :withheld)
  offer = if is_for_sale { "Next record: {@fee}." } else { "No records are left to buy." }
  "Prized: {@real_color(@puzzle.answer)}. Purse: {@purse} guilders. {offer}"
}

fn Player.expect_marks(self, plant: Size, written: Str) {
  own = ["hue", "dye"].filter_map(trait => copy @marks.get((plant, trait)))
  expect written.words().map(mark => model.pairs_meant(mark)) == own
}

pub fn Player.expect_ledger(self, page: Str) {
  rows = page.lines().map(row => on_one_line(row)).filter(row => not row.is_empty())
  expect rows.size == @held.entries.size + 2
  for plant, entry in @held.entries {
    parents = entry.parents.map(both => "{@held.name(both.mother)} x {@held.name(both.father)}")
    start = "{@held.name(plant)} {parents else "-"} {@bloom(plant)}"
    expect rows[plant + 1].starts_with(start)
    @expect_marks(plant, rows[plant + 1].trim_prefix(start))
  }

  expect rows[rows.size - 1] == @status()
}

// Returns the plant and its ancestors, in the order of a family tree.
fn Player.lineage(self, plant: Size) -> List<Size> {
  parents = @held.entries[plant].parents else return [plant]
  [plant] + @lineage(parents.mother) + @lineage(parents.father)
}

pub fn Player.show(edit self, plant: Size) {
  var relatives = @lineage(plant)
  for child, entry in @held.entries {
    parents = entry.parents else continue
    if parents.mother == plant { relatives.extend([child, parents.father]) }
    if parents.father == plant { relatives.extend([child, parents.mother]) }
  }

  reply = @ask("show {@held.name(plant)}")
  unbroken = reply.replace(",\n    with ", ", with ")
  expect unbroken.lines().count(line => line.size > 80) == reply.count(",\n")

  page = unbroken.replace("\n\nChildren", "").replace(", with ", "\n")
  expect page.lines().size == relatives.size
  for position, line in page.lines() {
    relative = relatives[position]
    (start, marks) = line.trim_chars(ascii_set(" |`-]")).cut_text(" [")
    expect start == "{@held.name(relative)} {@bloom(relative)}"
    @expect_marks(relative, marks else "")
  }
}

pub fn Player.buy(edit self, plant: Size) {
  name = @held.name(plant)
  reply = @ask("buy {name}")
  match @held.entries[plant].bloom {
    :seen(_) => expect reply == "You already know that {name} bloomed {@real_color(plant)}."
    :lost =>
      expect reply == "{name}'s record is lost for good. Its relatives may tell you something."
    :unflowered =>
      expect reply == "Nobody has seen {name} in flower. To stake all on it, type: choose {name}"
    :withheld => {
      receipt = "You pay {@fee} guilders. The record says that {name} bloomed {@real_color(plant)}."
      @held.mark(plant, :seen(@puzzle.bed[plant].color()))
      @purse -= @fee
      @fee += 20
      expect reply == "{receipt}\n{@status()}" and @purse >= 200
    }
  }
}

pub fn key(plant: Size, pairs: [Text]) -> (Size, Text) {
  (plant, if model.hue_pairs.has(pairs[0]) { "hue" } else { "dye" })
}

pub fn Player.note(edit self, plant: Size, mark: Str) {
  name = @held.name(plant)
  reply = @ask("note {name} {mark}")
  pairs = model.pairs_meant(mark)
  @marks[key(plant, pairs)] = pairs
  @expect_marks(plant, reply.trim_prefix("{name}: "))
}

pub fn Player.erase(edit self, plant: Size) {
  expect @ask("erase {@held.name(plant)}") == "{@held.name(plant)}: no marks"
  @marks.retain((marked, _) => marked.0 != plant)
}

pub fn Player.check(edit self) {
  reply = @ask("check")
  if @marks.is_empty() {
    expect reply == "You haven't penciled anything in yet."
    return
  }

  @advice.add(reply)
  var reviewed = Set<(Size, Text)>()
  for line in reply.replace(".\n", ".\n\n").split_text("\n\n") {
    (subject, comment) = around(on_one_line(line), ": ")
    (name, some(mark)) = subject.cut_last(' ') else panic("no mark in: {line}")
    (plant, pairs) = (plant_named(@held, name), model.pairs_meant(mark))
    expect @marks.get(key(plant, pairs)) == pairs
    reviewed.add(key(plant, pairs))

    var aside = copy self
    expect aside.ask("why {subject}").starts_with("{line}\n")

    open = model.pairs_like(mark.trim_prefix("-")).filter(pair => is_open(@held, plant, pair))
    if open.all(pair => pairs.has(pair)) {
      expect comment == "certain."
    } else if open.any(pair => pairs.has(pair)) {
      expect open.any(pair => {
        not pairs.has(pair)
          and comment == "possible, but not certain. By your records it could be {pair}."
      })
    } else {
      expect comment == "your records rule that out."
    }
  }

  expect reviewed.size == @marks.size
}

pub fn Player.why_mark(edit self, plant: Size, mark: Str) {
  reply = @ask("why {@held.name(plant)} {mark}")
  skeptic.read_about_mark(@held, plant, model.pairs_meant(mark), reply)
  @advice.add(reply)
}

pub fn Player.why_plant(edit self, plant: Size) {
  name = @held.name(plant)
  reply = @ask("why {name}")
  penciled = ["hue", "dye"].filter_map(trait => @marks.get((plant, trait))?.join("/"))
  if @held.bulbs().has(plant) {
    skeptic.read_about_bulb(@held, plant, @real_color(@puzzle.answer), reply)
  } else if penciled.is_empty() {
    expect reply == "Name a plant and its genes, as in: why Anna RB D?"
    return
  } else {
    var aside = copy self
    expect reply == penciled.map(mark => aside.ask("why {name} {mark}")).join("\n\n")
  }

  @advice.add(reply)
}

// Returns the price of the records that are still for sale, and a bulb.
fn Player.cost_of_the_rest(self) -> Int {
  200 + List.filled_by(@held.plants_marked(:withheld).size, later => @fee + 20 * later).sum()
}

// Returns false if an earlier hint told as much.
fn Player.remember(edit self, hint: Str) -> Bool {
  (explanation, some(_)) = hint.cut_text("\n(Penciled in") else return @advice.add(hint)
  told = reader.read_step(@held, on_one_line(explanation)).conclusion
  is_new = not @learned.any(earlier => earlier.plant == told.plant and told.admits(earlier.pairs))
  if is_new { @learned.push(told) }
  is_new
}

pub fn Player.hints_taken(self) -> Int { @advice.size + @learned.size }

// Returns the reply without the receipt, if one was due.
fn Player.pay_for_hint(edit self, reply: Str) -> Text {
  (hint, receipt) = reply.cut_text("\nYou pay ")
  if @remember(hint) and @purse - 10 >= @cost_of_the_rest() {
    @purse -= 10
    @spent_on_hints += 10
    expect receipt == "10 guilders. Purse: {@purse} guilders."
  } else {
    expect receipt is none
  }

  hint
}

pub fn Player.hint(edit self) {
  reply = on_one_line(@pay_for_hint(@ask("hint")))
  if reply.strip_prefix("The clerk whispers that ") is some(rest) {
    plant = plant_named(@held, rest.trim_suffix("'s record is worth its fee."))
    expect @held.entries[plant].bloom == :withheld
    expect search.other_color(@held, @puzzle.answer, @puzzle.prize) is not none
    expect @cheapest_proofs().any(records => records.has(plant))
  } else if reply.strip_prefix("Your records prove that ") is some(rest) {
    expect rest == "{@held.name(@puzzle.answer)} will bloom {@real_color(@puzzle.answer)}."
    expect search.other_color(@held, @puzzle.answer, @puzzle.prize) is none
    @expect_answer_shown(@marks)
  } else {
    (explanation, aside) = around(reply, " (Penciled in")
    (plant, pairs) = reader.read_explanation(@held, explanation)
    @learn(plant, pairs, aside)

    // A step about a bulb would give the answer away, so it has to wait for the proof.
    if explanation.contains("bulb") {
      expect search.other_color(@held, @puzzle.answer, @puzzle.prize) is none
    }
  }
}

// Returns each smallest set of records that would complete the proof.
fn Player.cheapest_proofs(self) -> List<List<Size>> {
  for_sale = @held.plants_marked(:withheld)
  bought = @puzzle.opening.plants_marked(:withheld).filter(plant => not for_sale.has(plant))
  for count in 0..=for_sale.size {
    proofs = subsets_of_size(for_sale, count).filter(records => @is_enough(bought + records))
    if not proofs.is_empty() { return proofs }
  }

  panic("all the records prove the answer")
}

fn Player.learn(edit self, plant: Size, take pairs: List<Text>, aside: Str) {
  earlier = @marks.get(key(plant, pairs)) else model.pairs_like(pairs[0])
  if reader.is_certain(@held, plant, earlier) {
    expect aside == ".)"
    pairs.retain(pair => earlier.has(pair))
  } else {
    mark = aside.trim_prefix(" over your ").trim_suffix(", which wasn't certain.)")
    expect model.pairs_meant(mark) == earlier
  }

  @marks[key(plant, pairs)] = pairs
}

// Returns the opening ledger with these records, as the real plants give them.
pub fn Player.ledger_with(self, records: [Size]) -> Ledger {
  var ledger = copy @puzzle.opening
  for plant in records { ledger.mark(plant, :seen(@puzzle.bed[plant].color())) }
  ledger
}

// The steps go all the way, and leave the bulb no color but the prized one.
pub fn Player.expect_answer_shown(self, proved: Map<(Size, Text), List<Text>>) {
  for hue in proved.get((@puzzle.answer, "hue")) else model.hue_pairs {
    for dye in proved.get((@puzzle.answer, "dye")) else model.dye_pairs {
      expect model.color_of(hue, dye) == @real_color(@puzzle.answer)
    }
  }
}

pub fn Player.is_enough(self, records: [Size]) -> Bool {
  search.other_color(@ledger_with(records), @puzzle.answer, @puzzle.prize) is none
}

pub fn Player.read_opening(self) {
  (introduction, table) = around(@session.opening(), "PLANT")
  @expect_ledger(around(table, "\n\nType show").0)
  story = on_one_line(introduction)
  prize = @real_color(@puzzle.answer)
  expect story.contains("wants a {prize} tulip, and {@held.bulbs().size} bulbs")
  expect story.contains("exactly one bulb is certain to bloom {prize}.")
  expect story.contains(
    "With records that prove its color, it will fetch 1,000 guilders. A lucky guess gets half, and "
      + "so does a bulb found only by ruling out the others."
  )
}
