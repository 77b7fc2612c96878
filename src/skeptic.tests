// Reads a whole reply to `why`, and expects it to be one that the records in hand call for.
import ./helpers { around, on_one_line }
import ./ledger { Ledger }
import ./model
import ./reader { Mention, is_open }

fn open_pairs(held: Ledger, plant: Size, all_pairs: [Text]) -> List<Text> {
  all_pairs.filter(pair => is_open(held, plant, pair))
}

// Returns the verdict, unwrapped, and the reason.
fn split_reply(reply: Str) -> (Text, Text) {
  expect reply.lines().all(line => line.size <= 80)
  (verdict, reason) = around(reply, ".\n")
  (on_one_line(verdict), reason)
}

pub fn read_about_mark(held: Ledger, plant: Size, pairs: [Text], reply: Str) {
  (verdict, reason) = split_reply(reply)
  (subject, comment) = around(verdict, ": ")
  expect subject.strip_prefix("{held.name(plant)} ").map(mark => model.pairs_meant(mark)) == pairs

  all_pairs = model.pairs_like(pairs[0])
  open = open_pairs(held, plant, all_pairs)
  if open.all(pair => pairs.has(pair)) {
    expect comment == "certain"
    read_grounds(held, Mention { plant, pairs }, reason)
  } else if open.any(pair => pairs.has(pair)) {
    [other] = read_garden(held, plant, reason) else panic("a mark's garden has one pair")
    expect comment == "possible, but not certain. By your records it could be {other}"
    expect all_pairs.has(other) and not pairs.has(other)
  } else {
    expect comment == "your records rule that out"
    others = all_pairs.filter(pair => not pairs.has(pair))
    read_grounds(held, Mention { plant, pairs: others }, reason)
  }
}

const no_steps = "No simple steps show it, but every garden that fits your records agrees."

fn read_grounds(held: Ledger, goal: Mention, reason: Str) {
  all_pairs = model.pairs_like(goal.pairs[0])
  entry = held.entries[goal.plant]
  if goal.pairs == all_pairs {
    expect reason == "That's true of every tulip."
  } else if goal.admits(model.pairs_by_color(entry, all_pairs)) {
    expect entry.bloom is :seen(color) and reason == "{held.name(goal.plant)} bloomed {color}."
  } else if is_within_reach(held, goal) {
    read_steps(held, [copy goal], reason)
  } else {
    expect reason == no_steps
  }
}

fn is_within_reach(held: Ledger, goal: Mention) -> Bool {
  goal.admits(model.pairs_by_steps(held, model.pairs_like(goal.pairs[0]))[goal.plant])
}

pub fn read_about_bulb(held: Ledger, bulb: Size, prize: Str, reply: Str) {
  (verdict, reason) = split_reply(reply)
  name = held.name(bulb)
  dyes = open_pairs(held, bulb, model.dye_pairs)
  colors = open_pairs(held, bulb, model.hue_pairs)
    .flat_map(hue => dyes.map(dye => model.color_of(hue, dye)))
  if colors.all(color => color == prize) {
    expect verdict == "Your records prove that {name} will bloom {prize}"
    read_steps(held, pairs_by_prize(bulb, prize, is_prized: true), reason)
  } else if colors.has(prize) {
    [hue, dye] = read_garden(held, bulb, reason) else panic("a bulb's garden has both pairs")
    other = model.color_of(hue, dye)
    expect verdict == "Your records allow {name} to bloom {prize}, but leave room for {other}"
    expect model.hue_pairs.has(hue) and model.dye_pairs.has(dye) and other != prize
  } else {
    expect verdict == "Your records prove that {name} won't bloom {prize}"
    goals = pairs_by_prize(bulb, prize, is_prized: false)
    match goals.first_where(goal => is_within_reach(held, goal)) {
      some(goal) => read_steps(held, [copy goal], reason)
      none => expect reason == no_steps
    }
  }
}

// Returns the hues and then the dyes that could give the prize, or else those that couldn't.
fn pairs_by_prize(bulb: Size, prize: Str, is_prized: Bool) -> List<Mention> {
  [model.hue_pairs, model.dye_pairs].map(all_pairs => {
    pairs = all_pairs.filter(pair => model.could_bloom(pair, prize) == is_prized)
    Mention { plant: bulb, pairs }
  })
}

// Expects that each step starts from colors on record and earlier steps, that the goals are
// reached, and that each step gives a goal or is used by a later one.
fn read_steps(held: Ledger, goals: [Mention], reason: Str) {
  bullets = reason.strip_prefix("  * ") else panic("no steps in: {reason}")
  var shown = List<Mention>(), unused = List<Mention>()
  for bullet in bullets.split_text("\n  * ") {
    step = reader.read_step(held, on_one_line(bullet))
    for premise in step.premises {
      all_pairs = model.pairs_like(premise.pairs[0])
      expect shown.has(premise)
        or premise.pairs == model.pairs_by_color(held.entries[premise.plant], all_pairs)
    }

    unused.retain(earlier => not step.premises.has(earlier))
    shown.push(step.conclusion)
    unused.push(step.conclusion)
  }

  expect unused.size == goals.size
  for position, goal in goals {
    expect unused[position].plant == goal.plant and goal.admits(unused[position].pairs)
  }
}

// Expects a garden that obeys inheritance and the records, and returns the subject's genes in it.
fn read_garden(held: Ledger, subject: Size, reason: Str) -> List<Text> {
  (heading, table) = around(reason, "\n")
  expect heading == "One way that it could be, which may not be the real one:"
  genes = read_table(held, subject, table)
  for plant, entry in held.entries {
    for column, pair in genes[plant] {
      expect model.pairs_by_color(entry, model.pairs_like(genes[subject][column])).has(pair)
      parents = entry.parents else continue
      expect model.is_child(pair, genes[parents.mother][column], genes[parents.father][column])
    }
  }

  genes[subject]
}

// Expects the ledger's rows, less the other bulbs'. Returns each plant's pairs, and none for those.
pub fn read_table(held: Ledger, subject: Size, table: Str) -> List<List<Text>> {
  var rows = table.lines().map(row => on_one_line(row)).filter(row => not row.is_empty())
  expect rows.remove(0) == "PLANT PARENTS BLOOM GENES"
  var genes = List.filled(held.entries.size, List<Text>())
  for plant, entry in held.entries {
    if entry.bloom == :unflowered and plant != subject { continue }
    parents = entry.parents.map(both => "{held.name(both.mother)} x {held.name(both.father)}")
    bloom: Text = match entry.bloom {
      :seen(color) => "{color}"
      :withheld => "(record for sale)"
      :lost => "(record lost)"
      :unflowered => "(unflowered)"
    }

    (before, pairs) = around(rows.remove(0), "{held.name(plant)} {parents else "-"} {bloom} ")
    genes[plant] = pairs.words().map(pair => copy pair)
    expect before.is_empty() and genes[plant].size == genes[0].size
  }

  expect rows.is_empty()
  genes
}
