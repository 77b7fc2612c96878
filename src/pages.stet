// The pages that the player reads. They're made from the ledger and never from the puzzle, so they
// can't give away an unpaid record. Only `garden` prints genes, from the bed that it's given. `why`
// gives it one that the search made up, and only the ending gives it the real one.
import unicode
import ./game { bulb_price, hint_fee, paid_hints, proved_value }
import ./genes { Color, Genome, Trait }
import ./layout { terminal_width, wrap }
import ./ledger { Bloom, Fact, Ledger }
import ./marks
import ./notebook { Notebook }
import ./standing { Standing }

// The terms spell out the number of paid hints, so they have to change if it does.
claim paid_hints == 5

pub const hint_terms =
  "Your first five new hints cost {hint_fee} guilders each, and the rest are free."

pub fn story(ledger: Ledger, prize: Color) -> Text {
  wrap(
    "Haarlem, the winter of 1636. The whole town wants a {prize} tulip, and {ledger.bulbs().size} "
      + "bulbs that nobody has seen in flower are going for {bulb_price} guilders each. The "
      + "grower's ledger has gaps, and a clerk will fill some of them for a fee. With all that "
      + "he has to sell, exactly one bulb is certain to bloom {prize}. Find it, and pay him as "
      + "little as you can. With records that prove its color, it will fetch "
      + "{proved_value.with_commas()} guilders. A lucky guess gets half, and so does a bulb "
      + "found only by ruling out the others. {hint_terms}"
  )
}

pub const rules = """
  Every tulip has two pairs of genes. In each pair, one gene came from each
  parent, and a parent may pass on either of its two.

    Hue   RR or RY  red       R and B blend into purple,
          BB or BY  blue      and either of them masks Y.
          RB        purple
          YY        yellow

    Dye   DD        deep      WW masks the hue. A white tulip
          DW        pale      still has two hue genes, and
          WW        white     passes them on.
  """

fn bloom_text(bloom: Bloom) -> Text {
  match bloom {
    :seen(color) => "{color}"
    :withheld => "(record for sale)"
    :lost => "(record lost)"
    :unflowered => "(unflowered)"
  }
}

pub fn pencil(notebook: Notebook, plant: Size) -> Text {
  notebook.about(plant).map(marks.write).join(" ")
}

pub fn pedigree(ledger: Ledger, notebook: Notebook) -> Text {
  plant_table(ledger, ledger.bulbs(), "PENCIL", plant => pencil(notebook, plant))
}

// Shows a bed's genes in place of the pencil marks, and no bulb unless it's the subject.
pub fn garden(ledger: Ledger, bed: [Genome], subject: Size, traits: [Trait]) -> Text {
  // The player is never shown a garden that their records rule out.
  proved require ledger.allows(bed)

  plant_table(ledger, ledger.bulbs().filter(bulb => bulb == subject), "GENES", plant => {
    traits.map(trait => bed[plant].pair(trait).letters()).join(" ")
  })
}

// Lists the named plants and these bulbs. `heading` and `cell` fill the last column.
fn plant_table(ledger: Ledger, bulbs: [Size], heading: Str, cell: fn(Size) -> Text) -> Text {
  var rows: List<List<Text>> = [["PLANT", "PARENTS", "BLOOM", heading]]
  for plant, entry in ledger.entries {
    if entry.bloom == :unflowered and not bulbs.has(plant) { continue }
    if starts_group(ledger, bulbs, plant) { rows.push([]) }
    parents =
      entry.parents.map(couple => "{ledger.name(couple.mother)} x {ledger.name(couple.father)}")
    rows.push([ledger.name(plant), parents else "-", bloom_text(entry.bloom), cell(plant)])
  }

  unicode.format_table(rows, []).trim_end()
}

// Each generation is a group, and so are the bulbs.
fn starts_group(ledger: Ledger, bulbs: [Size], plant: Size) -> Bool {
  if bulbs.find(plant) is some(position) { return position == 0 }
  plant > 0 and generation(ledger, plant) != generation(ledger, plant - 1)
}

fn generation(ledger: Ledger, plant: Size) -> Int {
  parents = ledger.entries[plant].parents else return 0
  1 + max(generation(ledger, parents.mother), generation(ledger, parents.father))
}

pub fn family(ledger: Ledger, notebook: Notebook, plant: Size) -> Text {
  var lines: List<Text> = [summary(ledger, notebook, plant)]
  lines.append(ancestors(ledger, notebook, plant))
  children = ledger.children(plant)
  if not children.is_empty() { lines.push("\nChildren") }
  for child in children {
    parents = ledger.entries[child].parents else panic("a child has parents")
    mate = if parents.mother == plant { parents.father } else { parents.mother }
    lines.push(child_line(summary(ledger, notebook, child), summary(ledger, notebook, mate)))
  }

  lines.join("\n")
}

fn child_line(child: Str, mate: Str) -> Text {
  line = "  {child}, with {mate}"
  if line.size <= terminal_width { line } else { "  {child},\n    with {mate}" }
}

fn ancestors(ledger: Ledger, notebook: Notebook, plant: Size) -> List<Text> {
  parents = ledger.entries[plant].parents else return []
  var lines = List<Text>()
  for (parent, branch, below) in [(parents.mother, "|- ", "|  "), (parents.father, "`- ", "   ")] {
    lines.push(branch + summary(ledger, notebook, parent))
    for line in ancestors(ledger, notebook, parent) { lines.push(below + line) }
  }

  lines
}

fn summary(ledger: Ledger, notebook: Notebook, plant: Size) -> Text {
  text = "{ledger.name(plant)} {bloom_text(ledger.entries[plant].bloom)}"
  penciled = pencil(notebook, plant)
  if penciled.is_empty() { text } else { "{text} [{penciled}]" }
}

pub fn review(ledger: Ledger, notebook: Notebook) -> Text {
  var lines = List<Text>()
  for plant in 0..ledger.entries.size {
    for mark in notebook.about(plant) {
      lines.push(review_line(ledger, mark, Standing.of_mark(ledger, mark)))
    }
  }

  lines.join("\n")
}

pub fn review_line(ledger: Ledger, mark: Fact, standing: Standing) -> Text {
  // `check` and `why` both print this line, so they agree, down to the other pair that it names.
  proved require if Standing.of_mark(ledger, mark) returns found { standing == found }

  comment = match standing {
    :certain => "certain."
    :ruled_out => "your records rule that out."
    :possible(bed) => {
      other = bed[mark.plant].pair(mark.trait)
      "possible, but not certain. By your records it could be {other.letters()}."
    }
  }

  wrap("{ledger.name(mark.plant)} {marks.write(mark)}: {comment}")
}

// A hint and `why` both announce the answer in these words.
pub fn proved_bulb(ledger: Ledger, bulb: Size, prize: Color) -> Text {
  "Your records prove that {ledger.name(bulb)} will bloom {prize}."
}
