// A slow, plain model of the scheme, written from the rules as the player reads them. A pair is two
// letters, and nothing here calls the game's own genetics.
import ./ledger { Entry, Ledger }

pub fn color_of(hue: Str, dye: Str) -> Text {
  if dye == "WW" { return "white" }
  "{if dye == "DD" { "deep" } else { "pale" }} {hue_name(hue)}"
}

fn hue_name(hue: Str) -> Str {
  match hue {
    "RB" | "BR" => "purple"
    "RR" | "RY" | "YR" => "red"
    "BB" | "BY" | "YB" => "blue"
    else => "yellow"
  }
}

pub fn is_child(child: Str, mother: Str, father: Str) -> Bool {
  mother.bytes.any(hers => father.bytes.any(his => [hers, his].sorted() == child.bytes.sorted()))
}

pub const hue_pairs: List<Text> = ["RR", "RB", "RY", "BB", "BY", "YY"]
pub const dye_pairs: List<Text> = ["DD", "DW", "WW"]

// Returns all the pairs for the trait that these letters belong to.
pub fn pairs_like(letters: Str) -> List<Text> {
  if letters[0] is 'D' | 'W' { dye_pairs } else { hue_pairs }
}

// Reads words such as "carries R", "lack Y", "be RR or RY", "RR/RY" or "-Y" as the player would.
pub fn pairs_meant(words: Str) -> List<Text> {
  match words.replace("/", " or ").words().list() {
    ["carry" | "carries", gene] => pairs_like(gene).filter(pair => pair.contains(gene))
    ["lack" | "lacks", gene] => pairs_like(gene).filter(pair => not pair.contains(gene))
    [mark] if mark.ends_with("?") => pairs_meant("carries {mark.trim_suffix("?")}")
    [mark] if mark.starts_with("-") => pairs_meant("lacks {mark.trim_prefix("-")}")
    else => words.trim_prefix("be ").replace("/", " or ").split_text(" or ").map(pair => copy pair)
  }
}

// Returns those of `pairs` that fit all the marks of one note. A pair needs as many copies of a
// gene as there are bare letters for it.
pub fn pairs_noted(pairs: [Text], marks: [Text]) -> List<Text> {
  own = marks.filter(mark => pairs_like(mark.trim_prefix("-")) == pairs)
  pairs.filter(pair => own.all(mark => {
    if mark.size == 1 {
      pair.count(mark) >= own.count(other => other == mark)
    } else {
      pairs_meant(mark).has(pair)
    }
  }))
}

pub fn could_bloom(pair: Str, color: Str) -> Bool {
  if hue_pairs.has(pair) {
    dye_pairs.any(dye => color_of(pair, dye) == color)
  } else {
    hue_pairs.any(hue => color_of(hue, pair) == color)
  }
}

// Returns those of `pairs` that a plant's own record leaves it.
pub fn pairs_by_color(entry: Entry, pairs: [Text]) -> List<Text> {
  :seen(color) = entry.bloom else return pairs
  pairs.filter(pair => could_bloom(pair, "{color}"))
}

// Returns what's left for each plant, after looking at a child and its parents at a time.
pub fn pairs_by_steps(ledger: Ledger, pairs: [Text]) -> List<List<Text>> {
  var left = ledger.entries.map(entry => pairs_by_color(entry, pairs))
  loop {
    before = copy left
    for child, entry in ledger.entries {
      parents = entry.parents else continue
      var fits = List<List<Text>>()
      for own in left[child] {
        for hers in left[parents.mother] {
          for his in left[parents.father] {
            if is_child(own, hers, his) { fits.push([own, hers, his]) }
          }
        }
      }

      for role, plant in [child, parents.mother, parents.father] {
        left[plant].retain(pair => fits.any(family => family[role] == pair))
      }
    }

    if left == before { return left }
  }
}

// Lists every way to give each plant one of `pairs`.
pub fn assignments(ledger: Ledger, pairs: [Text]) -> List<List<Text>> {
  var ways: List<List<Text>> = [[]]
  for entry in ledger.entries {
    var longer = List<List<Text>>()
    for pair in pairs {
      if entry.bloom is :seen(color) and not could_bloom(pair, "{color}") { continue }
      for way in ways {
        if entry.parents is some(parents)
            and not is_child(pair, way[parents.mother], way[parents.father]) {
          continue
        }

        longer.push(way + [pair])
      }
    }

    ways = longer
  }

  ways
}
