// A slow, plain model of the scheme, written from the rules as the player reads them. A pair is two
// letters, and nothing here calls the game's own genetics.
import ./ledger { Entry, Ledger }

pub fn color_of(hue: Str, dye: Str) -> Text {
  if dye == "WW" { return "white" }
  "{if dye == "DD" { "deep" } else { "pale" }} {hue_name(hue)}"
}

fn hue_name(hue: Str) -> Str {
  match hue {
    "RB" | "BR" => "purple"
    "RR" | "RY" | "YR" => "red"
    "BB" | "BY" | "YB" => "blue"
    else => "yellow"
  }
}

pub fn is_child(child: Str, mother: Str, father: Str) -> Bool {
  mother.bytes.any(hers => father.bytes.any(his => [hers, his].sorted() == child.bytes.sorted()))
}

pub const hue_pairs: List<Text> = ["RR", "RB", "RY", "BB", "BY", "YY"]
pub const dye_pairs: List<Text> = ["DD", "DW", "WW"]

fn could_bloom(pair: Str, color: Str) -> Bool {
  if hue_pairs.has(pair) {
    dye_pairs.any(dye => color_of(pair, dye) == color)
  } else {
    hue_pairs.any(hue => color_of(hue, pair) == color)
  }
}

// Lists every way to give each plant one of `pairs`.
pub fn assignments(ledger: Ledger, pairs: [Text]) -> List<List<Text>> {
  var ways: List<List<Text>> = [[]]
  for entry in ledger.entries {
    var longer = List<List<Text>>()
    for pair in pairs {
      if entry.bloom is :seen(color) and not could_bloom(pair, "{color}") { continue }
      for way in ways {
        if entry.parents is some(parents)
            and not is_child(pair, way[parents.mother], way[parents.father]) {
          continue
        }

        longer.push(way + [pair])
      }
    }

    ways = longer
  }

  ways
}
