// Reads a line that the player typed.
import ./ledger { Fact, Ledger }
import ./marks
import ./pages { hint_terms }

pub type Command =
  | ledger
  | show(Size)
  | note(Size, List<Fact>)
  | erase(Size)
  | check
  | why_marks(List<Fact>)
  | why_penciled(Size)
  | why_bulb(Size)
  | hint
  | buy(Size)
  | choose(Size)
  | rules
  | help
  | quit

// A line that can't be obeyed, and what to tell the player.
pub data Mistake { message: Text }

pub const reminder = "Type show NAME, note NAME GENES, buy NAME, hint, why, choose NUMBER or help."

pub const why_usage = "Name a plant and its genes, as in: why Anna RB D?"

pub const help = """
  ledger            show the pedigree
  show NAME         show a plant's ancestors and children
  note NAME MARKS   pencil in what a plant must carry, as in: note Anna RB D?
  erase NAME        rub out a plant's marks
  check             ask which marks are certain (counts as a hint)
  why NAME MARKS    ask why marks are certain or not (counts as a hint)
  why NAME          the same, for the plant's penciled marks
  why NUMBER        the same, for whether that bulb will have the prized color
  hint              have the next step explained and penciled in
  buy NAME          pay for a missing record
  choose NUMBER     buy that bulb, and watch the whole bed bloom
  rules, help, quit

  Marks: RB is that pair, RR/RY is either, R? carries an R, and -Y has no Y.
  A name's first letter is enough, and a bulb goes by its number.

  {hint_terms}
  Asking check or why is always free.
  """

// Returns none for a blank line.
pub fn parse(line: Str, ledger: Ledger) -> Command? {
  lowered = line.lower_ascii()
  words = lowered.words().list()
  verb = try words.first()

  // "bulb 2" is one name, for which "2" is short.
  rest = if words is [_, "bulb", number, ..] and number.to_int() is not none {
    words[2..]
  } else {
    words[1..]
  }

  match verb {
    "ledger" | "l" => alone(:ledger, verb, rest)
    "rules" => alone(:rules, verb, rest)
    "help" | "?" => :help
    "quit" | "exit" => alone(:quit, verb, rest)
    "show" | "s" => :show(only_plant(ledger, verb, rest))
    "note" | "n" | "pencil" => note(ledger, rest)
    "erase" => :erase(only_plant(ledger, verb, rest))
    "check" => alone(:check, verb, rest)
    "why" => why(ledger, rest)
    "hint" => alone(:hint, verb, rest)
    "buy" => :buy(only_plant(ledger, verb, rest))
    "choose" => :choose(only_bulb(ledger, rest))
    else => fail Mistake { message: "That isn't a command. Type help for the list." }
  }
}

fn alone(take command: Command, verb: Str, rest: [Str]) -> Command {
  if not rest.is_empty() { fail Mistake { message: "Type {verb} by itself." } }
  command
}

fn note(ledger: Ledger, rest: [Str]) -> Command {
  if rest.size < 2 {
    fail Mistake { message: "Name a plant and its genes, as in: note Anna RB D?" }
  }

  plant = named_plant(ledger, rest[0])
  :note(plant, read_marks(plant, rest[1..]))
}

fn why(ledger: Ledger, rest: [Str]) -> Command {
  if rest.is_empty() { fail Mistake { message: why_usage } }
  plant = named_plant(ledger, rest[0])
  if rest.size > 1 { return :why_marks(read_marks(plant, rest[1..])) }
  if ledger.bulbs().has(plant) { :why_bulb(plant) } else { :why_penciled(plant) }
}

fn read_marks(plant: Size, words: [Str]) -> List<Fact> {
  marks.parse_line(words, plant) catch bad { fail Mistake { message: bad.message } }
}

fn only_plant(ledger: Ledger, verb: Str, rest: [Str]) -> Size {
  [word] = rest else fail Mistake { message: "Name one plant, as in: {verb} Anna" }
  named_plant(ledger, word)
}

fn only_bulb(ledger: Ledger, rest: [Str]) -> Size {
  if rest is [word] and numbered_bulb(ledger, word) is some(bulb) { return bulb }
  fail Mistake { message: "Choose a bulb by its number, from 1 to {ledger.bulbs().size}." }
}

fn numbered_bulb(ledger: Ledger, word: Str) -> Size? {
  ledger.bulbs().first_where(bulb => ledger.name(bulb) == "bulb {word}")
}

fn named_plant(ledger: Ledger, word: Str) -> Size {
  for plant, entry in ledger.entries {
    if entry.bloom != :unflowered and ledger.name(plant).lower_ascii().starts_with(word) {
      return plant
    }
  }

  numbered_bulb(ledger, word) else fail Mistake { message: "The ledger has no such plant." }
}
