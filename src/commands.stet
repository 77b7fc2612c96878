// Reads a line that the player typed.
import ./ledger { Ledger }

pub type Command = ledger | rules | help | quit | buy(Size) | choose(Size)

// A line that can't be obeyed, and what to tell the player.
pub data Mistake { message: Text }

pub const help = """
  ledger            show the pedigree
  buy NAME          pay for a missing record
  choose NUMBER     buy that bulb, and watch the whole bed bloom
  rules, help, quit

  A name's first letter is enough, and a bulb goes by its number.
  """

// Returns none for a blank line.
pub fn parse(line: Str, ledger: Ledger) -> Command? {
  lowered = line.lower_ascii()
  words = lowered.words().filter(word => word != "bulb")
  verb = try words.first()
  rest = words[1..]
  match verb {
    "ledger" | "l" => alone(:ledger, verb, rest)
    "rules" => alone(:rules, verb, rest)
    "help" | "?" => :help
    "quit" | "exit" => alone(:quit, verb, rest)
    "buy" => :buy(only_plant(ledger, verb, rest))
    "choose" => :choose(only_bulb(ledger, rest))
    else => fail Mistake { message: "That isn't a command. Type help for the list." }
  }
}

fn alone(take command: Command, verb: Str, rest: [Str]) -> Command {
  if not rest.is_empty() { fail Mistake { message: "Type {verb} by itself." } }
  command
}

fn only_plant(ledger: Ledger, verb: Str, rest: [Str]) -> Size {
  [word] = rest else fail Mistake { message: "Name one plant, as in: {verb} Anna" }
  named_plant(ledger, word)
}

fn only_bulb(ledger: Ledger, rest: [Str]) -> Size {
  if rest is [word] and numbered_bulb(ledger, word) is some(bulb) { return bulb }
  fail Mistake { message: "Choose a bulb by its number, from 1 to {ledger.bulbs().size}." }
}

fn numbered_bulb(ledger: Ledger, word: Str) -> Size? {
  ledger.bulbs().first_where(bulb => ledger.name(bulb) == "bulb {word}")
}

fn named_plant(ledger: Ledger, word: Str) -> Size {
  for plant, entry in ledger.entries {
    if entry.bloom != :unflowered and ledger.name(plant).lower_ascii().starts_with(word) {
      return plant
    }
  }

  numbered_bulb(ledger, word) else fail Mistake { message: "The ledger has no such plant." }
}
