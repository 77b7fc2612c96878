// Plays whole games on dealt puzzles. The player and the auditor check every reply.
import random { Rng }
import ./auditor { choose_and_audit }
import ./dealer { Level }
import ./garden { pick }
import ./helpers { subsets_of_size }
import ./model
import ./player { Player }

const scribbles: List<Text> = [
  "RR", "RB", "RY", "BB", "BY", "YY", "RR/RY", "BB/BY", "R?", "B?", "Y?", "-R", "-B", "-Y", "DD",
  "DW", "WW", "D?", "W?",
]

fn move(edit player: Player, edit rng: Rng) {
  plant = rng.below(player.held.entries.size)
  match rng.below(10) {
    0 => player.expect_ledger(player.ask("ledger"))
    1 => player.show(plant)
    2 => player.erase(plant)
    3 => player.check()
    4 | 5 => player.buy(plant)
    6 | 7 => player.note(plant, pick(edit rng, scribbles))
    else => player.hint()
  }
}

fn wonder(edit player: Player, edit rng: Rng) {
  player.why_mark(rng.below(player.held.entries.size), pick(edit rng, scribbles))
  player.why_plant(rng.below(player.held.entries.size))
}

fn play(level: Level, seed: Int) {
  var player = Player(dealer.deal(level, seed)), rng = random.new(seed)
  var questions = random.stream(seed, 1)
  player.read_opening()
  for turn in 0..60 {
    move(edit player, edit rng)
    if turn % 4 == 0 { wonder(edit player, edit questions) }
  }

  for bulb in player.held.bulbs() { choose_and_audit(player, bulb) }

  // Random purchases seldom get as far as the proof, so buy the rest and hear the hints out.
  for plant in player.held.plants_marked(:withheld) {
    player.buy(plant)
    for _ in 0..5 { player.hint() }
  }

  player.check()
  player.expect_ledger(player.ask("ledger"))
  choose_and_audit(player, player.puzzle.answer)
}

test "at each level, every reply is true to the records that the player holds" {
  set_time_limit(120s)
  play(each(Level.all), each(30..34))
}

test "and so it is for any seed" (seed: Int) { play(:apprentice, seed) }

// A record can change the words of a step, its reasons, or the way to the same conclusion.
fn play_forgetfully(level: Level, seed: Int) {
  var player = Player(dealer.deal(level, seed)), rng = random.new(seed)
  var for_sale = player.held.plants_marked(:withheld)
  rng.shuffle(edit for_sale)
  for record in for_sale {
    for _ in 0..=rng.below(3) { player.hint() }
    player.buy(record)
    for plant in 0..player.held.entries.size { player.erase(plant) }
  }

  for _ in 0..8 { player.hint() }
  choose_and_audit(player, player.puzzle.answer)
}

test "a player who keeps erasing their marks pays once for each thing that hints tell them" {
  set_time_limit(120s)
  play_forgetfully(each(:apprentice, :journeyman), each(0..20))
}

// Each of the trait's pairs is in the mark by that chance, though there's always one.
fn long_mark(edit rng: Rng, all_pairs: [Text], chance: F64) -> Text {
  kept = pick(edit rng, all_pairs)
  all_pairs.filter(pair => pair == kept or rng.chance(chance)).join("/")
}

test "whatever is penciled, every page is true, and fits in 80 columns" {
  set_time_limit(120s)
  seed = each(30..32)
  var player = Player(dealer.deal(each(Level.all), seed)), rng = random.new(seed)
  for chance in [0.4, 0.8, 1.0] {
    for plant in 0..player.held.entries.size {
      for all_pairs in [model.hue_pairs, model.dye_pairs] {
        player.note(plant, long_mark(edit rng, all_pairs, chance))
      }
    }

    player.expect_ledger(player.ask("ledger"))
    player.check()
    for plant in 0..player.held.entries.size { player.show(plant) }
    for _ in 0..3 { player.hint() }
  }
}

// These seeds first come upon a garden in which some records prove the bulb, but not by steps.
test "whichever records prove the bulb, hints explain why, and the ending's count is the least" {
  set_time_limit(120s)
  (level, seed) = each((Level.journeyman, 232), (Level.master, 27), (Level.master, 47))
  start = Player(dealer.deal(level, seed))
  for_sale = start.held.plants_marked(:withheld)
  for count in 1..=for_sale.size {
    for records in subsets_of_size(for_sale, count) {
      has_spare = subsets_of_size(records, count - 1).any(fewer => start.is_enough(fewer))
      if has_spare or not start.is_enough(records) { continue }
      var player = copy start
      for plant in records { player.buy(plant) }
      for _ in 0..25 { player.hint() }
      expect player.ask("hint").starts_with("Your records prove")
      choose_and_audit(player, player.puzzle.answer)
    }
  }
}
