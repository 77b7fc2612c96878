import ./helpers { last_reply }
import ./samples { purple_game }

test "a mark replaces the last one for its trait, and stays until it's erased" {
  expect last_reply(purple_game(), ["note c dd", "note cato ry", "note c rr"]) == "Cato: RR DD"
  expect last_reply(purple_game(), ["note bulb 1 r -y"]) == "bulb 1: RR/RB"
  expect last_reply(purple_game(), ["note c dd r", "ledger"]).contains("deep red           R? DD")
  expect not last_reply(purple_game(), ["note c dd r", "erase c", "ledger"]).contains("DD")
}
