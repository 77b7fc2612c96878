import ./model

test "by the model, all the records guarantee the answer and no other bulb" {
  dealt = deal(:apprentice, each(0..30))
  hues = model.assignments(dealt.complete, model.hue_pairs)
  dyes = model.assignments(dealt.complete, model.dye_pairs)
  for bulb in dealt.complete.bulbs() {
    var colors = Set<Text>()
    for hue in Set.of(hues.map(way => way[bulb])) {
      for dye in Set.of(dyes.map(way => way[bulb])) { colors.add(model.color_of(hue, dye)) }
    }

    expect (colors.keys() == ["{dealt.prize}"]) == (bulb == dealt.answer)
  }
}

test "each level deals what it promises" {
  level = each(Level.all)
  dealt = deal(level, each(0..5))
  expect dealt.opening.bulbs().size == level.bulbs
  expect dealt.opening.plants_marked(:withheld).size == level.records
  expect dealt.opening.plants_marked(:lost).size == level.lost
  expect dealt.records_needed(dealt.opening).size >= level.needed
  expect dealt.opening.bulbs().all(bulb => not deduction.proves(dealt.opening, bulb, dealt.prize))
}

test "a seed always deals the same puzzle" {
  expect deal(:journeyman, 7) == deal(:journeyman, 7)
  expect deal(:journeyman, 7) != deal(:journeyman, 8)
}

test "above apprentice, another bulb's parents look just like the answer's" {
  dealt = deal(each(:journeyman, :master), each(20..23))
  crosses = dealt.opening.bulbs().filter_map(bulb => dealt.opening.entries[bulb].parents)
  winner = dealt.opening.entries[dealt.answer].parents else panic("a bulb has parents")
  expect crosses.count(cross => look_alike(dealt.bed, cross, winner)) >= 2
}
