import ./color

fn after_drops(liquids: [Liquid]) -> Square {
  var square = Square.blank(0)
  for liquid in liquids { expect square.add_drop(liquid) == :taken }
  square
}

test "lemon turns the paper pink and soda turns it green, and more goes further" {
  expect color.of(after_drops([:lemon])) == :pink
  expect color.of(after_drops([:lemon, :lemon])) == :red
  expect color.of(after_drops([:soda])) == :green
  expect color.of(after_drops([:soda, :soda])) == :yellow
  expect color.of(after_drops([:water, :buffer])) == :purple
}

test "each color begins at its threshold" {
  amounts: List<Units> = [0, 249, 250, 1_199, 1_200, 14_999, 15_000, 100_000]
  expect amounts.map(acid => color.of(Square { acid }).letter).join("") == "..mmPPRR"
  expect amounts.map(alkali => color.of(Square { alkali }).letter).join("") == "..bbGGYY"
}

test "a drop of soda cancels a drop of lemon" {
  expect after_drops([:lemon, :soda]) == Square { water: 200, salt: 10_000 }
}

test "a drop of buffer absorbs two drops of either kind, and then it's used up" {
  expect after_drops([:buffer, :lemon, :soda])
    == Square { water: 300, absorbed_acid: 10_000, absorbed_alkali: 10_000 }
  expect color.of(after_drops([:buffer, :lemon, :lemon])) == :purple
  expect color.of(after_drops([:buffer, :lemon, :lemon, :lemon])) == :pink
}

test "buffer takes the color out of a painted square" {
  expect after_drops([:soda, :buffer])
    == Square { water: 200, buffer: 10_000, absorbed_alkali: 10_000 }
}

test "a saturated square takes no more of the same, but still takes the others" {
  var square = after_drops(List.filled(10, Liquid.lemon))
  expect square.add_drop(:lemon) == :saturated
  expect square == Square { water: 600, acid: 100_000 }
  expect square.add_drop(each(Liquid.soda, Liquid.buffer, Liquid.water)) == :taken
}

test "soda saturates a square too" {
  var square = after_drops(List.filled(10, Liquid.soda))
  expect square.apply(:drop(:soda)) == :saturated
  expect square == Square { water: 600, alkali: 100_000 }
}

test "wax slides off wax, so one scrape takes it all off" {
  var square = Square.blank(0)
  tools: List<Tool> = [:wax, :wax, :scrape, :scrape]
  expect tools.map(tool => square.apply(tool)) == [:taken, :waxed, :taken, :bare]
}
