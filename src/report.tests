fn explained(tools: [Tool]) -> List<Text> {
  var square = Square.blank(0)
  for tool in tools { _ = square.apply(tool) }
  of_square(Spot { x: 5, y: 3 }, square).lines().map(line => "{line}")
}

test "bare paper" {
  expect explained([]) == [
    "Square 5 3 is purple, and dry, so nothing can leave it.",
    "It holds no free acid, alkali or buffer.",
    "A drop of lemon would turn it pink.",
    "A drop of soda would turn it green.",
  ]
}

test "a square with a past" {
  drops: List<Liquid> = [:lemon, :soda, :buffer, :buffer, :lemon, :soda, :soda]
  expect explained(drops.map(liquid => Tool.drop(liquid))) == [
    "Square 5 3 is purple, and wet with 600 units of water.",
    "It hides buffer that can absorb 10,000 units of acid or alkali.",
    "Acid and alkali have canceled here, 10,000 units of each.",
    "Buffer has absorbed 10,000 units of acid here.",
    "Buffer has absorbed 20,000 units of alkali here.",
    "A drop of lemon would leave it purple.",
    "A drop of soda would leave it purple.",
  ]
}

test "a waxed square" {
  expect explained([:drop(:soda), :wax]) == [
    "Square 5 3 is green, and sealed under wax with 100 units of water.",
    "It holds 10,000 units of free alkali.",
    "A drop of lemon would slide off the wax.",
    "A drop of soda would slide off the wax.",
  ]
}

test "a saturated square" {
  expect explained(List.filled(10, Tool.drop(:lemon)))[1..] == [
    "It holds 100,000 units of free acid.",
    "A drop of lemon would run off, since the square can hold no more.",
    "A drop of soda would leave it red.",
  ]
}

fn history_of(strokes: [Int]) -> Text {
  var history = History {}
  for minute in strokes { _ = history.add_stroke(minute) }

  of_history(history)
}

test "history lists the latest 20 minutes that had strokes, oldest first" {
  strokes = List.filled_by(42, i => 1_000 + i / 2)
  expect history_of(strokes) == List.filled_by(20, i => "Minute {1_001 + i}: 2 strokes.").join("\n")
  expect history_of(List.filled(1_000, 1_000)) == "Minute 1000: 1,000 strokes."
}
