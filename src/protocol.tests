test "a stroke is a drop, a path or a rectangle" {
  (a, b) = (Spot { x: 1, y: 2 }, Spot { x: 36, y: 20 })
  expect parse("  Lemon\t1 2 ") == :paint(:tool(:drop(:lemon), [a]))
  expect parse("wax 1 2") == :paint(:tool(:wax, [a]))
  expect parse("soda 1 2 36 20") == :paint(:tool(:drop(:soda), grid.path_through([a, b])))
  expect parse("water fill 1 2 36 20") == :paint(:tool(:drop(:water), grid.rectangle(a, b)))
}

test "a stroke has to say where it goes" {
  expect parse(
    each("lemon", "lemon 1", "lemon 1 2 3", "lemon fill 1 2", "lemon fill 1 1 2 2 3 3")
  ) fails :bad_stroke
}

test "a stroke with any corner off the sheet is refused whole" {
  corner = each("0 1", "1 0", "37 1", "1 21", "-1 1", "a b", "1.5 1", "99999999999999999999 1")
  expect parse("{each("soda", "soda 1 1", "soda fill 1 1")} {corner}") fails :off_the_sheet
}

test "a smudge follows the line that lemon would" (from: Spot, to: Spot) {
  ends = "{from.x} {from.y} {to.x} {to.y}"
  :paint(:smudge(line)) = parse("Smudge {ends}") else panic("not a smudge")
  expect parse("lemon {ends}") == :paint(:tool(:drop(:lemon), line.spots))
}

test "a smudge takes exactly two squares, both on the sheet" {
  ends = each("", "5 5", "5 5 8", "5 5 8 5 8 8", "fill 5 5 8", "fill 5 5 8 8", "5 5 8 5 at 0")
  expect parse("smudge {ends}") fails :bad_smudge
  expect parse("smudge {each("0 5 8 5", "5 21 8 5", "5 5 37 5", "5 5 8 x")}") fails :off_the_sheet
}

test "each way to look can look back" {
  command = each("look", "color", "colour", "look color", "look colour", "probe 5 3")
  :look(sight) = parse(command) else panic("not a look")
  expect parse("{command} at 007") == :look_back(sight, :at(Integer.from_int(7)))
  expect parse("{command} back 0") == :look_back(sight, :back(Integer.from_int(0)))
}

test "a minute is one number in plain digits" {
  number = each("", "-1", "-0", "+1", "1,000", "1_000", "1.0", "1e3", "0x1", "٣", "noon", "1 2")
  expect parse(
    "{each("look", "color", "probe 1 1")} {each("at", "back")} {number}"
  ) fails :bad_minute
}

test "a look can't be followed by anything else" {
  expect parse(each("look 5", "color in 5", "look color 5")) fails :unknown_command
  expect parse(each("probe 1 1 5", "probe 1 at 5")) fails :bad_probe
}

test "a replay's numbers have to make sense, however long they are" {
  huge = "9".repeat(30)
  numbers = each("", "0", "0 9", "0 9 1 1", "-1 9 1", "0 x 1", "0 9 +1")
  expect parse("{each("replay", "replay color")} {numbers}") fails :bad_replay
  expect parse(each("replay 0 20 0", "replay 0 {huge} 000")) fails :no_step
  expect parse(each("replay 20 10 1", "replay {huge}1 {huge}0 1")) fails :backward_replay
  expect parse(
    each("replay 0 24 1", "replay 5 245 10", "replay 0 {huge} 1")
  ) fails :too_many_pictures
}

// The minutes that a line shows, if the mural remembers minutes 10 to 300.
fn minutes_shown(line: Str) -> List<Int>? {
  :look_back(_, asked) = parse(line) else panic("not a look back")
  asked.minutes(10, 300)
}

test "a replay steps from FROM without passing TO, and both have to be in range" {
  huge = "9".repeat(30)
  expect minutes_shown("replay 10 35 10") == [10, 20, 30]
  expect minutes_shown("replay colour 10 300 290") == [10, 300]
  expect minutes_shown("replay 10 249 10")?.size == 24
  expect minutes_shown("replay 10 300 {huge}") == [10]
  numbers = each("9 20 1", "10 301 100", "10 {huge} {huge}0", "{huge}0 {huge}1 1")
  expect minutes_shown("replay {numbers}") is none
}

test "no bytes crash the parser" (line: List<u8>) {
  start = each("", "lemon ", "lemon fill ", "smudge 1 2 3 ", "look at ", "replay 1 2 ")
  _ = parse(concat([start, line])) catch _ { return }
}
