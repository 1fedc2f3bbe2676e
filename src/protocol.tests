test "a stroke is a drop, a path or a rectangle" {
  (a, b) = (Spot { x: 1, y: 2 }, Spot { x: 36, y: 20 })
  expect parse("  Lemon\t1 2 ") == :paint(:drop(:lemon), [a])
  expect parse("wax 1 2") == :paint(:wax, [a])
  expect parse("soda 1 2 36 20") == :paint(:drop(:soda), grid.path_through([a, b]))
  expect parse("water fill 1 2 36 20") == :paint(:drop(:water), grid.rectangle(a, b))
}

test "a stroke has to say where it goes" {
  expect parse(
    each("lemon", "lemon 1", "lemon 1 2 3", "lemon fill 1 2", "lemon fill 1 1 2 2 3 3")
  ) fails :bad_stroke
}

test "a stroke with any corner off the sheet is refused whole" {
  corner = each("0 1", "1 0", "37 1", "1 21", "-1 1", "a b", "1.5 1", "99999999999999999999 1")
  expect parse("{each("soda", "soda 1 1", "soda fill 1 1")} {corner}") fails :off_the_sheet
}

test "no bytes crash the parser" (line: List<u8>) {
  _ = parse(concat([each("", "lemon ", "lemon fill "), line])) catch _ { return }
}
