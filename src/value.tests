test "a value is written in one way, however it was read" {
  for (given, written) in [
    ("#FA0", "#ffaa00"),
    ("#01020A", "#01020a"),
    ("16.0px", "16px"),
    ("100px", "100px"),
    (".0625rem", "0.0625rem"),
    ("-0.02em", "-0.02em"),
    ("-0px", "0px"),
    ("1000000px", "1000000px"),
  ] {
    expect parse(given)?.css() == written
  }
}

test "what isn't an opaque color or a size in range is refused" {
  word = each("", "#", "#ff", "#fff8", "#ffffff80", "#ggg", "red", "16", "px", "16pt", "0.00001px")
  expect parse(word) is none
  expect parse(each("1000000.0001px", "-1000000.0001px", "1e999px")) is none
}

test "a value reads back as it was written" (value: Value) { expect parse(value.css()) == value }

test "a blend rounds each channel to the nearest, with ties going up" {
  (black, orange) = (Color { red: 0, green: 0, blue: 0 }, Color { red: 255, green: 100, blue: 1 })
  expect blend(black, orange, 50).css() == "#803201"
  expect blend(orange, black, 50).css() == "#803201"
  expect blend(black, orange, 12.5).css() == "#200d00"
}

test "a scaled size keeps its unit, and rounds to four places with ties going away from zero" {
  expect Length { amount: 1.25, unit: :rem }.scaled(1.25) == Length { amount: 1.5625, unit: :rem }
  expect Length { amount: -0.0001, unit: :px }.scaled(0.5)?.amount == -0.0001
  expect Length { amount: 1000, unit: :px }.scaled(1000)?.amount == 1_000_000
  expect Length { amount: 1_000_000, unit: :px }.scaled(each(1.0001, -1_000_000)) is none
}
