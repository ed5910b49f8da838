test "a value is written in one way, however it was read" {
  for (given, written) in [
    ("#FA0", "#ffaa00"),
    ("#01020A", "#01020a"),
    ("16.0px", "16px"),
    ("100px", "100px"),
    (".0625rem", "0.0625rem"),
    ("-0.02em", "-0.02em"),
    ("-0px", "0px"),
    ("1000000px", "1000000px"),
  ] {
    expect parse(given)?.css() == written
  }
}

test "what isn't an opaque color or a size in range is refused" {
  word = each("", "#", "#ff", "#fff8", "#ffffff80", "#ggg", "red", "16", "px", "16pt", "0.00001px")
  expect parse(word) is none
  expect parse(each("1000000.0001px", "-1000000.0001px", "1e999px")) is none
}

test "a value reads back as it was written" (value: Value) { expect parse(value.css()) == value }
