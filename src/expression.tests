// In these tests, the only tokens are `ink` and `gap`.
const names: List<Name> = ["ink", "gap"]

fn read(text: Str) -> Definition { with_ids(parse(text)) }

fn with_ids(given: Expression<Name>) -> Definition {
  match given {
    :literal(value) => :literal(value)
    :reference(name) => :reference(TokenId(names.find(name) else fail expected("ink or gap")))
    :blend(from, to, share) => :blend(with_ids(from), with_ids(to), share)
    :scale(size, factor) => :scale(with_ids(size), factor)
  }
}

fn css_of(text: Str) -> Text {
  ink: Value = :color(value.Color { red: 0, green: 0, blue: 200 })
  gap: Value = :size(value.Length { amount: 8, unit: :px })
  evaluate(read(text), Map.of_pairs([(TokenId(0), ink), (TokenId(1), gap)])).css()
}

fn nested_scales(depth: Size) -> Text { "{"scale(".repeat(depth)}gap{", 1)".repeat(depth)}" }

test "references, blends and scales are worked out" {
  expect css_of("ink") == "#0000c8"
  expect css_of("blend(ink, #fff, 20%)") == "#3333d3"
  expect css_of("blend(blend(ink, #000, 50%), ink, 50%)") == "#000096"
  expect css_of("scale(scale(gap, 1.5), -2)") == "-24px"
}

test "only colors blend, and only sizes scale" {
  expect css_of(each("blend(gap, ink, 0%)", "blend(ink, gap, 0%)")) fails Problem.blends_a_size
  expect css_of("scale(ink, 2)") fails Problem.scales_a_color
  expect css_of("scale(gap, 125001)") fails Problem.out_of_range
}

test "an expression is written in one way, however it was spaced" {
  definition = read("blend ( ink,scale(gap,1.50) , 12.50% )")
  expect write(definition, id => names[Int(id)]) == "blend(ink, scale(gap, 1.5), 12.5%)"
}

test "a malformed expression is refused" {
  text = each(
    "",
    "ink gap",
    "Ink",
    "é",
    "(ink)",
    "mix(ink, ink, 5%)",
    "blend(ink, ink)",
    "blend(ink, ink, 5)",
    "blend(ink, ink, 100.01%)",
    "blend(ink, ink, -1%)",
    "scale(gap 2)",
    "scale(gap, 2",
    "scale(gap, 2px)",
    "scale(gap, 2))",
  )
  expect parse(text) fails Refusal { reason: :syntax, .. }
}

test "an expression can have 16 operations" {
  expect css_of(nested_scales(16)) == "8px"
  expect parse(nested_scales(each(17, 100_000))) fails Refusal { reason: :full, .. }
}
