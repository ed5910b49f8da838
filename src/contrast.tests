fn color(css: Str) -> Color {
  some(:color(color)) = value.parse(css) else panic("that's a color")
  color
}

test "ratios match the published ones" {
  for (text, background, expected) in [
    ("#000", "#fff", "21.00"),
    ("#fff", "#000", "21.00"),
    ("#abc", "#abc", "1.00"),
    ("#767676", "#fff", "4.54"),
    ("#777777", "#fff", "4.47"),
    ("#f00", "#fff", "3.99"),
    ("#0f0", "#fff", "1.37"),
    ("#00f", "#fff", "8.59"),
  ] {
    expect ratio(color(text), color(background)).text() == expected
  }
}

// The formula as WCAG 2 prints it, in floats.
fn plain_luminance(color: Color) -> F64 {
  channels = [color.red, color.green, color.blue].map(level => {
    c = F64(level) / 255.0
    if c <= 0.04045 { c / 12.92 } else { ((c + 0.055) / 1.055).pow(2.4) }
  })

  0.2126 * channels[0] + 0.7152 * channels[1] + 0.0722 * channels[2]
}

test "a ratio is WCAG's, rounded down to two places" (text: Color, background: Color) {
  (first, second) = (plain_luminance(text) + 0.05, plain_luminance(background) + 0.05)
  exact = max(first / second, second / first)
  expect -1e-9 < exact - F64(ratio(text, background)) < 0.01
}
