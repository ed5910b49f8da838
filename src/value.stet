// Colors and sizes: what a token comes to once it's resolved, and how that's read and written.
import colors

pub type Kind = color | size

// A color is opaque, since the contrast of a translucent one would depend on what's behind it.
pub data Color { red: u8, green: u8, blue: u8 }

pub type FourPlaces = Decimal(4)
pub type Amount = FourPlaces where -1_000_000 <= it <= 1_000_000
pub type Unit = px | rem | em
pub data Length { amount: Amount, unit: Unit }

pub type Value = color(Color) | size(Length)

pub fn Value.kind(self) -> Kind {
  match self {
    :color(_) => :color
    :size(_) => :size
  }
}

// ## Blending and scaling

pub type TwoPlaces = Decimal(2)
pub type Percent = TwoPlaces where 0 <= it <= 100

const whole = 10_000  // 100%, in a Percent's units.

// Moves `share` of the way from one color to the other, in sRGB.
pub fn blend(from: Color, to: Color, share: Percent) -> Color {
  claim min(from.red, to.red) <= result.red <= max(from.red, to.red)
  claim min(from.green, to.green) <= result.green <= max(from.green, to.green)
  claim min(from.blue, to.blue) <= result.blue <= max(from.blue, to.blue)
  claim if share == 0 { result == from }
  claim if share == 100 { result == to }

  Color {
    red: blend_channel(from.red, to.red, share),
    green: blend_channel(from.green, to.green, share),
    blue: blend_channel(from.blue, to.blue, share),
  }
}

fn blend_channel(from: u8, to: u8, share: Percent) -> u8 {
  u8((Int(from) * (whole - share.units) + Int(to) * share.units + whole / 2) / whole)
}

// Returns none if the result would be out of range.
pub fn Length.scaled(self, factor: Amount) -> Length? {
  amount = try @amount.mul(factor, :half_up)
  Length { amount: try Amount.of(amount), unit: @unit }
}

// ## Reading and writing

// Reads CSS such as `#fa0`, `#ffaa00`, `16px` or `-0.02em`.
pub fn parse(word: Str) -> Value? {
  if word.starts_with("#") { :color(try parse_color(word)) } else { :size(try parse_length(word)) }
}

fn parse_color(word: Str) -> Color? {
  if word.size != "#rgb".size and word.size != "#rrggbb".size { return none }
  color = try colors.parse(word)
  Color { red: color.red(), green: color.green(), blue: color.blue() }
}

fn parse_length(word: Str) -> Length? {
  unit = try Unit.all.first_where(unit => word.ends_with(unit.name))
  Length { amount: try parse_amount(word.trim_suffix(unit.name)), unit }
}

pub fn parse_amount(word: Str) -> Amount? { Amount.of(try FourPlaces.read(word)) }

pub fn parse_percent(word: Str) -> Percent? {
  Percent.of(try TwoPlaces.read(try word.strip_suffix("%")))
}

pub fn Color.css(self) -> Text { "#{@red.hex(2)}{@green.hex(2)}{@blue.hex(2)}" }

// Each value has one spelling, so two that differ never look the same to a client.
pub fn Value.css(self) -> Text {
  match self {
    :color(color) => color.css()
    :size(length) => "{length.amount.text().without_trailing_zeros()}{length.unit.name}"
  }
}
