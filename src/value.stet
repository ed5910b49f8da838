// Colors and sizes: what a token comes to once it's resolved, and how that's read and written.
import colors

pub type Kind = color | size

// A color is opaque, since the contrast of a translucent one would depend on what's behind it.
pub data Color { red: u8, green: u8, blue: u8 }

pub type FourPlaces = Decimal(4)
pub type Amount = FourPlaces where -1_000_000 <= it <= 1_000_000
pub type Unit = px | rem | em
pub data Length { amount: Amount, unit: Unit }

pub type Value = color(Color) | size(Length)

pub fn Value.kind(self) -> Kind {
  match self {
    :color(_) => :color
    :size(_) => :size
  }
}

// Reads CSS such as `#fa0`, `#ffaa00`, `16px` or `-0.02em`.
pub fn parse(word: Str) -> Value? {
  if word.starts_with("#") { :color(try parse_color(word)) } else { :size(try parse_length(word)) }
}

fn parse_color(word: Str) -> Color? {
  if word.size != "#rgb".size and word.size != "#rrggbb".size { return none }
  color = try colors.parse(word)
  Color { red: color.red(), green: color.green(), blue: color.blue() }
}

fn parse_length(word: Str) -> Length? {
  unit = try Unit.all.first_where(unit => word.ends_with(unit.name))
  amount = try FourPlaces.read(word.trim_suffix(unit.name))
  Length { amount: try Amount.of(amount), unit }
}

pub fn Color.css(self) -> Text { "#{@red.hex(2)}{@green.hex(2)}{@blue.hex(2)}" }

// Each value has one spelling, so two that differ never look the same to a client.
pub fn Value.css(self) -> Text {
  match self {
    :color(color) => color.css()
    :size(length) => "{length.amount.text().without_trailing_zeros()}{length.unit.name}"
  }
}
