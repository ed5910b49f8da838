// WCAG 2's contrast ratio, which is (lighter + 0.05) / (darker + 0.05) of two colors' relative
// luminances. It's worked out in integers, so black on white is exactly 21.
import colors
import ./value { Color, TwoPlaces }

// The ratio that a pair needs. WCAG accepts nothing under 3, even for large text.
pub type Minimum = TwoPlaces where 3 <= it <= 21

pub const default_minimum: Minimum = 4.5

const full_light = 100_000_000_000
const full_luminance = 10_000 * full_light
const flare = full_luminance / 20

type Light = Int where 0 <= it <= full_light
type Luminance = Int where 0 <= it <= full_luminance

// The light that each level of an sRGB channel gives off.
const light: List<Light> = List.filled_by(256, level => light_of(level))

fn light_of(level: Int) -> Light {
  linear = colors.srgb_to_linear(F64(level) / 255.0)
  (linear * F64(full_light)).round().to_int(0, full_light) else panic("light is from 0 to 1")
}

fn luminance(color: Color) -> Luminance {
  2126 * light[color.red] + 7152 * light[color.green] + 722 * light[color.blue]
}

// This rounds down, so a ratio that's just under a minimum never meets it.
pub fn ratio(text: Color, background: Color) -> TwoPlaces {
  // Text can't vanish into its background, since no pair can ask for so little.
  claim if text == background { result == 1 }

  (first, second) = (luminance(text), luminance(background))
  TwoPlaces.units(100 * (max(first, second) + flare) / (min(first, second) + flare))
}

pub fn parse_minimum(word: Str) -> Minimum? { Minimum.of(try TwoPlaces.read(word)) }
