// Lengths and weights, in metric or US units. Each unit is defined exactly, so no floats are used.

// Every number in a chart, a lift or a verdict has three decimal places.
pub type Figure = Decimal(3)

// These bounds are far beyond any crane. They let an interpolation, which multiplies a weight by
// two lengths, be worked out exactly in 128 bits.
pub const length_bound: Figure = 100_000
pub type LengthAmount = Figure where 0 <= it < length_bound
pub type WeightAmount = Figure where 0 <= it < 1_000_000_000

// `size` is in tenths of a millimeter. A foot is exactly 0.3048 m.
pub table LengthUnit | size: Int {
  m                  | 10_000
  ft                 | 3048
}

// `size` is in hundred-millionths of a kilogram. A pound is exactly 0.45359237 kg, and t is the
// metric tonne.
pub table WeightUnit | size: Int {
  kg                 | 100_000_000
  t                  | 100_000_000_000
  lb                 | 45_359_237
}

pub data Length { amount: LengthAmount, unit: LengthUnit }
pub data Weight { amount: WeightAmount, unit: WeightUnit }

// A length in ten-millionths of a meter.
pub type ExactLength = Int where 0 <= it < 1_000_000_000_000

// Lengths are only compared on this scale. To round one in either direction could move a lift onto
// an entry, and so past a lower or a blank neighbor, or back inside the chart.
internal fn Length.exact(self) -> ExactLength {
  // Other claims rely on this function, so it has its own. An inch is 25.4 mm.
  claim result
    == @amount.units * match @unit {
      :m => 1000 * 10
      :ft => 12 * 254
    }

  @amount.units * @unit.size
}

// What an amount truly weighs, in thousandths of a microgram. It doesn't use WeightUnit's sizes, so
// that the claims check those too. A pound is 7,000 grains, of 64.79891 mg each.
pub spec fn mass(amount: Figure, unit: WeightUnit) -> Int {
  match unit {
    :kg => amount.units * 1000 * 1_000_000
    :t => amount.units * 1000 * 1000 * 1_000_000
    :lb => amount.units * 70 * 6_479_891
  }
}

// Converts to another unit, as the least figure that's no lighter.
pub fn Weight.rounded_up(self, unit: WeightUnit) -> Figure {
  claim 0 <= mass(result, unit) - mass(@amount, @unit) < mass(0.001, unit)
  claim 0 <= result < 2_205_000_000_000

  thousandths = @amount.units.mul_div(@unit.size, unit.size, :ceiling)
    else panic("the heaviest weight fits in the smallest unit")
  Figure.units(thousandths)
}

pub fn read_length_amount(text: Str) -> LengthAmount? { LengthAmount.of(try read_figure(text)) }
pub fn read_weight_amount(text: Str) -> WeightAmount? { WeightAmount.of(try read_figure(text)) }

// The number that a word of digits and a point spells. std's `read` never rounds.
pub spec fn figure_in(word: [u8]) -> Figure? {
  if word.size > Size.max_items() { return none }  // Only a proof's text can be that long.
  if not word.all(c => '0' <= c <= '9' or c == '.') { return none }
  Figure.read(try word.utf8())
}

// Whether a text is this number and then this unit's name, with only white space between them.
pub spec fn spells(text: [u8], amount: Figure, unit_name: [u8]) -> Bool {
  any end in 0..=text.size {
    figure_in(text[..end]) == amount and text[end..].trim_start_chars(white_space) == unit_name
  }
}

pub const white_space = ascii_set(" \t\n\r\u{c}")
const figure_characters = ascii_set("0123456789.")

// Signs and exponents are refused, since in a chart they're likelier to be slips than meant.
fn read_figure(text: Str) -> Figure? {
  claim result == figure_in(text)

  if text.skip(0, figure_characters) < text.size { return none }
  Figure.read(text)
}

pub fn split_unit(text: Str) -> (Str, Str) {
  end = text.skip(0, figure_characters)
  (text[..end], text[end..].trim_start())
}

// Writes a figure in full with its unit, as in "12.5 t".
pub fn with_unit(amount: Figure, unit_name: Str) -> Text {
  "{amount.text().without_trailing_zeros()} {unit_name}"
}

pub Length is Shown {
  fn text(self) -> Text { with_unit(@amount, @unit.name) }
}

pub Weight is Shown {
  fn text(self) -> Text { with_unit(@amount, @unit.name) }
}

pub Length is FromText {
  misfit = "must be a length in m or ft, like 12.5m, under 100000 with up to 3 decimals"

  // Reads a number and its unit, such as "12.5m" or "40 ft".
  fn read(text: Str) -> Length? {
    claim if result is some(found) { spells(text, found.amount, found.unit.name) }

    (number, unit) = split_unit(text)
    Length { amount: try read_length_amount(number), unit: try LengthUnit.from_name(unit) }
  }
}

pub Weight is FromText {
  misfit = "must be a weight in kg, t or lb, like 3.2t, under 1000000000 with up to 3 decimals"

  // Reads a number and its unit, such as "3.2t" or "450 lb".
  fn read(text: Str) -> Weight? {
    claim if result is some(found) { spells(text, found.amount, found.unit.name) }

    (number, unit) = split_unit(text)
    Weight { amount: try read_weight_amount(number), unit: try WeightUnit.from_name(unit) }
  }
}
