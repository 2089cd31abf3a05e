// A weight as it's written on the command line. Many planners write 25 tonnes as 25.000kg, and only
// the text can tell that from 25kg.
import ./units { Weight, figure_in, spells, white_space }

pub type WrittenWeight { pub readonly text: Text, pub readonly weight: Weight }
  claim spells(@text, @weight.amount, @weight.unit.name)

pub type ClearWeight = WrittenWeight
  where it.is_clear(),
    "unclear, since the point could mark thousands. Write 25.000kg as 25000kg or 25kg, and 1.125lb as 1125lb or 1.1250lb"

pub fn WrittenWeight.is_clear(self) -> Bool {
  claim result == not is_unclear(@text)

  (number, _) = units.split_unit(@text)
  has_three_decimals = number.size >= 4 and number[number.size - 4] == '.'
  not (has_three_decimals and @weight.unit is :kg | :lb and 1 <= @weight.amount < 1000)
}

// Whether a text is a number from 1 to under 1,000, with exactly three digits after its point, and
// then kg or lb.
pub spec fn is_unclear(text: [u8]) -> Bool {
  any end in 4..=text.size {
    unit_name = text[end..].trim_start_chars(white_space)
    text[end - 4] == '.'
      and (unit_name == "kg" or unit_name == "lb")
      and figure_in(text[..end]) is some(number)
      and 1 <= number < 1000
  }
}

pub WrittenWeight is Shown {
  fn text(self) -> Text { @text }
}

pub WrittenWeight is FromText {
  misfit = Weight.misfit

  fn read(text: Str) -> WrittenWeight? {
    claim if result is some(found) { found.text == text }

    WrittenWeight { text, weight: try Weight.read(text) }
  }
}
