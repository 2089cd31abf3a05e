// The share of a chart's capacity that a site allows.
import ./choice { Choice }
import ./units { WeightAmount }

// More than 100 would allow what the chart doesn't.
pub type Percent = Int where 1 <= it <= 100

pub data SiteLimit { percent: Percent }

// How many hundredths of the capacity may be used.
pub spec fn percent_allowed(limit: Choice<SiteLimit>) -> Int {
  if limit is :given(stated) { stated.percent } else { 100 }
}

// The share is rounded down, to 0.001 of the capacity's unit.
pub fn SiteLimit.share_of(self, capacity: WeightAmount) -> WeightAmount {
  claim 0 <= capacity.units * @percent - result.units * 100 < 100

  capacity.mul_div(@percent, 100, :floor) else panic("a share is no more than the whole")
}

pub SiteLimit is Shown {
  fn text(self) -> Text { "{@percent}%" }
}

pub SiteLimit is FromText {
  misfit = "must be a whole number from 1 to 100 with a percent sign, like 85%"

  // Reads digits and a percent sign, such as "85%".
  fn read(text: Str) -> SiteLimit? {
    claim if result is some(found) {
      text.ends_with("%") and text.bytes[..text.size - 1].parse_digits(10) == found.percent
    }

    digits = try text.strip_suffix("%")
    SiteLimit { percent: try Percent.of(try digits.parse_digits(10)) }
  }
}
