fn share(percent: Percent, capacity: WeightAmount) -> WeightAmount {
  SiteLimit { percent }.share_of(capacity)
}

test share {
  85, 17               => 14.45
  100, 17              => 17
  100, 999_999_999.999 => 999_999_999.999

  // These are truly 14.45085, 0.00099 and 9,999,999.99999.
  85, 17.001           => 14.45
  99, 0.001            => 0
  1, 999_999_999.999   => 9_999_999.999
}

test "each limit from 1% to 100% is read, and prints as it's written" {
  percent = each(1..=100)
  expect SiteLimit.read("{percent}%") is some(limit)
    and limit.percent == percent
    and "{limit}" == "{percent}%"
}

test "a limit that allows nothing, or more than the chart does, isn't read" {
  // The last is 85 more than 2^64.
  expect SiteLimit.read(each("0%", "00%", "101%", "850%", "18446744073709551701%")) is none
}

test "a limit that isn't just digits and a percent sign isn't read" {
  text =
    each("", "%", "85", "0.85", "85.5%", "85.0%", "-85%", "+85%", "85 %", "85%%", "%85", "1e2%")
  expect SiteLimit.read(text) is none
}
