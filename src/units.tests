import ./helpers { weight }

fn length(text: Str) -> Length { Length.read(text) else panic("that's a length") }

test "lengths in different units compare exactly" {
  expect length("10ft").exact() == length("3.048m").exact()
  expect length("32.808ft").exact() < length("10m").exact()
  expect length("32.809ft").exact() > length("10m").exact()
}

test "a weight is converted exactly where it can be, and otherwise rounded up" {
  expect weight("2.5t").rounded_up(:kg) == 2500
  expect weight("100000lb").rounded_up(:kg) == 45_359.237
  expect weight("1lb").rounded_up(:kg) == 0.454
  expect weight("1kg").rounded_up(:lb) == 2.205
  expect weight("1000.001kg").rounded_up(:t) == 1.001
  expect weight("0lb").rounded_up(:t) == 0
  expect weight("999999999.999t").rounded_up(:lb) == 2_204_622_621_846.572
}

test "a weight in its own unit is unchanged" (given: Weight) {
  expect given.rounded_up(given.unit) == given.amount
}

test "a number is read with its unit" {
  expect Length.read("12.5m") == Length { amount: 12.5, unit: :m }
  expect Length.read("40 ft") == Length { amount: 40, unit: :ft }
  expect Weight.read("3.2000t") == Weight { amount: 3.2, unit: :t }
}

fn thousandths_in(text: Str) -> Int? { read_figure(text)?.units }

test thousandths_in {
  "245"     => 245_000
  "2.45"    => 2450
  "2.045"   => 2045
  "2.45000" => 2450
  "007"     => 7000
  ".5"      => 500
  "5."      => 5000
  "2.4501"  => none
  "."       => none
}

test "a weight that's malformed, has no known unit, or is negative, too fine or too large isn't read" {
  text = each(
    "",
    "5",
    "t",
    ".t",
    "5m",
    "5ton",
    "1,500kg",
    "1 500kg",
    "1.2.3t",
    "1e3kg",
    "-1t",
    "1.0001t",
    "1000000000kg",
  )
  expect Weight.read(text) is none
}

test "a length that has no known unit, or is negative, too fine or too large isn't read" {
  expect Length.read(each("5", "5kg", "5mm", "5ft6", "-1m", "1.0001m", "100000m")) is none
}

test "what's printed reads back the same" (some_length: Length, some_weight: Weight) {
  expect Length.read("{some_length}") == some_length
  expect Weight.read("{some_weight}") == some_weight
}

test "the library takes the point in 25.000kg for a decimal point" {
  expect Weight.read("25.000kg") == Weight { amount: 25, unit: :kg }
}
