fn is_clear_text(text: Str) -> Bool {
  (WrittenWeight.read(text) else panic("{text} isn't a weight")).is_clear()
}

test is_clear_text {
  "25.000kg"   => false
  "25.000 kg"  => false
  "0025.000kg" => false
  "450.125lb"  => false
  "1.000kg"    => false
  "999.999lb"  => false

  // It's in tonnes, or its size rules out a point for thousands.
  "16.250t"    => true
  "0.999kg"    => true
  ".125kg"     => true
  "1000.000lb" => true
  "1250.125kg" => true

  // It has some other number of decimals.
  "25000kg"    => true
  "25kg"       => true
  "125.kg"     => true
  "450.25kg"   => true
  "450.25 kg"  => true
  "450.1250kg" => true
}
