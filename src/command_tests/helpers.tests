// The tests in this folder run the real main on a simulated machine, with a file for each subject.
// This one has what they share. model.tests uses it too, so it has to stay clear of the library.
import server/scenarios
import ../main

// Runs the scene on a machine that has just this file.
pub fn with_file(name: Str, text: Str, scene: fn()) {
  scenarios.run(main.main, autostart: false, files: [(name, text.bytes)], scene)
}

pub fn with_chart(text: Str, scene: fn()) { with_file("chart", text, scene) }

pub const crane = """
  name: Test crane
  length unit: m
  weight unit: t

  radius/boom 10 20 30
  3 50 30 -
  5 32 28 14
  8 17 18 15
  12 - 9 8
  16 - 5.2 5.6
  """

pub const kg_crane = """
  name: Test crane
  length unit: m
  weight unit: kg
  interpolation: forbidden
  radius/boom  10    20
  3            9000  -
  5            6000  5500
  8            3000  3100
  """

pub const kg_gear = "--hook 200kg --rigging 0.05t"  // the hook and the rigging for kg_crane

// The heading is on line 5, unless there's a line break in `setting`.
pub fn crane_with(rows: Str, setting: Str = "") -> Text {
  "name: Test crane\nlength unit: m\nweight unit: t\n{setting}\nradius/boom 10 20\n{rows}"
}

// All three weights, for a test in which their size doesn't matter.
pub const light_weights = "--load 1t --hook 450kg --rigging 0kg"
