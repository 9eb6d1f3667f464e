import ./samples { gearbox_of, link }

// The row for a shaft that the motor drives through one mesh.
fn wheel_cells(driver: Int, follower: Int, rpm: Fraction? = none) -> List<Text> {
  gearbox = gearbox_of(2, [link(:mesh, (0, driver), (1, follower))])
  setup = Setup { rpm, is_counterclockwise: false, tooth_size: :metric(Fraction(1)) }
  copy speed_rows(gearbox, motion.solve(gearbox), setup)[2][2..]
}

test "a ratio has the motor's turns first, and a decimal if that helps" {
  expect wheel_cells(12, 36) == ["3:1", "1/3"]
  expect wheel_cells(36, 12) == ["1:3", "3"]
  expect wheel_cells(40, 10_000_000) == ["250000:1", "1/250000"]
  expect wheel_cells(25, 10) == ["2:5 (0.4:1)", "5/2"]
  expect wheel_cells(30, 20) == ["2:3 (about 0.6667:1)", "3/2"]
  expect wheel_cells(100_001, 2) == ["2:100001", "100001/2"]
}

test "a speed in rpm is the motor's, divided by the ratio" {
  expect wheel_cells(36, 12, Fraction(5330))[1] == "15990 rpm"
  expect wheel_cells(12, 36, Fraction(3, 2))[1] == "0.5 rpm"
  expect wheel_cells(1, 30_000, Fraction(1))[1] == "1/30000 rpm"
}
