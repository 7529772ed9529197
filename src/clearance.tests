test "a clearance height needs its units" {
  text = each("5mm", "0.2in", "-3mm")
  expect Clearance.read(text).map(clearance => "{clearance}") == text
  expect Clearance.read(each("5", "mm", "5cm", "5 mm", "1e1mm")) is none
}
