test "file names sort in running order" {
  expect file_name(0, 2) == "section-001.nc"
  expect file_name(8, 1000) == "section-0009.nc" and file_name(999, 1000) == "section-1000.nc"
}
