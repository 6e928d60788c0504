test "an angle is a long shot if one metal makes it in exactly a full turn" {
  sheet = batch.parse("thickness 1\nstretch 5%\npipes 20\ntest 20 90 85")
  found = table_for([0, 0, 32_768], sheet, 20, [180, 181])
  expect found.too_springy == [180, 181] and found.long_shots == [180]
}
