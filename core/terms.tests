test "a second's minute starts at or before it, even before 1970" {
  expect Minute.containing(each(60, 119)) == 1
  expect Minute.containing(each(-60, -1)) == -1
  expect "{Minute.containing(119).moment()}" == "1970-01-01T00:01:00.000Z"
}
