import ../examples { Example }

test "every notch of every slider gives lines that read back as that number" {
  set = Example.station.satellite().set
  for field in Field.all {
    notches = scale(field) else continue
    for notch in notches.first..=notches.last {
      expect with_number(set, field, notch * notches.step)?.number(field) == notch * notches.step
    }
  }
}

test "a number that doesn't fit or make sense is refused" {
  set = Example.station.satellite().set
  expect with_number(set, :inclination, each(-1, 1_800_001, 99_999_999)) is none
}
