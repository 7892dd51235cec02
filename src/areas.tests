test "every area's code reads back" {
  for row in 1..=row_count {
    for column in 0..column_count {
      area = Area { row, column }
      expect Area.parse(area.code()) == area
    }
  }
}

test "columns count degrees east from 44 west" {
  expect Area.parse("01A0") == Area { row: 1, column: 0 }
  expect Area.parse("41f0") == Area { row: 41, column: 44 }
  expect Area.parse("99M8") == Area { row: 99, column: 112 }
}

test "a code that isn't on the chart is refused" {
  code = each("", "41F", "41F22", "00F2", "+1F2", "41I2", "41N0", "41A4", "41M9", "41FF", "41é")
  expect Area.parse(code) is none
}
