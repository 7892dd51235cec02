// Sea areas, which are ICES statistical rectangles. Each is half a degree of latitude by one of
// longitude, or about 30 nautical miles square. In 41F2, 41 is the row and F2 is the column.

const row_count = 99
const column_count = 113
pub const count = row_count * column_count

// Each letter has ten columns, except that the first has only A0 to A3 and the last ends at M8.
const letters = "ABCDEFGHJKLM"
const columns_in_a = 4

type Row = Int where 1 <= it <= row_count
type Column = Int where 0 <= it < column_count

pub data Area { row: Row, column: Column }

pub fn Area.parse(code: Str) -> Area? {
  [tens, units, letter, last] = code.bytes else return none
  row = try [tens, units].parse_digits(10)
  zone = try letters.find(letter.upper_ascii())
  digit = try [last].parse_digits(10)
  if zone == 0 and digit >= columns_in_a { return none }

  column = if zone == 0 { digit } else { columns_in_a + (zone - 1) * 10 + digit }
  Area { row: try Row.of(row), column: try Column.of(column) }
}

pub fn Area.code(self) -> Text {
  if @column < columns_in_a { return "{@row.zero_pad(2)}A{@column}" }
  past_a = @column - columns_in_a
  "{@row.zero_pad(2)}{Char(letters[1 + past_a / 10])}{past_a % 10}"
}

// The number of steps from one area to the other, where a step may be diagonal.
pub fn Area.distance_to(self, other: Area) -> Size {
  max((@row - other.row).abs(), (@column - other.column).abs())
}

// The area's place in a list of them all.
pub fn Area.index(self) -> Int {
  claim 0 <= result < count

  // No two areas have the same place.
  claim result / column_count == @row - 1 and result % column_count == @column

  (@row - 1) * column_count + @column
}
