fn row(celsius: Int, time: Seconds) -> Row { Row { temperature: celsius * 90, time } }

fn unsorted_table() -> TimeTable {
  TimeTable.from_rows([row(24, 300), row(18, 600), row(20, 480)]) else panic("it's a valid table")
}

expect TimeTable.from_rows([]) is none
expect TimeTable.from_rows([row(20, 480), row(22, 400), row(20, 470)]) is none

test "a time between two rows is on the line between them" {
  expect unsorted_table().look_up(19 * 90) == Lookup { time: 540, fit: :inside }
  expect unsorted_table().look_up(21 * 90) == Lookup { time: 435, fit: :inside }
  expect unsorted_table().look_up(20 * 90 + 9) == Lookup { time: 476, fit: :inside }
}

test "the table's ends are inside it, and a tenth of a degree further is not" {
  expect unsorted_table().look_up(18 * 90) == Lookup { time: 600, fit: :inside }
  expect unsorted_table().look_up(24 * 90) == Lookup { time: 300, fit: :inside }
  expect unsorted_table().look_up(18 * 90 - 9) == Lookup { time: 600, fit: :too_cold }
  expect unsorted_table().look_up(24 * 90 + 9) == Lookup { time: 300, fit: :too_warm }
}

test "a table of one row covers one temperature" {
  single = TimeTable.from_rows([row(38, 195)]) else panic("it's a valid table")
  expect single.look_up(38 * 90).fit == :inside
  expect single.look_up(37 * 90) == Lookup { time: 195, fit: :too_cold }
}
