expect parse("7:30") == 450
expect parse(" 7 ") == 420
expect show_left(59_001) == "1:00"
expect show_passed(59_999) == "0:59"
expect between(Moment.from_ms(5000), Moment.from_ms(1000)) == 0

test "what isn't plainly a time is refused" {
  expect parse(each("", "0", "0:00", "7.30", "7:3", "7:60", "-7", "1000", "1:00:00")) is none
}

test "a time reads back as it's shown" (seconds: Seconds) { expect parse(show(seconds)) == seconds }
