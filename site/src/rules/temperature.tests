expect Scale.celsius.parse("20") == Scale.fahrenheit.parse("68")
expect Scale.celsius.parse(" 20,5 ") == 1845
expect Scale.fahrenheit.show(1845) == "68.9 °F"
expect Scale.celsius.show(2150) == "23.9 °C"
expect Scale.celsius.nudge(1800, -5) == 1755
expect Scale.celsius.nudge(0, -1) is none

test "what isn't the temperature of a bath is refused" {
  text = each("", "warm", "20.55", "-1", "100.1", "900000000000000000")
  expect Scale.celsius.parse(text) is none
}

test "a reading is shown as it was typed" (scale: Scale, tenths: u8) {
  typed = "{50 + tenths / 10}.{tenths % 10}"
  expect scale.parse(typed).map(temperature => scale.number(temperature)) == typed
}
