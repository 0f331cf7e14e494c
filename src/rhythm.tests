expect parse_length("q") == 4
expect parse_length("h.") == 12
expect parse_length("h+e") == 10
expect parse_length(each("", "4", "s.", "q+", "q..")) is none
expect length_name(6) == "q."
expect length_name(10) == "h+e"

test "a length's name reads back as that length" {
  length = each(1..100)
  expect parse_length(length_name(length)) == length
}

expect parse_meter(each("3/4", "6/8"))?.bar_length() == 12
expect parse_meter("2/2")?.bar_length() == 16
expect parse_meter(each("", "3", "0/4", "3/0", "3/5", "-3/4", "99999999999/4")) is none
