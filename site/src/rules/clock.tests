test "every time reads back as it's shown" {
  minute = each(0..minutes_in_day)
  expect parse(show(minute)) == Minute.of(minute)
}

test "a time can be typed in several ways" {
  expect parse(each("7:42", "07:42", "7.42", "742", "0742", " 7:42 ", "７：４２")) == 462
}

test "text that isn't a time of day is refused" {
  expect parse(each("", "7", "42", "7:4", "7:60", "24:00", "-7:42", ":42", "7:42pm", "朝")) is none
}

expect show(24 * 60 + 10) == "24:10"
expect [0, 3, -1].map(show_delay) == ["on time", "3 min late", "1 min early"]
